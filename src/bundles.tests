import ./helpers { numbered_rows, printing }

fn rows(count: Int) -> Text { numbered_rows("", count).join("") }

test "a bundle gives back just what went in, whatever else the store has" (
  lists: List<List<Difference>>,
) {
  var store = Store.new()
  bundles = (lists + lists).map(list => store.bundle(list))
  expect bundles.map(bundle => bundle.unpack()) == lists + lists
}

test "text that's cut short somewhere new adds few differences to the store" {
  whole = printing(rows(1000))
  var store = Store.new()
  _ = store.bundle(outputs.differences(whole, printing("")))
  known = store.pieces.size
  found = outputs.differences(whole, printing(rows(each(1, 100, 333, 500, 900))))
  expect store.bundle(found).unpack() == found
  expect store.pieces.keys()[known..].sum(piece => piece.value.size) < 80
}
