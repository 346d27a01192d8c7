// Keeps long lists of differences in little memory, without losing any.
//
// A leak damages the same files at limit after limit, and each lost line or word is a difference.
// So a list is cut into short pieces, at places that are the same in every run, and a piece is only
// stored once. A file that's cut short anywhere else still shares nearly all of its pieces.
import ./outputs { Difference, Subject }

pub type Bundle { pieces: List<Frozen<List<Difference>>> }

// All the pieces that any bundle has.
pub type Store { pieces: Set<Frozen<List<Difference>>> = Set() }

pub fn Store.new() -> Store { Store {} }

// Shorter pieces are shared more often, but a bundle needs more of them.
const places_per_piece = 16

fn region_of(one: Difference) -> (read Subject, Int) {
  place = if one.aspect.property is :contents(_, at) { at } else { 0 }
  (one.aspect.subject, place / places_per_piece)
}

pub fn Store.bundle(edit self, differences: [Difference]) -> Bundle {
  claim result.contents() == differences

  var pieces = List<Frozen<List<Difference>>>()
  for part in differences.chunks_by(one => region_of(one)) {
    piece = Frozen.of(copy part)
    @pieces.add(piece)
    pieces.push(@pieces.key_at(@pieces.position(piece) else panic("it has been added")))
  }

  Bundle { pieces }
}

pub spec fn Bundle.contents(self) -> [Difference] { @pieces.flat_map(piece => piece.value) }

pub fn Bundle.unpack(self) -> List<Difference> {
  claim result == @contents()

  @pieces.flat_map(piece => copy piece.value)
}
