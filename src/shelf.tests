import ./helpers { with_files }
import ./runs { Run, Stall }
import ./sweep { Plan }

type FakeShelf { held: Map<RunId, Output> = Map() }

FakeShelf is Shelf {
  fn hold(edit self, id: RunId, output: Output) -> Shelf.hold {
    expect not @held.has(id)
    @held[id] = output
    :done
  }

  fn release(edit self, id: RunId) -> Shelf.release {
    _ = @held.swap_remove(id)
    :done
  }
}

with Shelf = FakeShelf {}

const plan = Plan { top: :given(5), bottom: 3, healthy_runs: 2, linger: 1s }

type Act = works | loses_a | loses_b | swaps_words | leaves_work | refuses | dies | hangs

// Each run says its own number, so that it can be told from the others.
fn Act.run(self, number: Int) -> Run {
  words = if self is :swaps_words { "y x" } else { "x y" }
  var made = Run { output: with_files([("a", ""), ("b", ""), ("log", "{number} {words}\n")]) }
  made.output.stderr.extend("{number}")
  match self {
    :works | :swaps_words => {}
    :loses_a => made.output.entries.retain((name, _) => name != "a")
    :loses_b => made.output.entries.retain((name, _) => name != "b")
    :leaves_work => made.work_killed_after = 1s
    :refuses => made.ending = :exited(1)
    :dies => made.ending = :killed(11)
    :hangs => made.ending = :stopped(Stall { cause: :timed_out(5s) })
  }

  made
}

fn said_by(id: RunId) -> Text? { Shelf.held.get(id)?.stderr.utf8_lossy() }

// Limited runs do the acts of `script` in turn. After `delay` of them, healthy runs do `late_act`.
test "the run behind each flaw is held, whatever is excused and whenever" (
  script: [Act; 30],
  late_act: Act,
  delay: u8,
) {
  var number = 0, limited = 0
  done = sweep.perform(plan, request => {
    number += 1
    if request.limit is none {
      return (if limited > delay % 30 { late_act } else { Act.works }).run(number)
    }

    limited += 1
    script[limited - 1].run(number)
  }) catch sweep.Unhealthy(_) {
    expect said_by(:healthy) == "1" and said_by(:unhealthy) == "{number}"
    return
  }

  expect said_by(:healthy) == "1"
  for found in done.ledger.findings().filter(one => one.outcome.is_flaw) {
    expect found.example.message is not none
    expect said_by(:limited(found.limit, found.example_index)) == found.example.message
  }
}

test "a limit's later run takes the place of one that's excused at the next limit" {
  var number = 0, has_moved_on = false
  done = sweep.perform(plan, request => {
    number += 1
    if request.limit == 4 { has_moved_on = true }
    act: Act = match request.limit {
      some(5) => if number == 3 { :loses_a } else { :loses_b }
      some(_) => :dies
      none => if has_moved_on { :loses_a } else { :works }
    }

    act.run(number)
  })

  expect done.ledger.findings()[0].example_index == 1
  expect said_by(:limited(5, 1)) == "5"
}

test "repeated crashes aren't held, and nor are the suspects of a limit that was cleared" {
  var number = 0
  _ = sweep.perform(plan, request => {
    number += 1
    act: Act = if number == 3 { :swaps_words } else if request.limit == 4 { :dies } else { :works }
    act.run(number)
  })

  expect Shelf.held.keys() == [:healthy, :limited(4, 0)]
  expect Shelf.hold.calls.size == 3
}

test "a first run that ends the test is only held as unhealthy" {
  act = each(Act.refuses, :leaves_work)
  expect sweep.perform(Plan { ..plan, linger: none }, _ => act.run(1)) fails _
  expect Shelf.held.keys() == [:unhealthy]
}
