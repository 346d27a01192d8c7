import ./contents { Check }
import ./outputs { Difference }
import ./runs { Outcome }

test "a false success is withdrawn once a healthy run differs in the same way" {
  aspect = Aspect { subject: :stdout, property: :contents(:bytes, 0) }
  damaged = Attempt {
    ending: :exited(0),
    differences: :unpacked([Difference { aspect, detail: "differs" }]),
  }

  var trial = Trial { limit: 5, attempts: List.filled(3, damaged) }, store = Store.new()
  if each(false, true) { pack(edit trial, edit store) }
  excuse(edit trial, Set.of([aspect]), edit store)
  expect trial.finding(:false_success) is none
  expect trial.finding(:worked)?.times == 3
}

// With so few aspects, runs often share one, and several are often in one file.
type Place = first | second
type Sign = lost_word | lost_line | repeat
data Mark { file: Place, sign: Sign, at: Place }

fn Mark.aspect(self) -> Aspect {
  check: Check = match @sign {
    :lost_word => :word_tally
    :lost_line => :lost_line
    :repeat => :line_tally
  }

  Aspect { subject: :entry(@file.name), property: :contents(check, 100 * Int(@at)) }
}

type Event = run(List<Mark>, times: Repeats) | varies(Mark) | wanders(Mark) | is_erratic(Mark)
type Repeats = Int where 1 <= it <= 5

// All that a report says of a trial, which shows the first damage to each file.
fn summary(trial: Trial) -> List<(Outcome, Int, Int, List<Difference>)> {
  trial.findings().map(found => {
    by_file = found.example.damage.group_by(one => one.aspect.subject)
    (found.outcome, found.times, found.example_index, by_file.map((_, all) => copy all[0]))
  })
}

test "packing a trial changes nothing that's told of it, whatever is learned later" (
  events: List<Event>,
) {
  var plain = Trial { limit: 5 }, packed = Trial { limit: 5 }
  var varying = Set<Aspect>(), store = Store.new()
  for number, event in events {
    match event {
      :run(marks, times) => {
        differences = marks
          .map(mark => Difference { aspect: mark.aspect(), detail: "in run {number}" })
          .filter(one => not varying.has(one.aspect))
        runs =
          List.filled(times, Attempt { ending: :exited(0), differences: :unpacked(differences) })
        plain.attempts.extend(runs)
        unpack(edit packed)
        excuse(edit packed, varying, edit store)
        packed.attempts.extend(runs)
        pack(edit packed, edit store)
      }
      :varies(mark) => varying.add(mark.aspect())
      :wanders(mark) => plain.wandering.add(mark.aspect().family())
      :is_erratic(mark) => plain.erratic.add(mark.aspect().subject)
    }

    for edit attempt in plain.attempts {
      attempt.differences = :unpacked(attempt.at_hand().filter(one => not varying.has(one.aspect)))
    }

    packed = Trial { ..plain, attempts: packed.attempts }
    excuse(edit packed, varying, edit store)
    expect summary(packed) == summary(plain)
    expect packed.needs_attempt() == plain.needs_attempt()
  }
}
