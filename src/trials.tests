import ./outputs { Property }

fn differing_in(property: Property) -> Attempt {
  one = Difference { aspect: Aspect { subject: :stdout, property }, detail: "differs" }
  Attempt { ending: :exited(0), differences: [one] }
}

type Sample = good | refusal | crash | damaged | odd

fn Sample.attempt(self) -> Attempt {
  match self {
    :good => Attempt { ending: :exited(0) }
    :refusal => Attempt { ending: :exited(1) }
    :crash => Attempt { ending: :killed(11) }
    :damaged => differing_in(:contents(:bytes, 0))
    :odd => differing_in(:contents(:word_in_place, 0))
  }
}

fn trial_of(samples: [Sample]) -> Trial {
  Trial { limit: 5, attempts: samples.map(one => one.attempt()) }
}

fn listed_under(samples: [Sample]) -> List<Outcome> {
  Outcome.all.filter(outcome => trial_of(samples).finding(outcome) is not none)
}

test listed_under {
  [:good]                      => [:worked]
  [:good, :refusal]            => [:worked, :failed_honestly]
  [:damaged, :good, :good]     => [:false_success]
  [:crash, :refusal, :damaged] => [:crashed, :false_success]
  [:odd, :odd, :good]          => [:worked]
  [:odd, :odd, :odd]           => [:false_success]
}

fn is_run_again(samples: [Sample]) -> Bool { trial_of(samples).needs_attempt() }

test is_run_again {
  []                                 => true
  [:good]                            => false
  [:refusal]                         => false
  [:crash, :good, :crash]            => true
  [:crash, :crash, :crash]           => false
  [:crash, :damaged, :crash, :crash] => true
  [:odd, :odd]                       => true
  [:odd, :good]                      => false
  [:odd, :odd, :odd]                 => false
}

test "a flaw that doesn't come back in ten runs stays unconfirmed" {
  trial = trial_of([Sample.crash] + List.filled(9, Sample.good))
  expect not trial.needs_attempt()
  expect trial.finding(:crashed)?.is_unconfirmed() == true
}

test "a false success is withdrawn once a healthy run differs in the same way" {
  var trial = trial_of([:damaged, :damaged, :damaged])
  trial.excuse(Set.of([Aspect { subject: :stdout, property: :contents(:bytes, 0) }]))
  expect trial.finding(:false_success) is none
  expect trial.finding(:worked)?.times == 3
}

// Abridging doesn't help here, since it keeps some differences for each file.
test "any kind of difference is judged quickly, even in each of many files" {
  check = each(Check.all)
  attempts = List.filled_by(2, run => Attempt {
    ending: :exited(0),
    differences: List.filled_by(50_000, file => Difference {
      aspect: Aspect { subject: :entry("{file}"), property: :contents(check, run) },
      detail: "differs",
    }),
  })

  trial = Trial { limit: 5, attempts }
  expect trial.is_suspect() and trial.needs_attempt()
  expect trial.findings().map(found => found.times) == [2]
}

// With so few aspects, runs often share one, and several are often in one file.
type Place = first | second
type Sign = lost_word | lost_line | repeat
data Mark { file: Place, sign: Sign, at: Place }

fn Mark.aspect(self) -> Aspect {
  check: Check = match @sign {
    :lost_word => :word_tally
    :lost_line => :lost_line
    :repeat => :line_tally
  }

  Aspect { subject: :entry(@file.name), property: :contents(check, 100 * Int(@at)) }
}

type Event = run(List<Mark>, times: Repeats) | varies(Mark) | wanders(Mark) | is_erratic(Mark)
type Repeats = Int where 1 <= it <= 5

// All that a report says of a trial, which shows the first damage to each file.
fn summary(trial: Trial) -> List<(Outcome, Int, Int, List<Difference>)> {
  trial.findings().map(found => {
    by_file = found.example.damage.group_by(one => one.aspect.subject)
    (found.outcome, found.times, found.example_index, by_file.map((_, all) => copy all[0]))
  })
}

test "packing a trial changes nothing that's told of it, whatever is learned later" (
  events: List<Event>,
) {
  var plain = Trial { limit: 5 }, packed = Trial { limit: 5 }
  var varying = Set<Aspect>(), store = Store.new()
  for number, event in events {
    match event {
      :run(marks, times) => {
        differences = marks
          .map(mark => Difference { aspect: mark.aspect(), detail: "in run {number}" })
          .filter(one => not varying.has(one.aspect))
        runs = List.filled(times, Attempt { ending: :exited(0), differences })
        plain.attempts.extend(runs)
        packed.unpack(varying)
        packed.attempts.extend(runs)
        packed.pack(edit store)
      }
      :varies(mark) => varying.add(mark.aspect())
      :wanders(mark) => plain.wandering.add(mark.aspect().family())
      :is_erratic(mark) => plain.erratic.add(mark.aspect().subject)
    }

    plain.excuse(varying)
    packed = Trial { ..plain, attempts: packed.attempts }
    packed.reconsider(varying, edit store)
    expect summary(packed) == summary(plain)
    expect packed.needs_attempt() == plain.needs_attempt()
  }
}
