import ./contents { Check }
import ./outputs { Property }

fn differing_in(property: Property) -> Attempt {
  one = Difference { aspect: Aspect { subject: :stdout, property }, detail: "differs" }
  Attempt { ending: :exited(0), differences: :unpacked([one]) }
}

type Sample = good | refusal | crash | damaged | odd

fn Sample.attempt(self) -> Attempt {
  match self {
    :good => Attempt { ending: :exited(0) }
    :refusal => Attempt { ending: :exited(1) }
    :crash => Attempt { ending: :killed(11) }
    :damaged => differing_in(:contents(:bytes, 0))
    :odd => differing_in(:contents(:word_in_place, 0))
  }
}

fn trial_of(samples: [Sample]) -> Trial {
  Trial { limit: 5, attempts: samples.map(one => one.attempt()) }
}

fn listed_under(samples: [Sample]) -> List<Outcome> {
  Outcome.all.filter(outcome => trial_of(samples).finding(outcome) is not none)
}

test listed_under {
  [:good]                      => [:worked]
  [:good, :refusal]            => [:worked, :failed_honestly]
  [:damaged, :good, :good]     => [:false_success]
  [:crash, :refusal, :damaged] => [:crashed, :false_success]
  [:odd, :odd, :good]          => [:worked]
  [:odd, :odd, :odd]           => [:false_success]
}

fn is_run_again(samples: [Sample]) -> Bool { trial_of(samples).needs_attempt() }

test is_run_again {
  []                                 => true
  [:good]                            => false
  [:refusal]                         => false
  [:crash, :good, :crash]            => true
  [:crash, :crash, :crash]           => false
  [:crash, :damaged, :crash, :crash] => true
  [:odd, :odd]                       => true
  [:odd, :good]                      => false
  [:odd, :odd, :odd]                 => false
}

test "a flaw that doesn't come back in ten runs stays unconfirmed" {
  trial = trial_of([Sample.crash] + List.filled(9, Sample.good))
  expect not trial.needs_attempt()
  expect trial.finding(:crashed)?.is_unconfirmed() == true
}

// Abridging doesn't help here, since it keeps some differences for each file.
test "any kind of difference is judged quickly, even in each of many files" {
  check = each(Check.all)
  attempts = List.filled_by(2, run => Attempt {
    ending: :exited(0),
    differences: :unpacked(List.filled_by(50_000, file => Difference {
      aspect: Aspect { subject: :entry("{file}"), property: :contents(check, run) },
      detail: "differs",
    })),
  })

  trial = Trial { limit: 5, attempts }
  expect trial.is_suspect() and trial.needs_attempt()
  expect trial.findings().map(found => found.times) == [2]
}
