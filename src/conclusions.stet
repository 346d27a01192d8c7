// Tells the user how a test ended, and saves the runs behind that if they're wanted.
import io
import system
import tasks
import ./delivery { Destination, Exhibit }
import ./keeper { Keeper }
import ./report { Verdict }
import ./sweep { Sweep, UnfinishedWork, Unhealthy }

type Statement =
  | report(text: Text, verdict: Verdict)  // for standard output
  | refusal(text: Text)                   // for standard error, if a healthy run ended the test

pub type Conclusion { statement: Statement, exhibits: List<Exhibit> }

pub fn Conclusion.of_sweep(done: Sweep) -> Conclusion {
  findings = done.ledger.findings()
  Conclusion {
    statement: :report(report.of_sweep(done), report.verdict(findings)),
    exhibits: delivery.exhibits_for(findings),
  }
}

pub fn Conclusion.of_unhealthy(run: Unhealthy) -> Conclusion {
  Conclusion {
    statement: :refusal(report.of_unhealthy(run)),
    exhibits: delivery.exhibits_for_unhealthy(run.number),
  }
}

pub fn Conclusion.of_unfinished_work(run: UnfinishedWork) -> Conclusion {
  Conclusion {
    statement: :refusal(report.of_unfinished_work(run)),
    exhibits: delivery.exhibits_for_unhealthy(run.number),
  }
}

// This and the functions below return the tool's exit code.
pub fn Conclusion.tell(self) -> u8 {
  match @statement {
    :report(text, verdict) => {
      Console.print(text)
      verdict.exit_code
    }
    :refusal(text) => complain(text)
  }
}

pub fn Conclusion.keep_and_tell(
  self,
  held: Keeper,
  destination: Destination,
  folder_name: Str,
) -> u8 {
  last_line = report.of_kept(@exhibits.size, folder_name)
  match @statement {
    :report(text, verdict) => {
      whole = concat([text, "\n", system.raw_name_bytes(last_line), "\n"])
      receipt = destination.deliver(held, @exhibits, whole)
      Stdout.write(whole)
      if Stdout.flush() is :failed(reason) and reason != :busy { receipt.take_back() }
      verdict.exit_code
    }
    :refusal(text) => {
      _ = destination.deliver(held, @exhibits, none)
      print_refusal("{text}\n{last_line}")  // Runs that were kept are told of, even after a signal.
    }
  } catch e {
    if not tasks.is_canceled() { _ = @tell() }
    complain("--keep {folder_name}: nothing was saved: {e}")
  }
}

const untestable_exit_code: u8 = 2

// After a signal this says nothing, since the signal is then the likely cause.
pub fn complain(message: Str) -> u8 {
  if tasks.is_canceled() { untestable_exit_code } else { print_refusal(message) }
}

fn print_refusal(message: Str) -> u8 {
  io.print_error("fdlimit: {message}")
  untestable_exit_code
}
