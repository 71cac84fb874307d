// What a poll comes to: a report, or the trouble that the controller is told of instead.
import ./report { RawAnswer, Reader, Report, slow_clock_fault }

const max_fault_chars = 500

// A fault's reason may quote the station, so it's cut short, with three dots, lest it bury the
// board.
pub type FaultReason = Text where it.char_count() <= max_fault_chars + 3

// Each case holds the reason, for the controller to read.
pub type Trouble = unreachable(Text) | faulty(FaultReason)

pub fn fault_reason(full: Str) -> FaultReason {
  if full.char_count() <= max_fault_chars { full } else { "{full.first_chars(max_fault_chars)}..." }
}

pub type Outcome = answered(Report) | failed(Trouble)

// How a poll ended. `is_on_backup` is true if that was with status 200 from the backup address.
pub data Ending { outcome: Outcome, is_on_backup: Bool = false }

pub fn Outcome.of_answer(answer: RawAnswer, reader: Reader) -> Outcome {
  claim result is not :failed(:unreachable(_))

  report = reader.read(answer) catch e {
    clock_fault = if answer.clock_lag() is none { "" } else { "; {slow_clock_fault}" }
    return :failed(:faulty(fault_reason("its answer can't be read: {e}{clock_fault}")))
  }

  :answered(report)
}
