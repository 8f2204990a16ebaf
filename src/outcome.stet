// What became of a command, whether it was forwarded, was a load, or was the relay's own.
import ./commands

pub data Outcome {
  status: Status,

  // A change's report is left to the session, which first has to mark what came early.
  unshown_report: Text? = none,
}

pub type Status =
  | done
  | refused(shown_reason: Text)  // the technician has already been told
  | effect_unknown

pub fn Status.of_answer(line: Str, answer: Str) -> Status {
  if commands.was_refused(line, answer) { :refused(answer) } else { :done }
}
