// Types the commands that make the unit match a copy, and checks that they did.
import ./commands
import ./copies
import ./inputs { Inputs, Sources }
import ./link { Link }
import ./listing { Listing }
import ./rollback
import ./state { State }
import ./undo

pub table Problem | message: LogLine {
  refused         | "the unit refused a command"
  interrupted     | "the relay was told to stop"
  still_differs   | "a fresh listing differs from the copy"
}

pub Problem is Shown {
  fn text(self) -> LogLine { @message }
}

// Returns the fresh listing that matches the copy. Unlike a rollback, this gives up at the first
// thing that goes wrong, and may leave the unit partway.
pub fn run(
  edit link: Link,
  state: State,
  edit inputs: Inputs,
  sources: Sources,
  current: Listing,
  wanted: Listing,
) -> Listing {
  changes = undo.plan(current.config, wanted.config)
  rollback.announce_plan(state, changes)
  for change in changes {
    if inputs.take_signal_to_stop(sources) { fail Problem.interrupted }
    if not rollback.type_change(edit link, state, change) { fail Problem.refused }
  }

  fresh = link.read_listing()
  if inputs.take_signal_to_stop(sources) { fail Problem.interrupted }
  if not copies.is_matched(wanted, fresh) { fail Problem.still_differs }
  fresh
}
