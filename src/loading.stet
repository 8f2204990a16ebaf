// Types the commands that make the unit match a copy, and checks that they did.
import ./commands
import ./copies
import ./inputs { Inputs, Sources }
import ./link { Link }
import ./listing { Listing }
import ./rollback
import ./state { State }
import ./undo

pub table Problem | message: LogLine {
  refused         | "the unit refused a command"
  interrupted     | "the relay was told to stop"
  still_differs   | "a fresh listing differs from the copy"
}

pub Problem is Shown {
  fn text(self) -> LogLine { @message }
}

// Returns the fresh listing that matches the copy. Unlike a rollback, this gives up at the first
// thing that goes wrong, and may leave the unit partway.
pub fn run(
  edit link: Link,
  state: State,
  edit inputs: Inputs,
  sources: Sources,
  current: Listing,
  wanted: Listing,
) -> Listing {
  // It succeeds only if a listing from after the last command has exactly the copy's settings.
  claim if succeeds {
    last Link.read_listing returned fresh
      and fresh.text == result.text
      and fresh.serial == wanted.serial
      and fresh.config == wanted.config
  }

  claim before Link.type_line(_, _) { Link.read_listing never called }

  // The plan leads to the copy, and is typed in order, with nothing added or left out.
  claim before undo.plan(from, to) {
    identical(from, current.config) and identical(to, wanted.config)
  }

  claim before rollback.type_change(_, _, change) {
    last undo.plan returned planned and planned.get(rollback.type_change.calls.size) == change
  }

  claim if succeeds {
    last undo.plan returned planned and planned.size == rollback.type_change.calls.size
  }

  claim never uses Link.type_line except [rollback.type_change]

  // Nothing more is typed once anything has gone wrong, and the load then doesn't finish.
  claim before rollback.type_change(_, _, _) { not has_gone_wrong() and has_read_signals() }
  claim if succeeds { not has_gone_wrong() }
  claim if succeeds {
    after Link.read_listing(_, _) returned _ { Inputs.take_signal_to_stop called }
  }

  // Nothing else stops it, such as a hangup or the clock.
  claim if fails {
    has_gone_wrong()
      or Link.read_listing failed
      or (last Link.read_listing returned fresh
        and (fresh.serial != wanted.serial or fresh.config != wanted.config))
  }

  changes = undo.plan(current.config, wanted.config)
  rollback.announce_plan(state, changes)
  for index, change in changes {
    invariant rollback.type_change.calls.size == index and not has_gone_wrong()

    if inputs.take_signal_to_stop(sources) { fail Problem.interrupted }
    if rollback.type_change(edit link, state, change) is not :done { fail Problem.refused }
  }

  fresh = link.read_listing()
  if inputs.take_signal_to_stop(sources) { fail Problem.interrupted }
  if not copies.is_matched(wanted, fresh) { fail Problem.still_differs }
  fresh
}

spec fn has_gone_wrong() -> Bool {
  rollback.type_change returned :refused(_)
    or rollback.type_change failed
    or Inputs.take_signal_to_stop returned true
}

spec fn has_read_signals() -> Bool {
  Inputs.take_signal_to_stop called
    and after rollback.type_change(_, _, _) returned _ { Inputs.take_signal_to_stop called }
}
