// Types the commands that restore the original configuration, and checks that they did.
import tasks
import ./commands
import ./config { Address, Change }
import ./link { Link }
import ./listing { Listing }
import ./screen { announce }
import ./state { State }
import ./undo

pub type Outcome = restored | failed

type StillDiffers {}

StillDiffers is Shown {
  fn text(self) -> LogLine { "a fresh listing still differs from the original" }
}

const retry_pause = 5s

// A unit may be restarting, so this starts new attempts until `retry_time` has passed. Each plans
// from a new listing, since it's unknown how much of the last one took effect.
pub fn run(edit link: Link, state: State, original: Listing, retry_time: Duration) -> Outcome {
  // Success is reported only when the latest listing matches, and nothing was typed after it.
  claim before report_success(_) {
    last Link.read_listing returned fresh and fresh.text == original.text
  }

  claim if result is :restored {
    after Link.type_line(_, _) returned _ { Link.read_listing returned _ }
  }

  claim if result is :restored {
    after Link.type_line(_, _) failed _ { Link.read_listing returned _ }
  }

  claim (result is :restored) == (report_success called)

  // Until then, the original stays on disk.
  claim before State.clear(_) { report_success called }

  // Nothing is typed into another unit.
  claim before Link.type_line(_, _) {
    last Link.read_listing returned listed and listed.serial == original.serial
  }

  last_start = Clock.monotonic() + retry_time
  while not attempt(edit link, state, original) {
    if Clock.monotonic() + retry_pause > last_start or tasks.sleep(retry_pause) is not :woke {
      announce(state, "ROLLBACK FAILED. The original is still saved. Run recover to try again.")
      return :failed
    }
  }

  report_success(state)
  state.clear() catch e {
    announce(state, "The next run may repeat this rollback: {e}")
  }

  :restored
}

fn report_success(state: State) {
  announce(state, "Rolled back. A fresh listing matches the original.")
}

fn attempt(edit link: Link, state: State, original: Listing) -> Bool {
  restore(edit link, state, original) catch e {
    announce(state, "Not restored: {e}")
    return false
  }

  true
}

fn restore(edit link: Link, state: State, original: Listing) {
  current = link.read_listing()
  current.check_same_unit(original)

  changes = undo.plan(current.config, original.config)
  count = changes.size.with_noun("command", "commands")
  announce(state, "Typing {count}.\n{commands.format_all(changes)}")
  type_changes(edit link, state, changes)

  // Comparing the texts doesn't rely on the parser or the plan being right.
  if link.read_listing().text != original.text { fail StillDiffers {} }
}

// Once a command is refused, the rest for that item are skipped, since they rely on its section
// being there or on its list's positions. The other items are still worth restoring.
fn type_changes(edit link: Link, state: State, changes: [Change]) {
  var refused = List<Address>()
  for change in changes {
    if refused.any(address => config.is_within(change.address, address)) { continue }

    line = commands.format(change)
    answer = link.type_line(line)
    if answer.starts_with(commands.error_prefix) {
      announce(state, "The unit refused `{line}`: {answer.trim_prefix(commands.error_prefix)}")
      refused.push(change.address)
    }
  }
}
