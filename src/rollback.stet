// Types the commands that restore the original configuration, and checks that they did.
import tasks
import ./commands
import ./config { Address, Change }
import ./copies
import ./link { Link }
import ./listing { Listing }
import ./outcome { Status }
import ./screen { announce }
import ./state { State }
import ./undo
import ./undone { Work }

pub type Outcome = restored | failed

type StillDiffers {}

StillDiffers is Shown {
  fn text(self) -> LogLine { "a fresh listing still differs from the original" }
}

const retry_pause = 5s

// A unit may be restarting, so this starts new attempts until `retry_time` has passed since the
// first one failed. Each plans from a new listing, since it's unknown how much of the last one took
// effect.
pub fn run(
  edit link: Link,
  state: State,
  original: Listing,
  take work: Work,
  retry_time: Duration,
) -> Outcome {
  proved require work.record.original == original.text

  // Success is reported only when the latest listing matches, and nothing was typed after it.
  claim before report_success(_) {
    last Link.read_listing returned fresh and fresh.text == original.text
  }

  claim if result is :restored {
    after Link.type_line(_, _) returned _ { Link.read_listing returned _ }
  }

  claim if result is :restored {
    after Link.type_line(_, _) failed _ { Link.read_listing returned _ }
  }

  claim (result is :restored) == (report_success called)

  // Until then, the original stays on disk.
  claim before State.clear(_) { report_success called }

  // It never gives up while the only copy might be the one in memory, without trying to save that.
  claim if result is :failed {
    after attempt(_, _, _, _) returned _ { State.save called }
  }

  claim before State.save(_, saved) { saved.original == original.text }

  // `undone` only ever gets a listing from before this rollback typed anything. If a load or an
  // earlier rollback is known to have left the unit partway, it's the one from before that.
  claim before State.replace_copy(_, name, text, _) {
    name == copies.undone_name
      and text != original.text
      and if work.record.stage is :partway {
        text == work.record.previous
      } else {
        any Work.set_aside(aside, _, _) returned _ { text == aside.record.previous }
          or (Link.type_line never called
            and last Link.read_listing returned listed
            and text == listed.text)
      }
  }

  claim before Link.type_line(_, _) { Work.set_aside returned _ }
  claim before Work.set_aside(aside, _, _) {
    aside.record.stage is :partway or Link.type_line never called
  }

  // Nothing is typed into another unit.
  claim before Link.type_line(_, _) {
    last Link.read_listing returned listed and listed.serial == original.serial
  }

  // Every line is covered by the claims of these three.
  claim never uses Link.type_line except [type_change]
  claim never uses type_change except [type_changes]
  claim never uses type_changes except [restore]

  // The change that's being undone may itself have made the listing slow.
  link.be_patient()

  var last_start: MonotonicTime? = none
  while not attempt(edit link, state, original, edit work) {
    invariant work.record.original == original.text
    invariant if (old work).record.stage is :partway { work.record == (old work).record }
    invariant if work.record.stage is :partway {
      (old work).record.stage is :partway
        or any Work.set_aside(aside, _, _) returned _ { work.record == aside.record }
    } else {
      Link.type_line never called
    }

    now = retry_clock(link)
    limit = last_start else (now + retry_time)
    last_start = limit
    if now + retry_pause > limit or tasks.sleep(retry_pause) is not :woke {
      report_failure(state, work)
      work.finish(state)
      return :failed
    }
  }

  report_success(state)
  work.finish(state)
  state.clear() catch e {
    announce(state, "The next run may repeat this rollback: {e}")
  }

  :restored
}

// This clock stands still while the unit works on a command that it accepts. Every pause counts, so
// a unit that accepts commands without obeying still runs it out.
fn retry_clock(link: Link) -> MonotonicTime { Clock.monotonic() - link.accepted_time }

fn report_success(state: State) {
  announce(state, "Rolled back. A fresh listing matches the original.")
}

// A confirmation that the disk failed may have removed the record, so this saves one again.
fn report_failure(state: State, work: Work) {
  state.save(work.record) catch e {
    return announce(state, "ROLLBACK FAILED. The original may not be saved, so check the unit: {e}")
  }

  announce(state, "ROLLBACK FAILED. The original is still saved. Run recover to try again.")
}

fn attempt(edit link: Link, state: State, original: Listing, edit work: Work) -> Bool {
  restore(edit link, state, original, edit work) catch e {
    announce(state, "Not restored: {e}")
    return false
  }

  true
}

fn restore(edit link: Link, state: State, original: Listing, edit work: Work) {
  // The plan leads from a new listing to the original, and is what gets typed.
  claim before undo.plan(from, to) {
    last Link.read_listing returned listed
      and identical(from, listed.config)
      and identical(to, original.config)
  }

  claim before type_changes(_, _, changes) {
    last undo.plan returned planned and changes == planned
  }

  // Nothing is typed inside a section until the unit has accepted the command that restores it,
  // unless that section has been there all along.
  claim before type_change(_, _, change) {
    if config.parent(change.address) is some(section) {
      was_made(section)
        or (last Link.read_listing returned listed
          and listed.config.items.get(section) is some(:section)
          and original.config.items.get(section) is some(:section))
    }
  }

  current = link.read_listing(after_pause: true)
  current.check_same_unit(original)
  work.set_aside(state, current)

  changes = undo.plan(current.config, original.config)
  announce_plan(state, changes)
  type_changes(edit link, state, changes)

  // Comparing the texts doesn't rely on the parser or the plan being right.
  if link.read_listing().text != original.text { fail StillDiffers {} }
}

pub fn announce_plan(state: State, changes: [Change]) {
  count = changes.size.with_noun("command", "commands")
  announce(state, "Typing {count}.\n{commands.format_all(changes)}")
}

// Once a command is refused, the rest for that item are skipped, since they rely on its section
// being there or on its list's positions. The other items are still worth restoring.
fn type_changes(edit link: Link, state: State, changes: [Change]) {
  // Until a refusal, the changes are typed in order, and none is left out. Nothing else ever is.
  claim before type_change(_, _, change) {
    if type_change returned :refused(_) {
      changes.has(change)
    } else {
      changes.get(type_change.calls.size) == change
    }
  }

  claim if succeeds {
    type_change returned :refused(_) or type_change.calls.size == changes.size
  }

  // Nothing more is typed for an item that was refused, or for anything inside it.
  claim before type_change(_, _, change) {
    every type_change(_, _, earlier) returned status {
      status is :done or not earlier.address.is_prefix_of(change.address)
    }
  }

  // A change waits for the unit to accept its section, if that's made earlier in the list.
  claim before type_change(_, _, change) {
    if config.parent(change.address) is some(section) and not was_made(section) {
      any index, planned in changes {
        planned == change and not undo.does(changes[..index], section, :make_section)
      }
    }
  }

  var refused = List<Address>()
  for index, change in changes {
    invariant if refused.is_empty() {
      type_change.calls.size == index
    } else {
      type_change returned :refused(_)
    }

    invariant every type_change(_, _, earlier) returned status {
      status is :done or refused.has(earlier.address)
    }

    invariant every done in changes[..index] {
      if done.action is :make_section {
        was_made(done.address) or any address in refused { address.is_prefix_of(done.address) }
      }
    }

    if refused.any(address => config.is_within(change.address, address)) { continue }
    if type_change(edit link, state, change) is not :done { refused.push(change.address) }
  }
}

spec fn was_made(section: Address) -> Bool {
  any type_change(_, _, change) returned :done {
    change.address == section and change.action is :make_section
  }
}

// Types one planned change, and announces the unit's refusal. It fails if the effect is unknown.
pub fn type_change(edit link: Link, state: State, change: Change) -> Status {
  claim before Link.type_line(_, line) { line == commands.format(change) }
  claim Link.type_line.calls.size == 1
  claim if succeeds {
    last Link.type_line returned answer
      and if answer.starts_with(commands.error_prefix) {
        result is :refused(reason) and reason == answer
      } else {
        result is :done
      }
  }

  line = commands.format(change)
  status = Status.of_answer(line, link.type_line(line))
  if status is :refused(reason) {
    announce(state, "The unit refused `{line}`: {reason.trim_prefix(commands.error_prefix)}")
  }

  status
}
