// Puts changes on trial, and confirms them.
import ./commands
import ./copies
import ./inputs { Inputs, Sources }
import ./link { Link }
import ./listing { Listing }
import ./loading
import ./outcome { Outcome, Status }
import ./screen { announce }
import ./state { Record, Stage, State }
import ./undo

// The changes that have been forwarded since the last confirmation.
pub type Trial {
  pub readonly original: Listing,
  pub readonly deadline: MonotonicTime,
  pub readonly record: Record,
}
  // This run and a later one would roll back to the same listing.
  claim @record.original == @original.text

pub fn Trial.seconds_left(self) -> Int {
  max(@deadline - Clock.monotonic(), 0s).ms().ceil_div(1000)
}

// A trial was closed after each line that has been typed.
pub spec fn is_settled() -> Bool {
  after Link.type_line(_, _) returned _ { State.clear returned _ }
    and after Link.type_line(_, _) failed _ { State.clear returned _ }
}

// This original has been saved, and no trial has been closed since.
pub spec fn is_on_trial(original: Listing) -> Bool {
  any State.save(_, saved) returned _ { saved.original == original.text }
    and after State.clear(_) returned _ {
      any State.save(_, saved) returned _ { saved.original == original.text }
    }
}

// What `is_on_trial` or `is_settled` said of `earlier` before this call now holds of `later`.
pub spec fn is_carried_over(earlier: Trial?, later: Trial?) -> Bool {
  match later {
    some(trial) => is_on_trial(trial.original)
      or (earlier is some(kept)
        and kept.original.text == trial.original.text
        and State.clear never returned _)
    none => is_settled() and (earlier is none or State.clear returned _)
  }
}

// Forwards one line. Only the listings say whether it's a change, so every line is treated as one
// until they show otherwise. If this fails, the line wasn't forwarded.
pub fn forward(
  edit open: Trial?,
  edit link: Link,
  state: State,
  line: Str,
  period: Duration,
) -> Outcome {
  // The line is typed only once a new listing has been saved, along with the trial's original.
  claim before Link.type_line(_, typed) {
    typed == line
      and last Link.read_listing returned listed
      and last State.save(_, saved) returned _
      and saved.previous == listed.text
      and saved.original
        == if old open is some(earlier) { earlier.original.text } else { listed.text }
  }

  // It's typed only into the unit that the trial began on.
  claim before Link.type_line(_, _) {
    if old open is some(earlier) {
      last Link.read_listing returned listed and listed.serial == earlier.original.serial
    }
  }

  claim Link.type_line.calls.size == if succeeds { 1 } else { 0 }

  // Afterward a trial is open, unless the unit was seen to have nothing to undo.
  claim if succeeds {
    any State.save(_, saved) returned _ {
      match open {
        some(trial) => trial.original.text == saved.original
        none => last Link.read_listing returned listed
          and listed.text == saved.original
          and Link.read_listing.calls.size == 2
      }
    }
  }

  // Only then is the record removed, unless nothing has been typed that it could undo.
  claim before State.clear(_) {
    (old open is none and Link.type_line never called)
      or (Link.read_listing.calls.size == 2
        and last Link.read_listing returned listed
        and last State.save(_, saved) returned _
        and listed.text == saved.original)
  }

  claim if succeeds or open is not none { (State.clear returned _) == (open is none) }
  claim if succeeds and open is none { is_settled() }

  // A line that was seen to change nothing leaves the deadline alone. Any other starts the period.
  claim if succeeds and open is some(trial) {
    if old open is some(earlier) and is_seen_unchanged() {
      trial.deadline == earlier.deadline
    } else {
      any Clock.monotonic() returned now { trial.deadline == now + period }
    }
  }

  // Only a line that was seen to change nothing goes without a report.
  claim if succeeds { (result.unshown_report is none) == is_seen_unchanged() }

  // It's done just when the unit answered without refusing it, and then gave a listing.
  claim if succeeds {
    (result.status is :done)
      == (last Link.type_line returned answer
        and not commands.was_refused(line, answer)
        and Link.read_listing never failed)
  }

  // A refusal is passed on in the unit's words, even if no listing came after it.
  claim if last Link.type_line returned answer and commands.was_refused(line, answer) {
    succeeds and result.status is :refused(reason) and reason == answer
  }

  claim if fails { identical(open, old open) }
  claim is_carried_over(old open, open)

  // A save that fails may still have left a record, which mustn't stay without an open trial.
  claim if open is none {
    after State.save(_, _) failed _ { State.clear called }
  }

  start = Start.read(open, edit link)
  record = start.save(edit open, state, line, :whole)
  Start { previous, original } = take start

  var report = ""
  (status, current) = type_and_list(edit link, line, edit report)

  has_changed = current?.text != previous.text

  // This ties the code to the claim on the deadline, whose search is otherwise near its limit.
  prove has_changed == not is_seen_unchanged()
  deadline = if open is some(trial) and not has_changed {
    trial.deadline
  } else {
    Clock.monotonic() + period
  }

  if current is some(after) and has_changed {
    opposite = commands.format_all(undo.plan(after.config, previous.config))
    report.add("The opposite of `{line}` is:\n{opposite}")
  }

  put_on_trial(edit open, state, Trial { original, deadline, record }, current)
  if not has_changed { return Outcome { status } }
  Outcome { status, unshown_report: report + standing(open, period) }
}

// The unit just before a line or a load is typed, and what a rollback would go back to.
type Start { previous: Listing, original: Listing }

fn Start.read(open: Trial?, edit link: Link) -> Start {
  previous = link.read_listing(after_pause: true)
  original = copy (open?.original else previous)
  previous.check_same_unit(original)
  Start { previous, original }
}

// Nothing may be typed until this has returned the record that it saved.
fn Start.save(self, edit open: Trial?, state: State, change: Str, stage: Stage) -> Record {
  record = Record { original: @original.text, previous: @previous.text, change, stage }
  state.save(record) catch e {
    if open is none {
      close(edit open, state) catch problem {
        announce(state, "The next run may roll the unit back to how it is now: {problem}")
      }
    }

    fail e
  }

  record
}

// The trial ends at once if the unit is seen to be back as it was.
fn put_on_trial(edit open: Trial?, state: State, take trial: Trial, current: read Listing?) {
  is_back = current?.text == trial.original.text
  open = trial
  if is_back {
    close(edit open, state) catch e { announce(state, "The trial couldn't be closed: {e}") }
  }
}

// The last line of a change's report.
fn standing(open: Trial?, period: Duration) -> Text {
  if open is none { return "The unit is back as it was, so the trial is over." }
  "On trial. Confirm within {period}, or it's rolled back."
}

spec fn is_seen_unchanged() -> Bool {
  last type_and_list returned (_, some(listed))
    and any State.save(_, saved) returned _ { saved.previous == listed.text }
}

// Returns what became of the line, and a listing from after it unless the console failed.
fn type_and_list(edit link: Link, line: Str, edit report: Text) -> (Status, Listing?) {
  claim if result.1 is some(listed) {
    Link.read_listing.calls.size == 1
      and last Link.read_listing returned fresh
      and identical(fresh, listed)
  }

  var status = Status.done
  current = {
    answer = link.type_line(line)
    screen.show(answer)
    status = Status.of_answer(line, answer)
    some(link.read_listing())
  } catch e {
    report.add("`{line}` may or may not have taken effect: {e}\n")
    if status is :done { status = :effect_unknown }
    none
  }

  (status, current)
}

// The record has the listing from just before the load that didn't finish.
pub spec fn is_load_left_out(record: Record) -> Bool {
  record.stage is :partway
    and every loading.run(_, _, _, _, from, _) failed _ { record.previous == from.text }
}

// Makes the unit match a copy, as one change. If this fails, nothing was typed. If it's refused,
// the load didn't finish, and the caller has to roll the trial back.
pub fn load(
  edit open: Trial?,
  edit link: Link,
  state: State,
  edit inputs: Inputs,
  sources: Sources,
  name: Str,
  period: Duration,
) -> Outcome {
  // It begins only once a new listing of the right unit has been saved, with the trial's original.
  claim before loading.run(_, _, _, _, from, to) {
    last Link.read_listing returned listed
      and identical(from, listed)
      and last copies.read(_, name) returned wanted
      and identical(to, wanted)
      and wanted.serial == listed.serial
      and last State.save(_, saved) returned _
      and saved.previous == listed.text
      and saved.stage is :partway
      and if old open is some(earlier) {
        saved.original == earlier.original.text and listed.serial == earlier.original.serial
      } else {
        saved.original == listed.text
      }
  }

  claim never uses Link.type_line except [loading.run]

  // It has a report just if it finished, and is done unless it began and didn't finish. If it never
  // began, the trial is as it was.
  claim (succeeds and result.unshown_report is not none) == (loading.run returned _)
  claim (succeeds and result.status is :refused(_)) == (loading.run failed)
  claim if succeeds { result.status is not :effect_unknown }
  claim if succeeds and result.status is :done { Link.read_listing never failed }
  claim if fails { loading.run never called }
  claim if loading.run never called { identical(open, old open) }
  claim if succeeds and loading.run never called {
    last Link.read_listing returned listed
      and last copies.read returned wanted
      and listed.config == wanted.config
  }

  // An unfinished load leaves a trial whose time is up, and whose record has none of that load.
  claim if succeeds and result.status is :refused(_) {
    open is some(trial)
      and last Clock.monotonic returned now
      and trial.deadline <= now
      and last State.save(_, saved) returned _
      and trial.record == saved
      and is_load_left_out(trial.record)
  }

  claim before State.save(_, _) { loading.run never failed }
  claim is_carried_over(old open, open)

  // A finished one starts the period, unless it has brought back the original.
  claim if succeeds and result.unshown_report is not none and open is some(trial) {
    any Clock.monotonic() returned now { trial.deadline == now + period }
  }

  claim if old open is some(earlier) and open is some(trial) {
    trial.original.text == earlier.original.text
  }

  claim before State.clear(_) {
    (old open is none and loading.run never called)
      or (last loading.run returned fresh
        and any State.save(_, saved) returned _ { fresh.text == saved.original })
  }

  claim if open is none and loading.run never called {
    after State.save(_, _) failed _ { State.clear called }
  }

  wanted = copies.read(state, name)
  start = Start.read(open, edit link)
  copies.check_unit(wanted, start.previous)
  if copies.is_matched(wanted, start.previous) {
    screen.say(copies.already_matches(name))
    return Outcome { status: :done }
  }

  record = start.save(edit open, state, "", :partway)
  Start { previous, original } = take start

  announce(state, "Loading {name}.")
  current = loading.run(edit link, state, edit inputs, sources, previous, wanted) catch e {
    reason = "The load stopped: {e}"
    announce(state, reason)

    // This leaves no time in which to confirm it.
    open = Trial { original, deadline: Clock.monotonic(), record }
    return Outcome { status: :refused(reason) }
  }

  loaded = Record { ..record, previous: current.text, stage: :whole }
  state.save(loaded) catch e {
    announce(state, "A later run's rollback may leave this load out of `undone`: {e}")
  }

  deadline = Clock.monotonic() + period
  put_on_trial(edit open, state, Trial { original, deadline, record: loaded }, current)
  report = "Loaded {name}. A fresh listing matches it.\n{standing(open, period)}"
  Outcome { status: :done, unshown_report: report }
}

pub table Refusal  | message: LogLine {
  no_trial         | "no change is on trial"
  too_late         | "the trial is over"
  too_early        | "it was sent before the latest change was reported"
  rollback_waiting | "a rollback is waiting"
}

pub Refusal is Shown {
  fn text(self) -> LogLine { @message }
}

// This reads the clock itself, so that no caller can hand it a time that has passed. An
// `objection` is the caller's reason to refuse a confirmation that would otherwise count. Returns
// the trial's original.
pub fn confirm(edit open: Trial?, state: State, objection: Refusal?) -> Listing {
  // A confirmation counts only before the deadline, and leaves nothing that could be rolled back.
  claim before State.clear(_) {
    old open is some(trial) and last Clock.monotonic returned now and now < trial.deadline
  }

  claim before State.clear(_) { objection is none }

  claim if succeeds {
    open is none and State.clear returned _ and State.save never called
  }

  claim if succeeds {
    old open is some(trial) and result.text == trial.original.text
  }

  claim if fails { identical(open, old open) and State.clear never returned _ }

  // Only a failing disk can stop one that comes in time, with no objection.
  claim if fails and objection is none and old open is some(trial) {
    State.clear failed or any Clock.monotonic() returned now { now >= trial.deadline }
  }

  confirmed = open else fail Refusal.no_trial
  if Clock.monotonic() >= confirmed.deadline { fail Refusal.too_late }
  if objection is some(refusal) { fail refusal }
  close(edit open, state)
  confirmed.original
}

// The trial stays open until its record is surely gone, or a later run could undo a confirmed
// change.
fn close(edit open: Trial?, state: State) {
  claim if State.clear returned _ { open is none } else { identical(open, old open) }

  // The file may have gone even if its removal failed, and an open trial needs it.
  claim if old open is not none {
    after State.clear(_) failed _ { State.save called }
  }

  claim before State.save(_, saved) { old open is some(trial) and saved == trial.record }

  state.clear() catch e {
    if open is some(trial) { state.save(trial.record) }
    fail e
  }

  open = none
}
