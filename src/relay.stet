// The technician's session, from the first line to the end of the last trial.
import ./control { Reply }
import ./inputs { Event, Inputs, Sources }
import ./lines
import ./link { Link }
import ./listing { Listing }
import ./loading
import ./outcome { Outcome }
import ./screen { announce, say }
import ./session { Session, ends_unfinished_load }
import ./state { Record, State }
import ./together { Together }
import ./trial { is_carried_over, is_load_left_out, is_on_trial, is_settled }
import ./undone { Work }

// A rollback ends the session. Otherwise the rest of a pasted script would go on to be applied, and
// perhaps confirmed, without its beginning.
pub type Ending =
  | finished
  | finished_with_errors
  | roll_back(original: Listing, work: Work, reason: Text)

// If a rollback cuts a `together` line off, the rest of it is left for `refuse_everything`.
pub fn run(
  edit link: Link,
  state: State,
  edit inputs: Inputs,
  sources: Sources,
  edit together: Together,
  period: Duration,
) -> Ending {
  proved require together.is_finished()

  // Each trial gets the period that was asked for, and every look at the inputs has its deadline.
  claim before trial.forward(_, _, _, _, given) { given == period }
  claim before trial.load(_, _, _, _, _, _, given) { given == period }
  claim never uses Inputs.next except [next_event]
  claim never uses Inputs.look_for_stop except [Together.step]

  // Nothing is forwarded, loaded or confirmed once a rollback is due.
  claim before trial.load(_, _, _, _, _, _, _) { not is_over() }
  claim before trial.forward(_, _, _, _, _) { not is_over() }
  claim before trial.confirm(_, _, _) { not is_over() }

  // A load that didn't finish is never confirmed, and is rolled back without another wait.
  claim before trial.confirm(_, _, _) { loading.run never failed }
  claim before Inputs.next(_, _, _) { loading.run never failed }
  claim before Inputs.look_for_stop(_, _, _) { loading.run never failed }
  claim if loading.run failed {
    succeeds and result is :roll_back(_, work, _) and is_load_left_out(work.record)
  }

  // Every command and call is covered by the claims of these two.
  claim never uses Session.carry_out except [handle_event, Together.step]
  claim never uses trial.confirm except [handle_event, Together.step]

  // What has arrived is marked as early after every change, before anything else is looked at.
  claim before Inputs.next(_, _, _) { is_marked() }
  claim before Inputs.look_for_stop(_, _, _) { is_marked() }

  // A `together` line comes ahead of other lines, callers and a hangup. The session doesn't end
  // partway through one, unless a rollback is due.
  claim before handle_event(together: waiting) { waiting.is_finished() }
  claim never uses next_event except [handle_event]
  claim if succeeds { together.is_finished() or is_over() }

  // Nothing is left of a line once one of its commands wasn't done.
  claim before Together.step(_, _, _, _, _, _) { has_moved_on_from_refusals() }

  // The session ends without a rollback only if every line's trial was closed after it was typed.
  claim if fails or result is not :roll_back(_, _, _) { is_settled() }

  // A rollback goes back to an original that was saved since the last trial was closed, and so
  // never to one from before a confirmation.
  claim if succeeds and result is :roll_back(original, work, _) {
    is_on_trial(original) and work.record.original == original.text
  }

  say("Connected to {link.read_listing().serial}. Type help for the commands, or Ctrl-D to leave.")

  var session = Session(period)
  while session.rollback_reason is none {
    invariant if session.open is some(open) { is_on_trial(open.original) } else { is_settled() }
    invariant session.rollback_reason is not none or not is_over()
    invariant ends_unfinished_load(session)
    invariant is_marked()
    invariant together.is_finished() or has_moved_on_from_refusals()
    invariant together.is_finished() or session.rollback_reason is none or is_over()

    if not together.is_finished() {
      together.step(edit session, edit link, state, edit inputs, sources)
    } else if inputs.is_stdin_open() or session.open is not none {
      handle_event(edit session, edit link, state, edit inputs, sources, edit together)
    } else {
      break
    }
  }

  ending(session)
}

spec fn is_marked() -> Bool {
  after trial.forward(_, _, _, _, _) returned Outcome { unshown_report: some(_), .. } {
    Inputs.mark_early returned _
  } and after loading.run(_, _, _, _, _, _) returned _ { Inputs.mark_early returned _ }
}

spec fn has_moved_on_from_refusals() -> Bool {
  after Session.carry_out returned outcome { outcome.status is :done or Inputs.next called }
}

spec fn is_over() -> Bool {
  Inputs.next returned :stop(_) or Inputs.look_for_stop returned some(_) or was_rollback_asked()
}

spec fn was_rollback_asked() -> Bool {
  any Session.handle_request(session, _, request, _) returned _ {
    request is :rollback and session.open is not none
  }
}

// Waits for a line, a caller or a reason to stop, and acts on it.
fn handle_event(
  edit session: Session,
  edit link: Link,
  state: State,
  edit inputs: Inputs,
  sources: Sources,
  edit together: Together,
) {
  claim trial.forward.calls.size + trial.load.calls.size <= 1

  // The proof of the relay's loop builds on this.
  claim is_carried_over((old session).open, session.open) and ends_unfinished_load(session)

  // A confirmation meets an objection just when it came early, or is a caller's and a typed
  // rollback was found waiting.
  claim before trial.confirm(_, _, objection) {
    last Inputs.next returned event
      and (objection is none)
        == (event is :line(_, false)
          or (event is :caller(_, false) and last Inputs.has_typed_ahead returned false))
  }

  // An ordinary line is carried out, and one that's malformed isn't.
  claim (Session.carry_out called)
    == (Inputs.next returned :line(_, _) and lines.parse returned :single(_))

  // A `together` line queues just its commands, and nothing else touches that queue.
  claim if last Inputs.next returned :line(_, is_early)
      and last lines.parse returned :together(found) {
    together.commands_left.stand_in() == found and together.is_early == is_early
  } else {
    identical(together, old together)
  }

  match next_event(edit session, edit inputs, sources) {
    :line(line, is_early) => match lines.parse(line) {
      :single(command) => {
        outcome = session.carry_out(edit link, state, edit inputs, sources, command, is_early)
        if outcome.unshown_report is some(report) {
          session.show_report(state, edit inputs, sources, report)
        }
      }
      :together(commands) => together = Together(commands, is_early)
      :malformed(flaw) => session.complain(flaw.refusal())
      :malformed_together(flaw, text) => {
        session.complain(flaw.refusal())
        screen.log_refusal(state, text, flaw.refusal())
      }
    }
    :caller(caller, is_early) => session.answer_caller(state, edit inputs, caller, is_early)
    :stdin_closed => if session.open is not none {
      announce(state, "The input has ended. {session.status()}")
    }
    :stop(stop) => session.end(stop.reason)
  }
}

fn next_event(edit session: Session, edit inputs: Inputs, sources: Sources) -> Event {
  claim before Inputs.next(_, _, deadline) {
    if (old session).open is some(open) { deadline == open.deadline }
  }

  was_open = inputs.is_stdin_open()
  if was_open { screen.prompt(session.prompt()) }
  event = inputs.next(sources, session.deadline())

  // Nobody pressed Enter, so the prompt's line is still open.
  if was_open and event is not :line(_, _) { screen.prompt("\n") }

  if was_open and inputs.has_dropped_typing() { session.report_dropped_typing() }
  event
}

fn ending(session: Session) -> Ending {
  if session.open is some(open) and session.rollback_reason is some(reason) {
    return :roll_back(open.original, Work.of_this_run(open.record), reason)
  }

  if session.has_errors { :finished_with_errors } else { :finished }
}

const too_late = "Refused: the rollback has started."
const cannot_stop = "The rollback has to finish first."

// Runs beside a rollback until it's canceled, so that the technician isn't left waiting for an
// answer.
pub fn refuse_everything(edit inputs: Inputs, sources: Sources, together: Together) {
  if not together.is_finished() {
    if inputs.take_signal_to_stop(sources) {
      say(cannot_stop)
    } else {
      together.refuse_rest(too_late)
    }
  }

  loop {
    match inputs.next(sources, MonotonicTime.distant_future()) {
      :line(_, _) => say(too_late)
      :caller(caller, _) => control.answer(caller, request => match request {
        :confirm => Reply { is_done: false, message: too_late }
        :rollback | :status => Reply { is_done: true, message: "The rollback has started." }
      })
      :stdin_closed => {}
      :stop(:interrupted) => say(cannot_stop)
      :stop(:time_up) => return
    }
  }
}
