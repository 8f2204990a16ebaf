// The technician's session, from the first line to the end of the last trial.
import ./control { Reply }
import ./inputs { Event, Inputs, Line, Sources }
import ./lines
import ./link { Link }
import ./listing { Listing }
import ./loading
import ./screen { announce, say }
import ./session { Session }
import ./state { Record, State }
import ./trial { Outcome, is_on_trial, is_settled }
import ./undone { Work }

// A rollback ends the session. Otherwise the rest of a pasted script would go on to be applied, and
// perhaps confirmed, without its beginning.
pub type Ending =
  | finished
  | finished_with_errors
  | roll_back(original: Listing, work: Work, reason: Text)

const skipped = "Skipped the rest of the line."

pub fn run(
  edit link: Link,
  state: State,
  edit inputs: Inputs,
  sources: Sources,
  period: Duration,
) -> Ending {
  // Each trial gets the period that was asked for, and every wait for input has its deadline.
  claim before trial.forward(_, _, _, _, given) { given == period }
  claim before trial.load(_, _, _, _, _, _, given) { given == period }
  claim never uses Inputs.next except [next_event]

  // Nothing is forwarded, loaded or confirmed once a rollback is due.
  claim before trial.load(_, _, _, _, _, _, _) { not is_over() }
  claim before trial.forward(_, _, _, _, _) { not is_over() }
  claim before trial.confirm(_, _, _) { not is_over() }

  // A load that didn't finish is never confirmed, and is rolled back without another wait.
  claim before trial.confirm(_, _, _) { loading.run never failed }
  claim before Inputs.next(_, _, _) { loading.run never failed }
  claim if loading.run failed {
    succeeds and result is :roll_back(_, work, _) and is_load_left_out(work.record)
  }

  // A confirmation meets an objection just when it came early, or is a caller's and a typed
  // rollback was found waiting.
  claim before trial.confirm(_, _, objection) {
    last Inputs.next returned event
      and (objection is none)
        == (event is :line(_, false)
          or (event is :caller(_, false) and last Inputs.has_typed_ahead returned false))
  }

  // What has arrived is marked as early after every change, before anything else is taken up.
  claim before Inputs.next(_, _, _) { is_marked() }

  // Nothing is left of a line once one of its commands wasn't done.
  claim before Inputs.next(waiting, _, _) { waiting.rest.is_empty() or not was_last_refused() }

  // A line's command that's refused is logged with its reason, before the session goes on or ends.
  claim before Inputs.next(_, _, _) { are_refusals_logged() }
  claim are_refusals_logged()

  // The session doesn't end partway through a line, unless a rollback is due.
  claim if succeeds { inputs.rest.is_empty() or is_over() }

  // The session ends without a rollback only if every line's trial was closed after it was typed.
  claim if fails or result is not :roll_back(_, _, _) { is_settled() }

  // A rollback goes back to an original that was saved since the last trial was closed, and so
  // never to one from before a confirmation.
  claim if succeeds and result is :roll_back(original, work, _) {
    is_on_trial(original) and work.record.original == original.text
  }

  say("Connected to {link.read_listing().serial}. Type help for the commands, or Ctrl-D to leave.")

  var session = Session(period)
  while session.rollback_reason is none and (inputs.has_keyboard or session.open is not none) {
    invariant if session.open is some(open) { is_on_trial(open.original) } else { is_settled() }
    invariant session.rollback_reason is not none or not is_over()
    invariant if loading.run failed {
      session.rollback_reason is not none
        and session.open is some(open)
        and is_load_left_out(open.record)
    }

    invariant is_marked()
    invariant are_refusals_logged()
    invariant inputs.rest.is_empty() or session.rollback_reason is none or is_over()
    invariant inputs.rest.is_empty() or not was_last_refused()

    match next_event(edit session, edit inputs, sources) {
      :time_up => session.end("the trial ran out without a confirmation")
      :interrupted => session.end("the relay was told to stop")
      :line(typed, is_early) => {
        outcome = handle_line(edit session, edit link, state, edit inputs, sources, typed, is_early)
        follow_up(edit session, state, edit inputs, typed, outcome)
      }
      :caller(caller, is_early) => session.answer_caller(state, edit inputs, caller, is_early)
      :keyboard_closed => if session.open is not none {
        announce(state, "The input has ended. {session.status()}")
      }
    }
  }

  ending(session)
}

spec fn is_marked() -> Bool {
  after trial.forward(_, _, _, _, _) returned Outcome { report: some(_), .. } {
    Inputs.mark_early returned _
  } and after loading.run(_, _, _, _, _, _) returned _ { Inputs.mark_early returned _ }
}

spec fn was_last_refused() -> Bool {
  last handle_line returned outcome and outcome.status is not :done
}

spec fn are_refusals_logged() -> Bool {
  after handle_line(typed: line) returned outcome {
    if line is :command(refused) and outcome.status is :refused(why) {
      screen.log_refusal(command: refused, reason: why) called
    }
  }
}

// The record has the listing from just before the load that didn't finish.
spec fn is_load_left_out(record: Record) -> Bool {
  record.stage is :partway
    and every loading.run(_, _, _, _, from, _) failed _ { record.previous == from.text }
}

spec fn is_over() -> Bool {
  Inputs.next returned :time_up or Inputs.next returned :interrupted or was_rollback_asked()
}

spec fn was_rollback_asked() -> Bool {
  any Session.handle_request(session, _, request, _) returned _ {
    request is :rollback and session.open is not none
  }
}

// Runs beside a rollback until it's canceled, so that the technician isn't left waiting for an
// answer.
pub fn refuse_everything(edit inputs: Inputs, sources: Sources) {
  refusal = "Refused: the rollback has started."
  loop {
    match inputs.next(sources, MonotonicTime.distant_future()) {
      :line(_, _) => {
        say(refusal)
        if inputs.drop_rest() { say(skipped) }
      }
      :caller(caller, _) => control.answer(caller, request => match request {
        :confirm => Reply { is_done: false, message: refusal }
        :rollback | :status => Reply { is_done: true, message: "The rollback has started." }
      })
      :interrupted => say("The rollback has to finish first.")
      :keyboard_closed => {}
      :time_up => return
    }
  }
}

fn next_event(edit session: Session, edit inputs: Inputs, sources: Sources) -> Event {
  claim before Inputs.next(_, _, deadline) {
    if (old session).open is some(open) { deadline == open.deadline }
  }

  had_keyboard = inputs.has_keyboard
  is_prompting = had_keyboard and inputs.rest.is_empty()
  if is_prompting { screen.prompt(session.prompt()) }
  event = inputs.next(sources, session.deadline())

  // Nobody pressed Enter, so the prompt's line is still open.
  if is_prompting and event is not :line(_, _) { screen.prompt("\n") }

  if had_keyboard and inputs.has_dropped_typing {
    session.complain("Not forwarded: the input ended with a line unfinished or still waiting")
  }

  event
}

fn ending(session: Session) -> Ending {
  if session.open is some(open) and session.rollback_reason is some(reason) {
    return :roll_back(open.original, Work.of_this_run(open.record), reason)
  }

  if session.has_errors { :finished_with_errors } else { :finished }
}

fn handle_line(
  edit session: Session,
  edit link: Link,
  state: State,
  edit inputs: Inputs,
  sources: Sources,
  typed: Line,
  is_early: Bool,
) -> Outcome {
  claim trial.forward.calls.size + trial.load.calls.size <= 1

  // A line that's malformed does nothing, and any other ordinary one is carried out.
  claim (Session.carry_out called) == (lines.parse returned :single(_))

  // A `together` line queues just its commands, and no other line touches that queue.
  claim if last lines.parse returned :together(found) {
    inputs.rest.stand_in() == found
  } else {
    inputs.rest == (old inputs).rest
  }

  match lines.parse(typed) {
    :single(command) => session.carry_out(edit link, state, edit inputs, sources, command, is_early)
    :together(several) => {
      inputs.begin_commands(several, is_early)
      Outcome { status: :done }
    }
    :malformed(flaw) => session.refuse("Not forwarded: {flaw.message}")
    :malformed_together(flaw, text) => {
      reason = "Not forwarded: {flaw.message}"
      outcome = session.refuse(reason)
      screen.log_refusal(state, text, reason)
      outcome
    }
  }
}

// Logs a command's refusal, and decides what becomes of the rest of its line.
fn follow_up(
  edit session: Session,
  state: State,
  edit inputs: Inputs,
  typed: Line,
  outcome: Outcome,
) {
  claim if outcome.status is :done {
    inputs.rest == (old inputs).rest
  } else {
    inputs.rest.is_empty()
  }

  if outcome.status is :refused(reason) and typed is :command(command) {
    screen.log_refusal(state, command, reason)
  }

  if outcome.status is not :done and inputs.drop_rest() {
    session.complain(skipped)
    screen.log(state, skipped)
  }
}
