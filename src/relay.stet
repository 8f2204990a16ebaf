// The technician's session, from the first line to the end of the last trial.
import ./commands
import ./control { Reply, Request }
import ./copies
import ./inputs { Event, Inputs, Line, Sources }
import ./lines { Instruction }
import ./link { Link }
import ./listing { Listing }
import ./loading
import ./screen { announce, say }
import ./state { Record, State }
import ./trial { Outcome, Refusal, Trial, is_on_trial, is_settled }
import ./undone { Work }

// A rollback ends the session. Otherwise the rest of a pasted script would go on to be applied, and
// perhaps confirmed, without its beginning.
pub type Ending =
  | finished
  | finished_with_errors
  | roll_back(original: Listing, work: Work, reason: Text)

type Relay {
  period: Duration,
  open: Trial? = none,
  rollback_reason: Text? = none,
  has_errors: Bool = false,
}

const help = """
  confirm                   keep the changes that are on trial
  rollback                  undo them now, and end the session
  status                    say how long is left
  save NAME                 keep a copy of the configuration
  copies                    list the copies
  diff NAME                 show the commands that would load a copy
  load NAME                 make the unit match a copy, on trial
  together COMMAND; ...     send several commands, which carry on past a hangup
  """

const skipped = "Skipped the rest of the line."

pub fn run(
  edit link: Link,
  state: State,
  edit inputs: Inputs,
  sources: Sources,
  period: Duration,
) -> Ending {
  // Each trial gets the period that was asked for, and every wait for input has its deadline.
  claim before trial.forward(_, _, _, _, given) { given == period }
  claim before trial.load(_, _, _, _, _, _, given) { given == period }
  claim never uses Inputs.next except [Relay.next_event]

  // Nothing is forwarded, loaded or confirmed once a rollback is due.
  claim before trial.load(_, _, _, _, _, _, _) { not is_over() }
  claim before trial.forward(_, _, _, _, _) { not is_over() }
  claim before trial.confirm(_, _, _) { not is_over() }

  // A load that didn't finish is never confirmed, and is rolled back without another wait.
  claim before trial.confirm(_, _, _) { loading.run never failed }
  claim before Inputs.next(_, _, _) { loading.run never failed }
  claim if loading.run failed {
    succeeds and result is :roll_back(_, work, _) and is_load_left_out(work.record)
  }

  // A confirmation meets an objection just when it came early, or is a caller's and a typed
  // rollback was found waiting.
  claim before trial.confirm(_, _, objection) {
    last Inputs.next returned event
      and (objection is none)
        == (event is :line(_, false)
          or (event is :caller(_, false) and last Inputs.has_typed_ahead returned false))
  }

  // What has arrived is marked as early after every change, before anything else is taken up.
  claim before Inputs.next(_, _, _) { is_marked() }

  // Nothing is left of a line once one of its commands wasn't done.
  claim before Inputs.next(waiting, _, _) { waiting.rest.is_empty() or not was_last_refused() }

  // A line's command that's refused is logged with its reason, before the session goes on or ends.
  claim before Inputs.next(_, _, _) { are_refusals_logged() }
  claim are_refusals_logged()

  // The session doesn't end partway through a line, unless a rollback is due.
  claim if succeeds { inputs.rest.is_empty() or is_over() }

  // The session ends without a rollback only if every line's trial was closed after it was typed.
  claim if fails or result is not :roll_back(_, _, _) { is_settled() }

  // A rollback goes back to an original that was saved since the last trial was closed, and so
  // never to one from before a confirmation.
  claim if succeeds and result is :roll_back(original, work, _) {
    is_on_trial(original) and work.record.original == original.text
  }

  say("Connected to {link.read_listing().serial}. Type help for the commands, or Ctrl-D to leave.")

  var relay = Relay { period }
  while relay.rollback_reason is none and (inputs.has_keyboard or relay.open is not none) {
    invariant if relay.open is some(open) { is_on_trial(open.original) } else { is_settled() }
    invariant relay.rollback_reason is not none or not was_rollback_asked()
    invariant if loading.run failed {
      relay.rollback_reason is not none
        and relay.open is some(open)
        and is_load_left_out(open.record)
    }

    invariant is_marked()
    invariant are_refusals_logged()
    invariant inputs.rest.is_empty() or relay.rollback_reason is none or was_rollback_asked()
    invariant inputs.rest.is_empty() or not was_last_refused()

    match relay.next_event(edit inputs, sources) {
      :time_up => return relay.ending("the trial ran out without a confirmation")
      :interrupted => return relay.ending("the relay was told to stop")
      :line(typed, is_early) => {
        outcome = relay.handle_line(edit link, state, edit inputs, sources, typed, is_early)
        relay.follow_up(state, edit inputs, sources, typed, outcome)
      }
      :caller(caller, is_early) => control.answer(caller, request => {
        would_overtake =
          request is :confirm and inputs.has_typed_ahead(relay.deadline(), lines.has_rollback)
        objection: Refusal? = if would_overtake {
          :rollback_waiting
        } else {
          objection_if(is_early)
        }

        relay.handle_request(state, request, objection)
      })
      :keyboard_closed => if relay.open is not none {
        announce(state, "The input has ended. {relay.status()}")
      }
    }
  }

  if relay.rollback_reason is some(reason) { relay.ending(reason) } else { relay.finish() }
}

spec fn is_marked() -> Bool {
  after trial.forward(_, _, _, _, _) returned Outcome { report: some(_), .. } {
    Inputs.mark_early returned _
  } and after loading.run(_, _, _, _, _, _) returned _ { Inputs.mark_early returned _ }
}

spec fn was_last_refused() -> Bool {
  last Relay.handle_line returned outcome and outcome.status is not :done
}

spec fn are_refusals_logged() -> Bool {
  after Relay.handle_line(typed: line) returned outcome {
    if line is :command(refused) and outcome.status is :refused(why) {
      screen.log_refusal(command: refused, reason: why) called
    }
  }
}

// The record has the listing from just before the load that didn't finish.
spec fn is_load_left_out(record: Record) -> Bool {
  record.stage is :partway
    and every loading.run(_, _, _, _, from, _) failed _ { record.previous == from.text }
}

spec fn is_over() -> Bool {
  Inputs.next returned :time_up or Inputs.next returned :interrupted or was_rollback_asked()
}

spec fn was_rollback_asked() -> Bool {
  any Relay.handle_request(relay, _, request, _) returned _ {
    request is :rollback and relay.open is not none
  }
}

// Runs beside a rollback until it's canceled, so that the technician isn't left waiting for an
// answer.
pub fn refuse_everything(edit inputs: Inputs, sources: Sources) {
  refusal = "Refused: the rollback has started."
  loop {
    match inputs.next(sources, MonotonicTime.distant_future()) {
      :line(_, _) => {
        say(refusal)
        if inputs.drop_rest() { say(skipped) }
      }
      :caller(caller, _) => control.answer(caller, request => match request {
        :confirm => Reply { is_done: false, message: refusal }
        :rollback | :status => Reply { is_done: true, message: "The rollback has started." }
      })
      :interrupted => say("The rollback has to finish first.")
      :keyboard_closed => {}
      :time_up => return
    }
  }
}

fn Relay.next_event(edit self, edit inputs: Inputs, sources: Sources) -> Event {
  claim before Inputs.next(_, _, deadline) {
    if old @open is some(open) { deadline == open.deadline }
  }

  had_keyboard = inputs.has_keyboard
  is_prompting = had_keyboard and inputs.rest.is_empty()
  if is_prompting { screen.prompt(@prompt()) }
  event = inputs.next(sources, @deadline())

  // Nobody pressed Enter, so the prompt's line is still open.
  if is_prompting and event is not :line(_, _) { screen.prompt("\n") }

  if had_keyboard and inputs.has_dropped_typing {
    @complain("Not forwarded: the input ended with a line unfinished or still waiting")
  }

  event
}

fn Relay.deadline(self) -> MonotonicTime { @open?.deadline else MonotonicTime.distant_future() }

fn Relay.ending(self, reason: Str) -> Ending {
  open = @open else return @finish()
  :roll_back(open.original, Work.of_this_run(open.record), reason)
}

fn Relay.finish(self) -> Ending {
  if @has_errors { :finished_with_errors } else { :finished }
}

fn Relay.handle_line(
  edit self,
  edit link: Link,
  state: State,
  edit inputs: Inputs,
  sources: Sources,
  typed: Line,
  is_early: Bool,
) -> Outcome {
  claim trial.forward.calls.size + trial.load.calls.size <= 1

  // A command is done unless the relay or the unit refused it, or its effect is unknown.
  claim (result.status is :done)
    == not (lines.parse returned :malformed(_) | :malformed_together(_, _)
      or Link.read_listing failed
      or copies.save failed
      or copies.list failed
      or copies.diff failed
      or trial.confirm failed
      or trial.load failed
      or loading.run failed
      or trial.forward failed
      or trial.forward returned Outcome { status: :refused(_) | :effect_unknown, .. })

  // One that isn't done counts as refused, unless the unit left its effect unknown.
  claim if last trial.forward returned forwarded {
    result.status == forwarded.status
  } else {
    result.status is not :effect_unknown
  }

  // A `together` line queues just its commands, and no other line touches that queue.
  claim if last lines.parse returned :together(found) {
    inputs.rest.stand_in() == found
  } else {
    inputs.rest == (old inputs).rest
  }

  match lines.parse(typed) {
    :single(command) => @carry_out(edit link, state, edit inputs, sources, command, is_early)
    :together(several) => {
      inputs.begin_commands(several, is_early)
      Outcome { status: :done }
    }
    :malformed(flaw) => @refuse("Not forwarded: {flaw.message}")
    :malformed_together(flaw, text) => {
      reason = "Not forwarded: {flaw.message}"
      outcome = @refuse(reason)
      screen.log_refusal(state, text, reason)
      outcome
    }
  }
}

fn Relay.carry_out(
  edit self,
  edit link: Link,
  state: State,
  edit inputs: Inputs,
  sources: Sources,
  command: Str,
  is_early: Bool,
) -> Outcome {
  instruction = Instruction.parse(command)
  outcome = @dispatch(edit link, state, edit inputs, sources, instruction, is_early) catch e {
    @refuse("{refusal_heading(instruction)}: {e}")
  }

  if command == "help" { screen.show(help) }
  outcome
}

table refusal_heading(instruction: Instruction) -> Str {
  :show        => "No listing"
  :save(_)     => "Not saved"
  :list_copies => "Not listed"
  :diff(_)     => "Not compared"
  :load(_)     => "Not loaded"
  else         => "Not forwarded"
}

fn Relay.dispatch(
  edit self,
  edit link: Link,
  state: State,
  edit inputs: Inputs,
  sources: Sources,
  instruction: Instruction,
  is_early: Bool,
) -> Outcome {
  match instruction {
    :nothing => {}
    :request(request) => {
      reply = @handle_request(state, request, objection_if(is_early))
      if not reply.is_done { return @refuse(reply.message) }
      say(reply.message)
    }
    :show => screen.show(link.read_listing(after_pause: true).text)
    :save(name) => say(copies.save(edit link, state, name))
    :list_copies => say(copies.list(state))
    :diff(name) => say(copies.diff(edit link, state, name))
    :load(name) => return @load(edit link, state, edit inputs, sources, name)
    :forward(line) => return trial.forward(edit @open, edit link, state, line, @period)
  }

  Outcome { status: :done }
}

fn Relay.load(
  edit self,
  edit link: Link,
  state: State,
  edit inputs: Inputs,
  sources: Sources,
  name: Str,
) -> Outcome {
  load = trial.load(edit @open, edit link, state, edit inputs, sources, name, @period)
  match load {
    :already_matched => {
      say(copies.already_matches(name))
      Outcome { status: :done }
    }
    :finished(report) => Outcome { status: :done, report }
    :unfinished(reason) => {
      @rollback_reason = "the load of {name} didn't finish"
      Outcome { status: :refused(reason) }
    }
  }
}

// Reports a command's change or logs its refusal, and decides what becomes of the rest of its line.
fn Relay.follow_up(
  edit self,
  state: State,
  edit inputs: Inputs,
  sources: Sources,
  typed: Line,
  outcome: Outcome,
) {
  claim if outcome.status is :done {
    inputs.rest == (old inputs).rest
  } else {
    inputs.rest.is_empty()
  }

  if outcome.report is some(report) {
    inputs.mark_early(sources, @deadline())
    announce(state, report)
  }

  if outcome.status is :refused(reason) and typed is :command(command) {
    screen.log_refusal(state, command, reason)
  }

  if outcome.status is not :done and inputs.drop_rest() {
    @complain(skipped)
    screen.log(state, skipped)
  }
}

fn objection_if(is_early: Bool) -> Refusal? {
  if is_early { :too_early } else { none }
}

// A request means the same whether it's typed at the relay or sent from another terminal.
fn Relay.handle_request(edit self, state: State, request: Request, objection: Refusal?) -> Reply {
  // Only a request to confirm does so, and its reply says whether that worked.
  claim (trial.confirm called) == (request is :confirm)
  claim if request is :confirm { result.is_done == (trial.confirm returned _) }

  match request {
    :confirm => @confirm(state, objection)
    :rollback if @open is not none => {
      @rollback_reason = "the technician asked for it"
      Reply { is_done: true, message: "The rollback is starting." }
    }
    :rollback | :status => Reply { is_done: true, message: @status() }
  }
}

fn Relay.confirm(edit self, state: State, objection: Refusal?) -> Reply {
  // `before` is replaced just when a trial has been confirmed, and by that trial's original.
  claim before State.replace_copy(_, name, text) {
    name == copies.before_name and last trial.confirm returned original and text == original.text
  }

  claim (State.replace_copy called) == (trial.confirm returned _)

  original = trial.confirm(edit @open, state, objection) catch e {
    return Reply { is_done: false, message: "Not confirmed: {e}" }
  }

  var message = "Confirmed. The changes are kept."
  state.replace_copy(copies.before_name, original.text) catch e {
    message.add("\nThe copy `before` couldn't be written, so it may be out of date: {e}")
  }

  screen.log(state, message)
  Reply { is_done: true, message }
}

fn Relay.complain(edit self, message: Str) {
  @has_errors = true
  say(message)
}

fn Relay.refuse(edit self, message: Str) -> Outcome {
  @complain(message)
  Outcome { status: :refused(message) }
}

fn Relay.status(self) -> Text {
  open = @open else return "No change is on trial."
  "The rollback starts in {open.seconds_left()}s."
}

fn Relay.prompt(self) -> Text {
  open = @open else return commands.prompt
  "[undo in {open.seconds_left()}s] {commands.prompt}"
}
