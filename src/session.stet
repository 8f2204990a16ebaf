// Carries out the technician's commands and calls, one at a time.
import net
import ./commands
import ./control { Reply, Request }
import ./copies
import ./inputs { Inputs, Sources }
import ./lines { Instruction }
import ./link { Link }
import ./loading
import ./outcome { Outcome }
import ./screen { announce, say }
import ./state { State }
import ./trial { Refusal, Trial, is_carried_over, is_load_left_out }

pub type Session {
  pub readonly period: Duration,
  pub readonly open: Trial? = none,

  // Once there's a reason, the session is over, and any open trial is rolled back.
  pub readonly rollback_reason: Text? = none,
  pub readonly has_errors: Bool = false,
}

const help = """
  confirm                   keep the changes that are on trial
  rollback                  undo them now, and end the session
  status                    say how long is left
  save NAME                 keep a copy of the configuration
  copies                    list the copies
  diff NAME                 show the commands that would load a copy
  load NAME                 make the unit match a copy, on trial
  together COMMAND; ...     send several commands, which carry on past a hangup
  """

pub fn Session.new(period: Duration) -> Session { Session { period } }

// If a load didn't finish, the session is over, and has that load's trial to roll back.
pub spec fn ends_unfinished_load(session: Session) -> Bool {
  if loading.run failed {
    session.rollback_reason is not none
      and session.open is some(open)
      and is_load_left_out(open.record)
  }
}

// Carries out one command, and shows its answer or its refusal. Pass any report to `show_report`.
pub fn Session.carry_out(
  edit self,
  edit link: Link,
  state: State,
  edit inputs: Inputs,
  sources: Sources,
  command: Str,
  is_early: Bool,
) -> Outcome {
  claim trial.forward.calls.size + trial.load.calls.size <= 1
  claim is_carried_over(old @open, @open) and ends_unfinished_load(self)

  // A typed confirmation meets an objection just when it came early.
  claim before trial.confirm(_, _, objection) { (objection is none) == not is_early }

  // A command is done unless the relay or the unit refused it, or its effect is unknown.
  claim (result.status is :done)
    == not (Link.read_listing failed
      or copies.save failed
      or copies.list failed
      or copies.diff failed
      or trial.confirm failed
      or trial.load failed
      or loading.run failed
      or trial.forward failed
      or trial.forward returned Outcome { status: :refused(_) | :effect_unknown, .. })

  // One that isn't done counts as refused, unless the unit left its effect unknown.
  claim if last trial.forward returned forwarded {
    result.status == forwarded.status
  } else {
    result.status is not :effect_unknown
  }

  instruction = Instruction.parse(command)
  outcome = @dispatch(edit link, state, edit inputs, sources, instruction, is_early) catch e {
    @refuse("{refusal_heading(instruction)}: {e}")
  }

  if command == "help" { screen.show(help) }
  outcome
}

// Whatever has arrived by now was sent without seeing this report.
pub fn Session.show_report(self, state: State, edit inputs: Inputs, sources: Sources, report: Str) {
  inputs.mark_early(sources, @deadline())
  announce(state, report)
}

table refusal_heading(instruction: Instruction) -> Str {
  :show        => "No listing"
  :save(_)     => "Not saved"
  :list_copies => "Not listed"
  :diff(_)     => "Not compared"
  :load(_)     => "Not loaded"
  else         => "Not forwarded"
}

fn Session.dispatch(
  edit self,
  edit link: Link,
  state: State,
  edit inputs: Inputs,
  sources: Sources,
  instruction: Instruction,
  is_early: Bool,
) -> Outcome {
  match instruction {
    :nothing => {}
    :request(request) => {
      reply = @handle_request(state, request, objection_if(is_early))
      if not reply.is_done { return @refuse(reply.message) }
      say(reply.message)
    }
    :show => screen.show(link.read_listing(after_pause: true).text)
    :save(name) => say(copies.save(edit link, state, name))
    :list_copies => say(copies.list(state))
    :diff(name) => say(copies.diff(edit link, state, name))
    :load(name) => {
      outcome = trial.load(edit @open, edit link, state, edit inputs, sources, name, @period)
      if outcome.status is :refused(_) { @end("the load of {name} didn't finish") }
      return outcome
    }
    :forward(line) => return trial.forward(edit @open, edit link, state, line, @period)
  }

  Outcome { status: :done }
}

pub fn Session.answer_caller(
  edit self,
  state: State,
  edit inputs: Inputs,
  take caller: net.Conn,
  is_early: Bool,
) {
  control.answer(caller, request => {
    would_overtake = request is :confirm and inputs.has_typed_ahead(@deadline(), lines.has_rollback)
    objection: Refusal? = if would_overtake { :rollback_waiting } else { objection_if(is_early) }
    @handle_request(state, request, objection)
  })
}

fn objection_if(is_early: Bool) -> Refusal? {
  if is_early { :too_early } else { none }
}

// A request means the same whether it's typed at the relay or sent from another terminal.
fn Session.handle_request(edit self, state: State, request: Request, objection: Refusal?) -> Reply {
  // Only a request to confirm does so, and its reply says whether that worked.
  claim (trial.confirm called) == (request is :confirm)
  claim if request is :confirm { result.is_done == (trial.confirm returned _) }

  match request {
    :confirm => @confirm(state, objection)
    :rollback if @open is not none => {
      @end("the technician asked for it")
      Reply { is_done: true, message: "The rollback is starting." }
    }
    :rollback | :status => Reply { is_done: true, message: @status() }
  }
}

fn Session.confirm(edit self, state: State, objection: Refusal?) -> Reply {
  // `before` is replaced just when a trial has been confirmed, and by that trial's original.
  claim before State.replace_copy(_, name, text) {
    name == copies.before_name and last trial.confirm returned original and text == original.text
  }

  claim (State.replace_copy called) == (trial.confirm returned _)

  original = trial.confirm(edit @open, state, objection) catch e {
    return Reply { is_done: false, message: "Not confirmed: {e}" }
  }

  var message = "Confirmed. The changes are kept."
  state.replace_copy(copies.before_name, original.text) catch e {
    message.add("\nThe copy `before` couldn't be written, so it may be out of date: {e}")
  }

  screen.log(state, message)
  Reply { is_done: true, message }
}

pub fn Session.end(edit self, reason: Str) { @rollback_reason = reason }

// Says something that makes the exit code 1, unless there's a rollback.
pub fn Session.complain(edit self, message: Str) {
  @has_errors = true
  say(message)
}

pub fn Session.report_dropped_typing(edit self) {
  @complain("Not forwarded: the input ended with a line unfinished or still waiting")
}

fn Session.refuse(edit self, message: Str) -> Outcome {
  @complain(message)
  Outcome { status: :refused(message) }
}

pub fn Session.status(self) -> Text {
  open = @open else return "No change is on trial."
  "The rollback starts in {open.seconds_left()}s."
}

pub fn Session.deadline(self) -> MonotonicTime {
  @open?.deadline else MonotonicTime.distant_future()
}

pub fn Session.prompt(self) -> Text {
  open = @open else return commands.prompt
  "[undo in {open.seconds_left()}s] {commands.prompt}"
}
