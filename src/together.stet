// Carries out a line of several commands, as in `together set a 1; set b 2`.
import ./inputs { Inputs, Sources }
import ./link { Link }
import ./screen { say }
import ./session { Session, ends_unfinished_load }
import ./state { State }
import ./trial { is_carried_over }

// What's left of the latest such line. Other lines, callers and a hangup wait until it's finished.
pub type Together { pub readonly commands_left: Deque<Text>, pub readonly is_early: Bool }

const skip_notice = "Skipped the rest of the line."

pub fn Together.new(take commands: List<Text> = [], is_early: Bool = false) -> Together {
  Together { commands_left: Deque.of(commands), is_early }
}

pub fn Together.is_finished(self) -> Bool { @commands_left.is_empty() }

// Carries out the next command, or ends the session if the deadline or a signal to stop has come.
pub fn Together.step(
  edit self,
  edit session: Session,
  edit link: Link,
  state: State,
  edit inputs: Inputs,
  sources: Sources,
) {
  proved require not @is_finished()

  // The commands are carried out in order, once each, and only a reason to stop gets in their way.
  claim before Session.carry_out(command: next, is_early: was_early) {
    next == (old self).commands_left[0]
      and was_early == (old self).is_early
      and last Inputs.look_for_stop returned none
  }

  claim Session.carry_out.calls.size == if Inputs.look_for_stop returned none { 1 } else { 0 }
  claim before Inputs.look_for_stop(_, _, deadline) {
    if (old session).open is some(open) { deadline == open.deadline }
  }

  // The others are kept if that one is done, and skipped if it isn't.
  claim if last Session.carry_out returned outcome {
    if outcome.status is :done {
      @commands_left.stand_in() == (old self).commands_left.stand_in()[1..]
    } else {
      @is_finished()
    }
  }

  // The proof of the relay's loop builds on this.
  claim is_carried_over((old session).open, session.open) and ends_unfinished_load(session)

  // One that's refused is logged with its reason.
  claim after Session.carry_out(command: refused) returned outcome {
    if outcome.status is :refused(why) { screen.log_refusal(command: refused, reason: why) called }
  }

  if inputs.look_for_stop(sources, session.deadline()) is some(stop) {
    // A signal drops these commands with all other typing. The deadline leaves them to be refused.
    if not inputs.is_stdin_open() {
      @commands_left = Deque()
      session.report_dropped_typing()
    }

    return session.end(stop.reason)
  }

  command = @commands_left.pop_front() else panic("the line isn't finished")
  outcome = session.carry_out(edit link, state, edit inputs, sources, command, @is_early)
  if outcome.unshown_report is some(report) {
    session.show_report(state, edit inputs, sources, report)
    if inputs.is_terminal() { @is_early = true }  // The whole line arrived before that report.
  }

  if outcome.status is :refused(reason) { screen.log_refusal(state, command, reason) }
  if outcome.status is not :done and not @is_finished() {
    @commands_left = Deque()
    session.complain(skip_notice)
    screen.log(state, skip_notice)
  }
}

// Answers the commands that a rollback has cut off.
pub fn Together.refuse_rest(self, refusal: Str) {
  proved require not @is_finished()

  say(refusal)
  if @commands_left.size > 1 { say(skip_notice) }
}
