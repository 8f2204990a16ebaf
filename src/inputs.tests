// What becomes of typing and calls that arrive while the relay is busy.
import net
import server/scenarios {
  CommandResult, HostProcess, run_command, set_disk_fault, start_command, wait,
}
import ./samples { mast, mast_named }
import ./scenes {
  confirmed, hang_up, start_at_terminal, start_relay, too_early, type_lines, unit_listing,
  unit_with_delay, with_mast,
}

with scenarios

const no_trial = "Not confirmed: no change is on trial\n"
const rollback_waiting = "Not confirmed: a rollback is waiting\n"

test "a confirmation that's pasted along with its change is refused" {
  with_mast(() => {
    relay = start_at_terminal()
    type_lines(relay, "delete radio/uplink\nconfirm", too_early)
    hang_up(relay)
    expect relay.wait_for_exit(58s) is none
    expect relay.wait_for_exit(5s) == 3 and unit_listing() == mast
  })
}

test "a script can confirm its own change" {
  with_mast(() => {
    result = run_command("relay --state state good", input: "delete radio/uplink\nconfirm\n")
    expect result.exit_code == 0 and not unit_listing().contains("uplink")
  })
}

test "a new confirmation keeps the change after an early one" {
  with_mast(() => {
    relay = start_at_terminal()
    type_lines(relay, "delete dns\nshow\nconfirm", too_early)
    type_lines(relay, "confirm", confirmed)
    relay.close_input()
    expect relay.wait_for_exit(1s) == 1 and not unit_listing().contains("dns")
  })
}

test "another terminal can't confirm a change that hasn't been reported" {
  with_mast(() => {
    relay = start_at_terminal(unit_with_delay(300ms))
    type_lines(relay, "set hostname x", "On trial")
    relay.type_text("delete radio/uplink\n")
    wait(100ms)
    expect run_command("confirm --state state") == CommandResult { exit_code: 1, stdout: too_early }
    expect relay.wait_for_exit(70s) == 3 and unit_listing() == mast
  })
}

test "another terminal can confirm while the unit is only listing" {
  with_mast(() => {
    relay = start_at_terminal(unit_with_delay(500ms))
    type_lines(relay, "delete dns", "On trial")
    relay.type_text("show\n")
    wait(100ms)
    expect run_command("confirm --state state") == CommandResult { stdout: confirmed }
  })
}

// A mistake keeps the unit as busy as a change does, and changes nothing.
type Typing = change | mistake | confirm | rollback
type Step = enter(Typing) | call | let_unit_answer
type Steps = List<Step> where it.size <= 16

// A plain model, in which each confirmation remembers how many reports its sender had seen.
data Model {
  is_script: Bool,
  reports: Int = 0,
  reports_kept: Int = 0,
  is_rolling_back: Bool = false,
  at_unit: Typing? = none,
  typed: Deque<(Typing, Int)> = Deque(),
  calls: Deque<Int> = Deque(),
  typed_answers: List<Text> = [],
  call_answers: List<Text> = [],
}

fn Model.step(edit self, step: Step) {
  match step {
    :enter(typing) => @typed.push_back((typing, @reports))
    :call => @calls.push_back(@reports)
    :let_unit_answer => if @at_unit.take() is some(:change) { @reports += 1 }
  }

  while @at_unit is none and @calls.pop_front() is some(seen) {
    is_behind_rollback = not @is_script and @typed.any(((typing, _)) => typing is :rollback)
    answer = @confirm(seen, is_behind_rollback)
    @call_answers.push(answer)
  }

  while @at_unit is none and @typed.pop_front() is some((typing, seen)) {
    match typing {
      :change | :mistake => @at_unit = typing
      :rollback => if @reports_kept < @reports {
        @is_rolling_back = true
        return
      }
      :confirm => {
        answer = @confirm(if @is_script { @reports } else { seen })
        @typed_answers.push(answer)
      }
    }
  }
}

fn Model.confirm(edit self, reports_seen: Int, is_behind_rollback: Bool = false) -> Text {
  if @reports_kept == @reports { return no_trial }
  if is_behind_rollback { return rollback_waiting }
  if reports_seen < @reports { return too_early }
  @reports_kept = @reports
  confirmed
}

fn answers_shown(relay: HostProcess) -> List<Text> {
  relay.stdout().lines().filter_map(line => {
    answer = "{try line.cut_text("* ").1}\n"
    if answer.lower_ascii().contains("confirmed") { some(answer) } else { none }
  })
}

test "a confirmation keeps just what was reported before it" (steps: Steps, is_script: Bool) {
  with_mast(() => {
    relay = if is_script { start_relay("slow") } else { start_at_terminal("slow") }
    type_lines(relay, "status", "No change")

    var model = Model { is_script }, callers = List<HostProcess>()
    for step in [Step.enter(:change)] + steps + List.filled(17, Step.let_unit_answer) {
      model.step(step)
      match step {
        :enter(:change) => relay.type_text("append dns 10.9.9.9\n")
        :enter(:mistake) => relay.type_text("delete vpn\n")
        :enter(:confirm) => relay.type_text("confirm\n")
        :enter(:rollback) => relay.type_text("rollback\n")
        :call => callers.push(start_command("confirm --state state"))
        :let_unit_answer => wait(2s)
      }

      wait(30ms)
      if model.is_rolling_back { break }
    }

    expect answers_shown(relay) == model.typed_answers
    expect callers.map(caller => caller.stdout()) == model.call_answers

    hang_up(relay)
    expect relay.wait_for_exit(2m) is not none
    expect unit_listing().count("10.9.9.9") == model.reports_kept
  })
}

test "a line whose effect is unknown has to be reported too" {
  with_mast(() => {
    relay = start_at_terminal(each("hanging", "dying", "noisy"))
    type_lines(relay, "delete dns\nconfirm", too_early)
    expect relay.stdout().contains("may or may not have taken effect")
    type_lines(relay, "confirm", confirmed)
  })
}

test "a confirmation counts from the first words of the report, however slow the log is" {
  with_mast(() => {
    relay = start_at_terminal(each("good", "dying"))
    set_disk_fault(:slow(300ms))
    type_lines(relay, "delete dns", "`delete dns`")
    type_lines(relay, "confirm", confirmed)
  })
}

test "a paste that outlasts the wait for its end can't confirm itself" {
  with_mast(() => {
    relay = start_at_terminal()

    // The simulated terminal takes a second over each megabyte.
    blank_lines = "{" ".repeat(100_000)}\n".repeat(30)
    type_lines(relay, "delete dns\n{each("", "delete radio\n")}{blank_lines}confirm", too_early)
    type_lines(relay, "confirm", confirmed)
  })
}

test "lines that are pasted ahead of Ctrl-D are all forwarded" {
  with_mast(() => {
    relay = start_at_terminal("slow")
    relay.type_text("set a 1\nset b 2\nset c 3\n")
    relay.close_input()
    wait(10s)
    expect unit_listing().contains("a = 1\nb = 2\nc = 3\n")
    expect relay.stdout().contains("The input has ended.")
  })
}

test "another terminal's confirmation doesn't overtake a typed rollback" {
  with_mast(() => {
    relay = start_at_terminal(unit_with_delay(500ms))
    type_lines(relay, "delete dns", "On trial")
    relay.type_text("show\n{each("rollback", " rollback ")}\n")
    wait(100ms)
    expect run_command("confirm --state state")
      == CommandResult { exit_code: 1, stdout: rollback_waiting }
    expect relay.wait_for_exit(10s) == 3 and unit_listing() == mast
  })
}

test "a rollback that's typed while a caller is still sending comes first" {
  with_mast(() => {
    relay = start_at_terminal()
    type_lines(relay, "delete dns", "On trial")
    caller = net.connect_at("state/socket")
    wait(100ms)
    relay.type_text("rollback\n")
    wait(100ms)
    caller.add("confirm\n")
    expect relay.wait_for_exit(5s) == 3 and unit_listing() == mast
  })
}

const too_long = "* Not forwarded: the line is too long\n"

test "a line of over 1,048,576 bytes is refused once" {
  with_mast(() => {
    letters = "x".repeat(each(1_048_570, 1_048_571))
    result =
      run_command("relay --state state good", input: "set a {letters}\nset hostname b\nconfirm\n")
    if letters.size == 1_048_571 {
      expect result.exit_code == 1 and result.stdout.count(too_long) == 1
      expect unit_listing() == mast_named("b")
    } else {
      expect result.exit_code == 0
      expect unit_listing() == mast_named("b").replace("dns [", "a = {letters}\ndns [")
    }
  })
}

// A long line takes time to read, so fewer seconds are left after it.
fn without_countdown(output: Str) -> List<Text> {
  output.lines().map(line => copy line.cut_text("The rollback starts in").0)
}

test "a line that's too long does nothing but get its refusal, whatever is in it" {
  with_mast(() => {
    command = each("confirm", "rollback", "delete dns", "")
    padding = " ".repeat(each(1_048_577 - command.size, 1_048_577, 2 * 1_048_577))
    line = if each(false, true) { command + padding } else { padding + command }
    rest = each("", "\nset hostname b\n")

    result = run_command("relay --state state good", input: "set a 1\n{line}{rest}")
    plain = run_command("relay --state state good", input: "set a 1\n{rest}")
    expect result.stdout.count(too_long) == 1
    expect result.exit_code == plain.exit_code and result.stderr == plain.stderr
    expect without_countdown(result.stdout.replace(too_long, "")) == without_countdown(plain.stdout)
  })
}
