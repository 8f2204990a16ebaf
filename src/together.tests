import unix
import server/scenarios {
  CommandResult, becomes_true, read_file, run_command, set_disk_fault, start_command, wait,
}
import ./samples { mast, mast_named, renamed }
import ./scenes {
  confirmed, hang_up, read_copy, run_script, set_lifetime, skipped, start_at_terminal,
  start_connected, start_relay, too_early, type_lines, unit_listing, unit_with_delay, was_logged,
  with_mast, write_copy,
}

with scenarios

const named_a = mast_named("a")
const tuned = named_a.replace("= 36", "= 44")

test "each command gets its usual report, in order" {
  with_mast(() => {
    result = run_script("together set hostname a; set radio/uplink/channel 44; save tuned; confirm")
    expect result.stdout.lines()[1..] == [
      "* The opposite of `set hostname a` is:",
      "*   set hostname mast-3",
      "* On trial. Confirm within 60s, or it's rolled back.",
      "* The opposite of `set radio/uplink/channel 44` is:",
      "*   set radio/uplink/channel 36",
      "* On trial. Confirm within 60s, or it's rolled back.",
      "* Saved tuned.",
      "* Confirmed. The changes are kept.",
    ]
    expect result.exit_code == 0 and unit_listing() == tuned
    expect read_copy("tuned") == tuned and read_copy("before") == mast
  })
}

test "empty commands are ignored, and a semicolon on any other line is text" {
  with_mast(() => {
    result = run_script(
      "set radio/stage/ssid Rock; Roll\ntogether ; set hostname a ;; delete dns;\nconfirm"
    )
    without_dns = named_a.replace("dns [\n  1 10.40.0.1\n  2 10.40.0.2\n]\n", "")
    expect result.exit_code == 0
    expect unit_listing() == without_dns.replace("Main Stage", "Rock; Roll")
  })
}

test "a malformed line is refused whole, and once" {
  with_mast(() => {
    result = run_script("""
      together
      together ; ;
      together set hostname a; together delete dns
      together set hostname a;together
      together set hostname a; set b x\ty
      together set hostname a{"; status".repeat(131_072)}
      """)
    expect result.stdout.lines()[1..] == [
      "* Not forwarded: `together` has no command",
      "* Not forwarded: `together` has no command",
      "* Not forwarded: `together` can't have another `together` as a command",
      "* Not forwarded: `together` can't have another `together` as a command",
      "* Not forwarded: the line has a control character",
      "* Not forwarded: the line is too long",
    ]
    expect result.exit_code == 1 and unit_listing() == mast
  })
}

test "a refusal skips the rest of the line, and leaves the trial open" {
  with_mast(() => {
    (command, refusal) = each(
      ("delete nope", "error: no such item"),
      ("load nope", "* Not loaded: there's no copy with that name"),
      ("diff nope", "* Not compared: there's no copy with that name"),
      ("save before", "* Not saved: the relay keeps that copy itself"),
    )
    result = run_script("together set hostname a; {command}; delete dns; delete radio\nconfirm")
    expect result.stdout.ends_with("\n{refusal}\n{skipped}* {confirmed}")
    expect result.exit_code == 1 and unit_listing() == named_a and was_logged("Skipped the rest")
  })
}

test "nothing is skipped after the last command, or one that only had nothing to do" {
  with_mast(() => {
    write_copy("same", mast)
    line = each(
      "together set hostname a; delete nope",
      "together load same; rollback; set hostname mast-3; echo error: none; set hostname a",
    )
    result = run_script("{line}\nconfirm")
    expect result.exit_code == 0 and unit_listing() == named_a
    expect not result.stdout.contains(skipped)
  })
}

test "a command whose effect is unknown skips the rest" {
  with_mast(() => {
    console = each("hanging", "dying", "noisy")
    result = run_script("together delete hostname; delete dns\nconfirm", console)
    expect result.stdout.contains("may or may not have taken effect")
    expect result.stdout.ends_with("or it's rolled back.\n{skipped}* {confirmed}")
    expect result.exit_code == 1 and unit_listing() == mast.replace("hostname = mast-3\n", "")
  })
}

test "a change that can't be saved first skips the rest" {
  with_mast(() => {
    relay = start_at_terminal()
    set_disk_fault(:full)
    type_lines(relay, "together set hostname a; status", skipped)
    expect unit_listing() == mast
  })
}

test "nothing follows a load that didn't finish" {
  with_mast(() => {
    write_copy("taken", renamed)
    result = run_script("together load taken; delete dns; confirm", each("picky", "deaf"))
    expect result.exit_code == 3 and result.stdout.count(skipped) == 1
    expect read_file("transcript") == "set hostname mast-4\n"
  })
}

test "the rest of a line is refused after its rollback" {
  with_mast(() => {
    result = run_script("together set hostname a; rollback; delete dns; confirm", "picky")
    expect result.stdout.contains("* Refused: the rollback has started.\n{skipped}")
    expect result.exit_code == 3
    expect read_file("transcript") == "set hostname a\nset hostname mast-3\n"
  })
}

test "the commands that a rollback cuts off are refused, unless a signal has dropped them" {
  with_mast(() => {
    relay = start_relay("slow")
    type_lines(relay, "set hostname a", "On trial")

    // The log hangs, which leaves time for a signal just as the rollback starts.
    left = each(1, 2)
    set_disk_fault(:stalled("state"))
    type_lines(relay, "together rollback{"; status".repeat(left)}", "Rolling back")
    is_signaled = each(false, true)
    if is_signaled { relay.signal(:int) }
    set_disk_fault(:ok)

    expect relay.wait_for_exit(1m) == 3 and unit_listing() == mast
    output = relay.stdout()
    expect output.count("Refused: the rollback has started.") == if is_signaled { 0 } else { 1 }
    expect output.contains(skipped) == (left == 2 and not is_signaled)
    expect output.contains("The rollback has to finish first.") == is_signaled
  })
}

test "each change starts the period again, and other commands don't put the deadline off" {
  with_mast(() => {
    // Each of these keeps the unit busy for 2 s.
    relay = start_relay("slow")
    relay.type_text("together {"append dns x;".repeat(40)}{"set hostname a;".repeat(40)}set b 1\n")
    wait(141s)
    expect unit_listing().count(" x\n") == 40 and not was_logged("Rolling back")
    wait(5s)
    expect was_logged("the trial ran out")
    expect relay.wait_for_exit(2m) == 3 and unit_listing() == mast and not was_logged("set b 1")
  })
}

test "a line that's typed at a terminal can't confirm a change that it hasn't seen reported" {
  with_mast(() => {
    write_copy("renamed", named_a)
    relay = start_at_terminal()
    lines = each(
      "together set hostname a; confirm; delete dns",
      "together load renamed; status; confirm; delete dns",
      "set hostname a\ntogether status; confirm; delete dns",
    )
    type_lines(relay, lines, too_early + skipped)
    expect unit_listing() == named_a

    // One that's typed after the report does confirm it.
    type_lines(relay, "together show; confirm; delete dns", confirmed)
    expect relay.wait_for_exit(65s) == 3 and unit_listing() == named_a
  })
}

test "other lines and calls wait for the last command" {
  with_mast(() => {
    relay = start_at_terminal("slow")
    relay.type_text("together set hostname b; set radio/uplink/channel 44; set hostname c\n")
    wait(each(1s, 3s, 5s))
    relay.type_text("set hostname a\n")
    caller = start_command("confirm --state state")
    expect run_command("status --state state")
      == CommandResult { stdout: "The rollback starts in 60s.\n" }
    expect unit_listing() == tuned.replace("hostname = a", "hostname = c")
    expect caller.wait_for_exit(1s) == 1 and caller.stdout() == too_early

    wait(3s)
    expect unit_listing() == tuned
    expect not relay.stdout().cut_text("`set hostname c`").0.contains("[undo in")
  })
}

test "help shows how to send several commands" {
  with_mast(() => {
    expect run_script("help").stdout.contains("\ntogether COMMAND; ...  ")
  })
}

const pair = "together set radio/uplink/channel 149; set radio/uplink/security/key dry-socks\n"
const paired = mast.replace("= 36", "= 149").replace("muddy-boots", "dry-socks")
const slow_unit = unit_with_delay(200ms)

test "a line carries on past a hangup or the end of the input" {
  with_mast(() => {
    relay = start_connected(slow_unit, trial: 5s, has_terminal: each(true, false))
    relay.type_text(pair)
    wait(500ms)
    if each(true, false) { hang_up(relay) } else { relay.close_input() }
    wait(3s)
    expect unit_listing() == paired
      and was_logged("The input has ended. The rollback starts in 5s.")

    if each(true, false) {
      expect run_command("confirm --state state") == CommandResult { stdout: confirmed }
      expect relay.wait_for_exit(1s) == 0 and unit_listing() == paired
    } else {
      expect relay.wait_for_exit(10s) == 3 and unit_listing() == mast
      expect read_copy("undone") == paired
    }
  })
}

test "a hangup doesn't end a line that has no trial open yet" {
  with_mast(() => {
    relay = start_at_terminal(slow_unit, trial: 5s)
    relay.type_text("together show; save morning; set hostname a\n")
    wait(100ms)
    hang_up(relay)
    expect relay.wait_for_exit(20s) == 3
    expect read_copy("morning") == mast and read_copy("undone") == named_a
  })
}

test "only a script's line confirms itself after a hangup" {
  with_mast(() => {
    is_script = each(true, false)
    relay = start_connected(slow_unit, trial: 5s, has_terminal: not is_script)
    relay.type_text("together set hostname a; confirm\n")
    wait(500ms)
    hang_up(relay)
    expect relay.wait_for_exit(20s) == if is_script { 0 } else { 3 }
    expect unit_listing() == if is_script { named_a } else { mast }
  })
}

test "a signal to stop drops the rest of a line, even after a hangup" {
  with_mast(() => {
    relay = start_at_terminal(slow_unit, trial: 5s)
    relay.type_text(pair)
    wait(500ms)
    if each(false, true) { hang_up(relay) }
    relay.signal(each(unix.SignalKind.int, :term, :tstp))
    expect relay.wait_for_exit(3s) == 3 and unit_listing() == mast
    expect not was_logged("dry-socks") and read_copy("undone") == mast.replace("= 36", "= 149")
  })
}

test "a rest that's dropped counts as a line that isn't forwarded" {
  with_mast(() => {
    relay = start_at_terminal(slow_unit, trial: 5s)
    relay.type_text("together show; show; set hostname a\n")
    wait(100ms)
    if each(false, true) { relay.signal(:hup) }
    wait(500ms)
    relay.signal(:int)
    expect relay.wait_for_exit(1s) == 1 and unit_listing() == mast
    expect relay.stdout().count("Not forwarded") == 1
  })
}

test "a load and its correction outlast a hangup, and the next line doesn't" {
  with_mast(() => {
    write_copy("undone", named_a.replace("= 36", "= 149"))
    relay = start_at_terminal(slow_unit, trial: 5s)
    next_line = each("delete dns", "together delete dns")
    type_lines(relay, "together load undone; set radio/uplink/channel 44\n{next_line}", "Loading")
    hang_up(relay)

    expect becomes_true(10s, () => was_logged("The opposite of `set radio/uplink/channel 44`"))
    expect run_command("confirm --state state") == CommandResult { stdout: confirmed }
    expect relay.wait_for_exit(1s) == 1 and unit_listing() == tuned
  })
}

test "another terminal's confirmation doesn't overtake a rollback in a waiting line" {
  with_mast(() => {
    relay = start_at_terminal(slow_unit, trial: 5s)
    type_lines(relay, "set hostname a", "On trial")
    (lines, answer) = each(
      ("show\ntogether status; rollback ;", "Not confirmed: a rollback is waiting\n"),
      ("together show; rollback", "Refused: the rollback has started.\n"),
      ("show\ntogether status; echo rollback", confirmed),
      ("show\ntogether rollback; together status", confirmed),
    )
    relay.type_text("{lines}\n")
    wait(100ms)
    expect run_command("confirm --state state").stdout == answer
    wait(10s)
    expect unit_listing() == if answer == confirmed { named_a } else { mast }
  })
}

type Step = change | listing | empty | refused_by_unit | refused_by_relay
type Steps = List<Step> where it.size <= 8
type Tenths = Int where 1 <= it <= 40

// The list of name servers keeps a record of the changes that reached the unit, in order.
fn with_servers(servers: [Int]) -> Text {
  var entries = ""
  for index, server in servers { entries.add("  {index + 3} {server}\n") }
  mast.replace("10.40.0.2\n", "10.40.0.2\n{entries}")
}

test "whenever the hangup comes, the unit gets each change up to the first refusal" (
  steps: Steps,
  hangup_at: Tenths,
  has_terminal: Bool,
) {
  var line = "together append dns 0", servers: List<Int> = [0], was_refused = false, skips = false
  for index, step in steps {
    command: Text = match step {
      :change => "append dns {index + 1}"
      :listing => "show"
      :empty => ""
      :refused_by_unit => "delete nope"
      :refused_by_relay => "load nope"
    }

    line.add("; {command}")
    if was_refused and step is not :empty { skips = true }
    if step is :change and not was_refused { servers.push(index + 1) }
    if step is :refused_by_unit | :refused_by_relay { was_refused = true }
  }

  with_mast(() => {
    relay = start_connected(slow_unit, trial: 5s, has_terminal: has_terminal)
    relay.type_text("{line}\n")
    wait(100ms * hangup_at)
    hang_up(relay)
    expect relay.wait_for_exit(1m) == 3 and unit_listing() == mast
    expect read_copy("undone") == with_servers(servers) and was_logged("Skipped") == skips
  })
}

test "a console that closes at any point gets no command twice, or after a lost one" {
  with_mast(() => {
    set_lifetime(each(3..16))
    _ = run_script("together append dns 1; append dns 2; append dns 3\nconfirm", "custom")
    transcript = read_file("transcript") else panic("the console was opened")
    typed = transcript.lines().filter_map(line => line.strip_prefix("append dns ")).join("")
    expect "123".starts_with(typed)
    expect was_logged("Skipped") == (typed != "123")
  })
}

test "whatever fails, the unit has only the start of a line, and all of it if that was confirmed" {
  with_mast(() => {
    result = simulate(() => run_script("together append dns 1; append dns 2; confirm"))
    whole = with_servers([1, 2])
    expect [mast, with_servers([1]), whole].has(unit_listing())
    expect read_copy("undone") != with_servers([2])

    expect run_command("recover --state state good").exit_code is 0 | 3
    expect unit_listing() == whole or unit_listing() == mast
    if result.stdout.contains("Confirmed") { expect unit_listing() == whole }
  })
}
