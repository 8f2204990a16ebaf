import json
import unix
import server/scenarios { read_file, run_command, wait, write_file }
import ./samples { mast, mast_named, renamed }
import ./scenes {
  hang_up, has_saved_trial, kill, start_relay, type_lines, unit_listing, was_logged, with_mast,
}

with scenarios

test "a confirmed change is kept" {
  with_mast(() => {
    result = run_command("relay --state state good", input: "set hostname mast-4\nconfirm\n")
    expect result.stdout.lines()[1..] == [
      "* The opposite of `set hostname mast-4` is:",
      "*   set hostname mast-3",
      "* On trial. Confirm within 120s, or it's rolled back.",
      "* Confirmed. The changes are kept.",
    ]
    expect result.exit_code == 0 and unit_listing() == renamed and not has_saved_trial()
  })
}

test "a rollback goes back to the last confirmation, a full period after the last change" {
  with_mast(() => {
    relay = start_relay()
    type_lines(relay, "set hostname mast-4\nconfirm", "Confirmed")
    type_lines(relay, "delete radio", "On trial")
    wait(50s)
    type_lines(relay, "move dns 1 2", "On trial")
    wait(50s)

    // Lines that change nothing don't extend the trial.
    type_lines(relay, "show\nhelp\ndelete vpn\nstatus", "The rollback starts in 10s.")
    expect relay.wait_for_exit(12s) == 3 and unit_listing() == renamed
  })
}

test "both the original and the previous configuration are saved" {
  with_mast(() => {
    type_lines(start_relay(), "set hostname mast-4\ndelete dns", "list dns")
    expect json.decode<state.Record>(read_file("state/trial.json") else "")
      == state.Record { original: mast, previous: renamed, change: "delete dns", stage: :whole }
  })
}

test "no trial is left open if the unit ends up as it was" {
  with_mast(() => {
    input = each("delete vpn\n", "set a 1\ndelete a\n", "rollback\n", "set hostname half-typ")
    exit_code = run_command("relay --state state good", input: input).exit_code
    expect exit_code == if input.ends_with("\n") { 0 } else { 1 }
    expect unit_listing() == mast and not has_saved_trial()
  })
}

test "a line that could be taken for something else isn't forwarded" {
  with_mast(() => {
    line = concat(["set a 1", [each(u8('\r'), 3, 0x7f, 0xff)], "delete radio\n"])
    result = run_command("relay --state state good", input: line)
    expect result.exit_code == 1
      and result.stdout.contains("Not forwarded")
      and unit_listing() == mast
  })
}

test "a change is on trial even if the unit never answers it" {
  with_mast(() => {
    relay = start_relay(each("hanging", "dying"))
    type_lines(relay, "delete hostname", "may or may not have taken effect")
    expect unit_listing() != mast
    expect relay.wait_for_exit(2m) == 3 and unit_listing() == mast
  })
}

test "a trial that a killed relay left can't be confirmed by the next" {
  with_mast(() => {
    relay = start_relay()
    type_lines(relay, "delete radio", "On trial")
    expect run_command("relay --state state good").stderr.contains("another relay")

    kill(relay)
    expect run_command("relay --state state good", input: "confirm\n").exit_code == 3
    expect unit_listing() == mast
  })
}

test "after a hangup, the trial runs its course and is rolled back" {
  with_mast(() => {
    relay = start_relay()
    type_lines(relay, "delete radio", "On trial")
    hang_up(relay)

    expect relay.wait_for_exit(58s) is none and unit_listing() != mast
    expect relay.wait_for_exit(5s) == 3 and unit_listing() == mast and was_logged("Rolled back.")
  })
}

test "a confirmation that was typed ahead doesn't outlive the terminal" {
  with_mast(() => {
    relay = start_relay("slow")
    relay.type_text("set hostname mast-4\nconfirm\n")
    wait(1s)
    hang_up(relay)
    expect relay.wait_for_exit(2m) == 3 and unit_listing() == mast
  })
}

test "a signal starts the rollback at once, and another doesn't stop it" {
  with_mast(() => {
    relay = start_relay("slow")
    type_lines(relay, "delete dns", "On trial")
    signal = each(unix.SignalKind.int, :term, :quit, :tstp)
    relay.signal(signal)
    wait(3s)
    relay.signal(signal)
    expect relay.wait_for_exit(5s) == 3 and unit_listing() == mast
  })
}

test "a confirmation is refused while the rollback is being typed" {
  with_mast(() => {
    relay = start_relay("slow")
    type_lines(relay, "delete radio\nrollback", "Rolling back")
    type_lines(relay, "confirm", "Refused: the rollback has started.")
    expect unit_listing() != mast
    expect relay.wait_for_exit(1m) == 3 and unit_listing() == mast
  })
}

test "a pasted script doesn't put the deadline off" {
  with_mast(() => {
    relay = start_relay("slow")
    type_lines(relay, "set hostname mast-4", "On trial")

    // These change nothing, and would keep the unit busy for 200 s.
    relay.type_text("delete vpn\n".repeat(100))
    expect relay.wait_for_exit(58s) is none and unit_listing() == renamed
    expect relay.wait_for_exit(7s) == 3 and unit_listing() == mast
  })
}

test "a line that's read after the deadline doesn't revive the trial" {
  with_mast(() => {
    relay = start_relay()
    type_lines(relay, "set hostname mast-4", "On trial")
    wait(1s)

    // The relay is held up in the middle of its wait, as on a machine that's overloaded.
    relay.signal(:stop)
    wait(each(30s, 2m))
    relay.type_text("delete dns\nconfirm\n")
    wait(1m)
    relay.signal(:cont)
    expect relay.wait_for_exit(5s) == 3 and unit_listing() == mast
  })
}

test "a trial's next change isn't typed into another unit" {
  with_mast(() => {
    relay = start_relay()
    type_lines(relay, "set hostname mast-4", "On trial")

    other_unit = mast.replace("RU-0042", "RU-0099")
    write_file("mast.cfg", other_unit)
    type_lines(relay, "delete radio", "Not forwarded: the console leads to another unit, RU-0099")
    expect unit_listing() == other_unit

    // The trial is still open when its own unit is plugged back in.
    write_file("mast.cfg", renamed)
    expect relay.wait_for_exit(65s) == 3 and unit_listing() == mast
  })
}

test "nothing that was typed ahead of a signal is confirmed" {
  with_mast(() => {
    relay = start_relay("slow")
    relay.type_text("set hostname mast-4\nconfirm\n")
    wait(1s)
    relay.signal(each(unix.SignalKind.int, :term, :quit, :tstp))
    expect relay.wait_for_exit(10s) == 3 and unit_listing() == mast
  })
}

test "the rest of a script is refused after its rollback" {
  with_mast(() => {
    script = each("", "confirm\n") + "set hostname mast-4\nrollback\ndelete dns\nconfirm\n"
    result = run_command("relay --state state good", input: script)
    expect result.stdout.count("Refused: the rollback has started.") == 2
    expect result.exit_code == 3 and unit_listing() == mast
  })
}

test "without a trial, a rollback does nothing and a confirmation is an error" {
  with_mast(() => {
    script = "rollback\nset hostname mast-4\nconfirm\n"
    expect run_command("relay --state state good", input: script).exit_code == 0
    expect unit_listing() == renamed
    expect run_command("relay --state state good", input: "confirm\n").exit_code == 1
  })
}

test "a line that arrives in pieces is forwarded whole" {
  with_mast(() => {
    relay = start_relay()
    relay.type_text("set hostname mast")
    wait(5s)
    expect unit_listing() == mast
    type_lines(relay, "-4", "On trial")
    expect unit_listing() == renamed
  })
}

test "a listing that fails doesn't end the trial" {
  with_mast(() => {
    relay = start_relay()
    type_lines(relay, "set hostname mast-4", "On trial")
    write_file("mast.cfg", "?")
    type_lines(relay, "show", "No listing")
    write_file("mast.cfg", renamed)
    expect relay.wait_for_exit(65s) == 3 and unit_listing() == mast
  })
}

test "the unit's answer can't control the technician's terminal" {
  with_mast(() => {
    output = run_command("relay --state state flashy", input: "delete vpn\n").stdout
    expect output.contains("[2Jcleared") and not output.has(0x1b)
  })
}

test "no signal that can be caught leaves a change in place" {
  with_mast(() => {
    relay = start_relay()
    type_lines(relay, "set hostname mast-4", "On trial")
    signal = each(unix.SignalKind.all.filter(kind => kind.can_be_received))
    relay.signal(signal)

    is_harmless = signal is :hup | :winch | :chld | :cont
    if is_harmless { expect relay.wait_for_exit(58s) is none }
    expect relay.wait_for_exit(5s) == 3 and unit_listing() == mast
  })
}

test "a long line that's piped in is forwarded whole" {
  with_mast(() => {
    value = "x".repeat(each(4095, 6000) - "set hostname ".size)
    result = run_command("relay --state state good", input: "set hostname {value}\nconfirm\n")
    expect result.exit_code == 0 and unit_listing() == mast_named(value)
  })
}

test "typing that's dropped is reported, however the input ends" {
  with_mast(() => {
    relay = start_relay("slow")
    signal = each(none, some(unix.SignalKind.hup), some(unix.SignalKind.term))
    last_line = if signal is none { "set a 1" } else { each("set a 1", "set a 1\n") }
    is_blank = each(false, true)
    relay.type_text("delete vpn\n{if is_blank { "\n " } else { last_line }}")
    wait(1s)
    if signal is some(kind) { relay.signal(kind) } else { relay.close_input() }

    expect relay.wait_for_exit(5s) == if is_blank { 0 } else { 1 }
    expect relay.stdout().contains("Not forwarded") == not is_blank and unit_listing() == mast
  })
}

test "only `confirm` itself confirms, and a line that's like it goes to the unit" {
  with_mast(() => {
    script = "delete dns\nconfirm now\nConfirm\n"
    result = run_command("relay --state state --trial 1s good", input: script)
    expect result.stdout.lines().count(line => line == "error: not a command, try help") == 2
    expect result.exit_code == 3 and unit_listing() == mast
  })
}
