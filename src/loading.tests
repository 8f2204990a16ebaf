import unix
import server/scenarios {
  CommandResult, read_file, run_command, set_disk_fault, start_command, wait, write_file,
}
import ./config { Config }
import ./listing
import ./samples { Step, after_steps, big, mast, renamed }
import ./scenes {
  hang_up, has_saved_trial, read_copy, run_script, start_at_terminal, start_relay, too_early,
  type_lines, unit_listing, unit_with_delay, was_logged, with_mast, write_copy,
}

with scenarios

test "a load types what the diff showed, and is rolled back like any change" {
  with_mast(() => {
    script = "save morning\ndelete radio/stage\nconfirm\ndiff morning\nstatus\nload morning\n"
    result = run_command("relay --state state --trial 2s good", input: script)
    expect result.stdout.contains("""
      * Confirmed. The changes are kept.
      *   section radio/stage
      *   set radio/stage/channel 6
      *   set radio/stage/ssid Main Stage
      * No change is on trial.
      * Loading morning.
      * Typing 3 commands.
      *   section radio/stage
      *   set radio/stage/channel 6
      *   set radio/stage/ssid Main Stage
      * Loaded morning. A fresh listing matches it.
      * On trial. Confirm within 2s, or it's rolled back.
      """)
    expect read_copy("morning") == mast and was_logged("Loaded morning.")
    expect result.exit_code == 3 and not unit_listing().contains("stage")
  })
}

test "a copy made by hand is loaded once, and loading the original ends the trial" {
  with_mast(() => {
    moved = mast.replace("hostname = mast-3\n", "").replace("dns [", "hostname = mast-4\ndns [")
    write_copy("hand", moved.replace("  ", ""))
    result = run_script("save morning\nload hand\nload hand\nload morning")
    expect result.stdout.lines()[1..] == [
      "* Saved morning.",
      "* Loading hand.",
      "* Typing 1 command.",
      "*   set hostname mast-4",
      "* Loaded hand. A fresh listing matches it.",
      "* On trial. Confirm within 60s, or it's rolled back.",
      "* The unit already matches hand.",
      "* Loading morning.",
      "* Typing 1 command.",
      "*   set hostname mast-3",
      "* Loaded morning. A fresh listing matches it.",
      "* The unit is back as it was, so the trial is over.",
    ]
    expect result.exit_code == 0 and not has_saved_trial()
    expect read_copy("before") is none and read_copy("undone") is none
  })
}

type Steps = List<Step> where it.size <= 8

test "any copy is loaded over any configuration, and the way back is kept" (
  setup: Steps,
  changes: Steps,
) {
  settings = after_steps(Config(), setup)
  original = listing.format("RU-1", settings)
  wanted = listing.format("RU-1", after_steps(settings, changes))
  with_mast(() => {
    write_file("mast.cfg", original)
    write_copy("wanted", wanted)
    _ = run_script("load wanted\nconfirm")
    expect unit_listing() == wanted
    _ = run_script("load before\nconfirm")
    expect unit_listing() == original
  })
}

test "refusals leave the unit and the copies as they were" {
  with_mast(() => {
    cut = big.trim_suffix("end\n")
    other = big.replace("RU-0042", "RU-0099")
    write_copy("cut", cut)
    write_copy("other", other)
    result = run_script(
      "load cut\nload other\ndiff other\nload nope\nload ../trial\nload\nsave before\nsave cut"
    )
    expect result.stdout.lines()[1..].map(line => line.cut(':').0.trim_prefix("* Not "))
      == ["loaded", "loaded", "compared", "loaded", "loaded", "loaded", "saved", "saved"]
    expect result.exit_code == 1 and unit_listing() == mast and read_copy("before") is none
    expect read_copy("cut") == cut and read_copy("other") == other
  })
}

test "a load that's refused, or has nothing to do, leaves the deadline alone" {
  with_mast(() => {
    write_copy("renamed", renamed)
    relay = start_relay()
    type_lines(relay, "set hostname mast-4", "On trial")
    wait(50s)
    type_lines(relay, "load nope\nload renamed\nstatus", "The rollback starts in 10s.")
  })
}

test "a load types nothing unless the unit is the trial's, and its listing has been saved" {
  with_mast(() => {
    other_unit = mast.replace("RU-0042", "RU-0099")
    write_copy("big", big)
    write_copy("other", big.replace("RU-0042", "RU-0099"))
    relay = start_relay("picky")
    type_lines(relay, "delete dns", "On trial")

    set_disk_fault(:full)
    type_lines(relay, "load big", "Not loaded: ")
    set_disk_fault(:ok)
    write_file("mast.cfg", other_unit)
    type_lines(relay, "load other", "Not loaded: the console leads to another unit")
    expect read_file("transcript") == "delete dns\n"
  })
}

const night = renamed.replace("dns [\n  1 10.40.0.1\n  2 10.40.0.2\n]\n", "").replace("= 6", "= 11")

test "a load that the unit refuses or ignores rolls the whole trial back" {
  with_mast(() => {
    write_copy("night", night)
    console = each("picky", "deaf")
    result = run_script("set radio/uplink/channel 44\nload night\nconfirm", console)

    is_picky = console == "picky"
    expect was_logged(if is_picky { "that name is taken" } else { "differs from the copy" })
    expect read_file("transcript")?.contains("set radio/stage/channel 11") == not is_picky
    expect result.stdout.contains("* Rolling back: the load of night didn't finish.\n")
    expect not result.stdout.contains("Loaded") and not result.stdout.contains("Confirmed")
    expect result.exit_code == 3 and unit_listing() == mast and read_copy("before") is none
    expect read_copy("undone") == mast.replace("= 36", "= 44")
  })
}

test "a load whose console fails types no more, and is rolled back" {
  with_mast(() => {
    write_copy("night", night.replace("firewall \{", "dns [\n1 10.40.0.1\n]\nfirewall \{"))
    result = run_script("load night\nconfirm", each("dying", "noisy"))
    expect result.stdout.contains("* The load stopped: ")
    expect result.stdout.contains("* Typing 1 command.\n*   insert dns 2 10.40.0.2\n")
    expect result.exit_code == 3 and unit_listing() == mast
  })
}

// Loading `big` into this takes longer than a trial of 3 s.
const slow_unit = unit_with_delay(100ms)

test "a load outlasts the earlier deadline, and can be confirmed only after its report" {
  with_mast(() => {
    write_copy("big", big)
    relay = start_at_terminal(slow_unit, trial: 3s)
    type_lines(relay, "set hostname x", "On trial")
    started = Clock.monotonic()
    relay.type_text("load big\n")
    wait(1s)
    expect run_command("confirm --state state") == CommandResult { exit_code: 1, stdout: too_early }
    expect relay.stdout().contains("Loaded big.") and 3s < Clock.monotonic() - started < 6s

    wait(2.5s)
    type_lines(relay, "confirm", "Confirmed")
    expect unit_listing() == big and read_copy("before") == mast
  })
}

test "a confirmation that's pasted along with a load is refused" {
  with_mast(() => {
    write_copy("big", big)
    relay = start_at_terminal(slow_unit, trial: 3s)
    type_lines(relay, "load big\nconfirm", too_early)
    expect relay.wait_for_exit(10s) == 3 and unit_listing() == mast
  })
}

test "a signal to stop ends a load at once, and no waiting confirmation gets through" {
  with_mast(() => {
    write_copy("big", big)
    relay = start_at_terminal(slow_unit, trial: 3s)
    relay.type_text("load big\nconfirm\n")
    wait(1s)
    caller = start_command("confirm --state state")
    if each(false, true) { relay.signal(:hup) }
    relay.signal(each(unix.SignalKind.int, :term, :tstp))

    expect relay.wait_for_exit(3s) == 3 and unit_listing() == mast and caller.wait_for_exit(1s) == 1
    expect was_logged("the load of big didn't finish") and not was_logged("delete k10")
    expect not relay.stdout().contains("has to finish first") and read_copy("undone") is none
  })
}

test "a signal during the last listing leaves a load unfinished" {
  with_mast(() => {
    write_copy("renamed", renamed)
    relay = start_at_terminal(unit_with_delay(1s))
    type_lines(relay, "load renamed", "set hostname mast-4")
    wait(2s)
    relay.signal(:int)
    expect relay.wait_for_exit(10s) == 3 and unit_listing() == mast and not was_logged("Loaded")
  })
}

test "a load carries on past a hangup, which drops what was typed ahead" {
  with_mast(() => {
    write_copy("big", big)
    relay = start_relay(slow_unit)
    relay.type_text("load big\nconfirm\n")
    wait(1s)
    hang_up(relay)

    expect relay.wait_for_exit(1m) is none and unit_listing() == big
    expect was_logged("Loaded big.") and was_logged("The input has ended.")
    expect relay.wait_for_exit(10s) == 3 and unit_listing() == mast and read_copy("undone") == big
  })
}

test "whatever fails, a load is kept whole or not at all" {
  with_mast(() => {
    write_copy("night", night)
    result = simulate(() => run_script("load night\nconfirm"))
    expect run_command("recover --state state good").exit_code is 0 | 3

    expect unit_listing() == night or unit_listing() == mast
    if result.stdout.contains("Confirmed") { expect unit_listing() == night }
  })
}
