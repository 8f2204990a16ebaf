import json
import server/scenarios { main_host, power_loss, run_command, set_disk_fault, wait, write_file }
import ./samples { Step, after_steps, big, mast, mast_named, renamed }
import ./scenes {
  expect_recovered, has_saved_trial, kill, read_copy, run_script, start_relay, type_lines,
  unit_listing, unit_with_delay, was_logged, with_mast, write_copy,
}
import ./undo

with scenarios

test "work that was rolled back can be loaded, mended and confirmed, and then taken back" {
  with_mast(() => {
    cut_off = mast_named("a").replace("= 36", "= 149")
    mended = cut_off.replace("= 149", "= 44")
    expect run_script("set hostname a\nset radio/uplink/channel 149\nrollback").exit_code == 3
    expect run_script("load undone\nset radio/uplink/channel 44\nconfirm").exit_code == 0
    expect unit_listing() == mended

    result = run_script("load before\nconfirm\ncopies")
    expect unit_listing() == mast and read_copy("before") == mended
    expect read_copy("undone") == cut_off
    [answer, first, second] = result.stdout.lines().last_items(3) else panic("it says more")
    expect answer.starts_with("* Confirmed")
    expect first.starts_with("* before  ") and second.starts_with("* undone  ")
  })
}

test "`undone` has what anyone else changed too, whichever run rolls it back" {
  with_mast(() => {
    relay = start_relay()
    type_lines(relay, "set hostname mast-4", "On trial")
    _ = run_command("unit mast.cfg", input: "set radio/uplink/channel 44\n")
    if each(false, true) {
      kill(relay)
      expect_recovered()
    } else {
      expect relay.wait_for_exit(2m) == 3
    }

    expect read_copy("undone") == renamed.replace("= 36", "= 44")
  })
}

test "a load that was killed is left out of `undone`" {
  with_mast(() => {
    write_copy("big", big)
    write_copy("undone", "the old one")
    relay = start_relay(unit_with_delay(100ms))
    has_other_work = each(false, true)
    if has_other_work { type_lines(relay, "set hostname mast-4", "On trial") }
    type_lines(relay, "load big", "Loading")
    wait(1s)
    if each(false, true) { kill(relay) } else { power_loss() }

    expect unit_listing().contains("k01") and not unit_listing().contains("k40")
    expect_recovered()
    expect read_copy("undone") == if has_other_work { renamed } else { "the old one" }
  })
}

test "`undone` has a whole load, even if the relay is killed after it or during its rollback" {
  with_mast(() => {
    write_copy("big", big)
    relay = start_relay(unit_with_delay(100ms))
    type_lines(relay, "load big", "On trial")
    if each(false, true) {
      type_lines(relay, "rollback", "Rolling back")
      wait(1s)
      expect unit_listing() != big and unit_listing() != mast
    }

    kill(relay)
    expect_recovered()
    expect read_copy("undone") == big
  })
}

test "`undone` is whole after a rollback that was retried, or failed and was run again" {
  with_mast(() => {
    relay = start_relay(each("dying", "stubborn", "forgetful"))
    type_lines(relay, "delete dns", "On trial")
    type_lines(relay, "set hostname mast-4", "On trial")
    work = unit_listing()
    relay.type_text("rollback\n")
    if relay.wait_for_exit(1m) != 3 { expect_recovered() }
    expect read_copy("undone") == work
  })
}

test "a rollback that never reached the unit leaves `undone` to the one that does" {
  with_mast(() => {
    relay = start_relay()
    type_lines(relay, "set hostname mast-4", "On trial")
    write_file("mast.cfg", "unit RU-0099\nend\n")
    expect relay.wait_for_exit(2m) == 4 and read_copy("undone") is none

    write_file("mast.cfg", renamed)
    expect_recovered()
    expect read_copy("undone") == renamed
  })
}

test "a rollback goes on if `undone` can't be written, and says so once" {
  with_mast(() => {
    write_file(each("state/copies", "state/copies/undone.cfg/inner"), "in the way")
    result = run_script("set hostname mast-4\nrollback")
    expect result.stdout.count("* The copy `undone` couldn't be written") == 1
    expect result.exit_code == 3 and unit_listing() == mast and not has_saved_trial()
  })
}

test "a hung disk holds a rollback up for only seconds, and `undone` is written once it's back" {
  with_mast(() => {
    // The simulated disk would also stall a console that was open when it hung.
    relay = start_relay("dying")
    type_lines(relay, "set hostname mast-4", "On trial")
    wait(1s)
    set_disk_fault(:stalled("state"))
    relay.type_text("rollback\n")
    wait(7s)
    expect unit_listing() == mast

    set_disk_fault(:ok)
    expect relay.wait_for_exit(1m) == 3 and read_copy("undone") == renamed
  })
}

test "a rollback that the disk couldn't note doesn't leave `undone` half restored" {
  with_mast(() => {
    write_copy("big", big)
    relay = start_relay(unit_with_delay(100ms))
    type_lines(relay, each("load big", "delete radio"), "On trial")
    main_host().edit_disk(disk => disk.denied.push("state/trial.json"))
    type_lines(relay, "rollback", "Typing")
    wait(250ms)
    kill(relay)

    main_host().edit_disk(disk => disk.denied.clear())
    expect_recovered()
    expect read_copy("undone") is none and was_logged("may be half restored")
  })
}

test "a later run's `undone` has the last line only if the unit took it" {
  with_mast(() => {
    (console, line) = each(
      ("slow", "delete radio"),
      ("stubborn", "insert dns 1 10.9.9.9"),
      ("good", "delete vpn"),
      ("good", "help"),
      ("good", "move dns 1 2"),
    )

    relay = start_relay(console)
    type_lines(relay, "set hostname mast-4", "On trial")
    relay.type_text("{line}\n")
    wait(1s)
    kill(relay)

    work = unit_listing()
    expect_recovered()
    expect read_copy("undone") == work
  })
}

test "an older release's trial is rolled back, and kept as `undone` only if it's all there" {
  with_mast(() => {
    both = renamed.replace("= 36", "= 44")
    (previous, change, found, is_kept) = each(
      (renamed, "set radio/uplink/channel 44", both, true),
      (renamed, "set radio/uplink/channel 44", both.replace("mast-4", "another's"), true),
      (renamed, "set radio/uplink/channel 44", renamed, false),
      (renamed, "set radio/uplink/channel 44", mast.replace("= 36", "= 44"), false),
      ("damaged", "set hostname mast-4", renamed, false),
      (mast, "", renamed, false),
    )

    fields: List<(Text, Text)> = [("original", mast), ("previous", previous), ("change", change)]
    write_file("state/trial.json", json.encode(Map.of_pairs(fields)))
    write_file("mast.cfg", found)
    expect_recovered()
    expect read_copy("undone") == if is_kept { some(found) } else { none }
  })
}

test "a unit that's partway through any rollback isn't taken for whole" (
  setup: List<Step>,
  changes: List<Step>,
) {
  original = after_steps(Config(), setup)
  work = after_steps(original, changes)
  record = Record {
    original: listing.format("RU-1", original),
    previous: listing.format("RU-1", work),
    change: "",
    stage: :whole,
  }

  var found = copy work
  expect has_whole_trial(found, record)
  for change in undo.plan(work, original) {
    found.apply(change)
    expect has_whole_trial(found, record) == (found == work)
  }
}

test "whatever fails, `undone` is the old one or a whole listing from the trial" {
  with_mast(() => {
    loaded = renamed.replace("= 6", "= 11").replace("= 36", "= 44")
    write_copy("night", loaded)
    write_copy("undone", "the old one")
    result = simulate(() => run_script("set hostname mast-4\nload night\nrollback"))
    recovery = run_command("recover --state state good")
    expect recovery.exit_code is 0 | 3 and unit_listing() == mast

    undone = read_copy("undone")
    expect undone == "the old one" or undone == renamed or undone == loaded
    if result.stdout.contains("Loaded")
        and not (result.stdout + recovery.stdout).contains("`undone`") {
      expect undone == loaded
    }
  })
}
