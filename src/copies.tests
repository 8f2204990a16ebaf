import file_details
import system
import server/scenarios { main_host, power_loss, run_command, set_disk_fault, wait, write_file }
import ./samples { mast, renamed }
import ./scenes {
  has_saved_trial, read_copy, run_script, start_relay, type_lines, unit_listing, with_mast,
  write_copy,
}

with scenarios

test "a copy is a fresh listing, and outlasts a power cut once it's called saved" {
  with_mast(() => {
    name = each("morning", "Day_2-b", "x".repeat(64))
    relay = start_relay()
    type_lines(relay, "status", "No change")
    write_file("mast.cfg", renamed)
    type_lines(relay, "save {name}", "* Saved {name}.\n")
    power_loss()
    expect read_copy(name) == renamed and not has_saved_trial()
  })
}

test "whatever fails, a copy is whole or missing" {
  with_mast(() => {
    result = simulate(() => run_script("save morning"))
    expect read_copy("morning") == mast
      or (read_copy("morning") is none and not result.stdout.contains("Saved"))
  })
}

test "a name that's bad, taken or the relay's own isn't saved" {
  with_mast(() => {
    write_copy("taken", "?")
    name = each("", "a b", "a.b", "../trial", "é", "x".repeat(65), "before", "undone", "taken")
    result = run_script("save {name}")
    expect result.exit_code == 1 and result.stdout.lines()[1].starts_with("* Not saved: ")
    expect names_listed() == ["taken"] and read_copy("taken") == "?"
  })
}

test "a copy that the disk can't take isn't called saved" {
  with_mast(() => {
    relay = start_relay()
    type_lines(relay, "status", "No change")
    set_disk_fault(each(:full, :error, :stalled("state")))
    relay.type_text("save morning\n")
    relay.close_input()
    expect relay.wait_for_exit(1m) == 1 and relay.stdout().contains("Not saved: ")
  })
}

fn names_listed() -> List<Text> {
  run_script("copies").stdout.lines()[1..].map(line => copy line.trim_prefix("* ").cut(' ').0)
}

test "copies are listed in the byte order of their names, and other files aren't" {
  with_mast(() => {
    expect run_script("copies").stdout.lines()[1..] == ["* No copies."]
    for name in ["a-b", "a", "a_", "B", "9", "not.one", "", "folder.cfg/inner"] {
      write_copy(name, mast)
    }

    write_file("state/copies/notes", mast)
    expect names_listed() == ["9", "B", "a", "a-b", "a_"]
  })
}

test "a copy is listed with the time it was written" {
  with_mast(() => {
    write_copy("morning", mast)
    time = system.FileTime.from_seconds(86_400)
    file_details.set_times("state/copies/morning.cfg", time, time)
    expect run_script("copies").stdout.lines()[1..] == ["* morning  1970-01-02T00:00:00.000Z"]
  })
}

test "a diff shows the commands that would lead to the copy, and types none" {
  with_mast(() => {
    write_copy("night", renamed.replace("radio \{", "vpn \{\nkey = 1\n}\nradio \{"))
    result = run_script("diff night")
    expect result.stdout.lines()[1..]
      == ["*   set hostname mast-4", "*   section vpn", "*   set vpn/key 1"]
    expect result.exit_code == 0 and unit_listing() == mast and not has_saved_trial()
  })
}

test "a copy with the same settings in another order already matches" {
  with_mast(() => {
    moved = mast.replace("hostname = mast-3\n", "").replace("dns [", "hostname = mast-3\ndns [")
    write_copy("hand", moved.replace("  ", "").replace("\n", each("\n", "\r\n")))
    expect run_script("diff hand").stdout.lines()[1..] == ["* The unit already matches hand."]
  })
}

test "a copy that can't be used is refused, with the reason" {
  with_mast(() => {
    write_copy("cut", renamed.trim_suffix("end\n"))
    write_copy("other", mast.replace("RU-0042", "RU-0099"))
    write_copy("binary", concat(["unit RU-0042\na = ", [0xff], "\nend\n"]))
    write_copy("locked", renamed)
    main_host().edit_disk(disk => disk.denied.push("state/copies/locked.cfg"))

    (name, reason) = each(
      ("", "a name is 1 to 64 ASCII letters, digits, - and _"),
      ("../trial", "a name is"),
      ("nope", "there's no copy with that name"),
      ("cut", "the copy is damaged or cut short at line 27"),
      ("other", "the copy is of another unit, RU-0099"),
      ("binary", "UTF-8"),
      ("locked", "denied"),
    )

    (verb, prefix) = each(("diff", "* Not compared: "), ("load", "* Not loaded: "))
    result = run_script("{verb} {name}")
    [_, refusal] = result.stdout.lines() else panic("a refusal is one line")
    expect refusal.starts_with(prefix) and refusal.contains(reason)
    expect result.exit_code == 1 and unit_listing() == mast and not has_saved_trial()
  })
}

test "looking after copies changes neither the unit nor the deadline" {
  with_mast(() => {
    relay = start_relay()
    type_lines(relay, "save morning\nset hostname mast-4", "On trial")
    wait(50s)
    type_lines(relay, "save noon\ncopies\ndiff morning\nstatus", "The rollback starts in 10s.")
    expect unit_listing() == renamed and read_copy("noon") == renamed
  })
}

test "help shows the commands for copies" {
  with_mast(() => {
    help = run_script("help").stdout
    for usage in ["save NAME", "copies", "diff NAME", "load NAME"] {
      expect help.contains("\n{usage}  ")
    }
  })
}

test "`before` is the original of the latest trial that was confirmed" {
  with_mast(() => {
    relay = start_relay()
    type_lines(relay, "set hostname x\nset hostname mast-4\nconfirm", "Confirmed")
    expect read_copy("before") == mast

    type_lines(relay, "delete dns", "On trial")
    expect read_copy("before") == mast
    expect run_command("confirm --state state").exit_code == 0 and read_copy("before") == renamed

    // Neither a trial that ends by itself nor one that's rolled back was confirmed.
    type_lines(relay, "set a 1\ndelete a\nconfirm\nset a 2\nrollback", "Rolled back")
    power_loss()
    expect read_copy("before") == renamed
  })
}

test "a confirmation counts even if `before` can't be written" {
  with_mast(() => {
    write_file(each("state/copies", "state/copies/before.cfg/inner"), "in the way")
    result = run_script("set hostname mast-4\nconfirm")
    expect result.stdout.contains(
      "* Confirmed. The changes are kept.\n* The copy `before` couldn't"
    )
    expect result.exit_code == 0 and unit_listing() == renamed and not has_saved_trial()
  })
}

test "whatever fails, `before` is the old one, or the new one after a confirmation" {
  with_mast(() => {
    write_copy("before", "the old one")
    result = simulate(() => run_script("set hostname mast-4\nconfirm"))
    recovery = run_command("recover --state state good")
    was_kept = result.exit_code != 3 and recovery.exit_code == 0

    if result.stdout.contains("Confirmed") and not result.stdout.contains("`before`") {
      expect read_copy("before") == mast
    }

    expect read_copy("before") == "the old one" or (read_copy("before") == mast and was_kept)
  })
}
