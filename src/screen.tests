// What the log says of the commands that are refused.
import server/scenarios { becomes_true, main_host, read_file, wait, write_file }
import ./lines { Flaw }
import ./samples { mast, mast_named, renamed }
import ./scenes {
  hang_up, run_script, set_lifetime, skipped, start_at_terminal, unit_listing, unit_with_delay,
  was_logged, with_mast, write_copy,
}

with scenarios

// The log's lines, without their times.
fn log_entries() -> List<Text> {
  (read_file("state/log") else "").lines().map(line => copy (line.cut(' ').1 else ""))
}

const mistyped = "set radio/uplink/securty/key dry-socks"

test "the log says that a line's last command was refused after a hangup" {
  with_mast(() => {
    relay = start_at_terminal(unit_with_delay(200ms), trial: 5s)
    relay.type_text("together set radio/uplink/channel 149; {mistyped}\n")
    wait(300ms)
    hang_up(relay)
    wait(3s)
    expect log_entries()[..4] == [
      "The opposite of `set radio/uplink/channel 149` is:",
      "  set radio/uplink/channel 36",
      "On trial. Confirm within 5s, or it's rolled back.",
      "`{mistyped}` was refused: error: the parent section doesn't exist",
    ]
    expect relay.wait_for_exit(10s) == 3 and unit_listing() == mast and not was_logged("Skipped")
  })
}

test "the log has the relay's refusal of a command, and then that the rest was skipped" {
  with_mast(() => {
    result = run_script("together set hostname a; load nope; delete dns\nconfirm")
    expect log_entries()[3..] == [
      "`load nope` was refused: Not loaded: there's no copy with that name",
      "Skipped the rest of the line.",
      "Confirmed. The changes are kept.",
    ]
    expect result.exit_code == 1 and unit_listing() == mast_named("a")
  })
}

fn logged_refusals() -> List<Text> {
  log_entries().filter(entry => entry.contains("` was refused: ") or entry.starts_with("Skipped"))
}

table Refused     | command: Str  | reason: Str {
  by_unit         | "delete nope" | "error: no such item"
  with_prompt     | "radio> show" | "error: not a command, try help"
  missing_load    | "load nope"   | "Not loaded: there's no copy with that name"
  missing_diff    | "diff nope"   | "Not compared: there's no copy with that name"
  reserved_save   | "save before" | "Not saved: the relay keeps that copy itself"
  unfinished_load | "load taken"  | "The load stopped: the unit refused a command"
  idle_or_early   | "confirm"     | "Not confirmed: "
}

type Commands = Int where 0 <= it <= 2

test "whichever command is refused, and wherever it stands, the log has just that one" (
  leading: Commands,
  trailing: Commands,
  hangs_up: Bool,
) {
  refused = each(Refused.all)
  line = "{"append dns x;".repeat(leading)} {refused.command}{"; delete vpn".repeat(trailing)}"
  with_mast(() => {
    write_copy("taken", renamed)
    relay = start_at_terminal("picky")
    relay.type_text("together show; {line}\n")
    wait(5ms)
    if hangs_up { hang_up(relay) }
    wait(5s)

    entries = logged_refusals()
    expect entries.first() is some(entry)
      and entry.starts_with("`{refused.command}` was refused: {refused.reason}")
    expect entries[1..] == if trailing > 0 { ["Skipped the rest of the line."] } else { [] }
  })
}

test "a refusal is logged even if the console then fails, or the disk was the cause" {
  with_mast(() => {
    // This console is sent an `echo` and a `show` twice, then the command, and exits at the next.
    set_lifetime(6)
    _ = run_script("together delete nope", "custom")
    expect was_logged("may or may not have taken effect")
    expect logged_refusals() == ["`delete nope` was refused: error: no such item"]

    relay = start_at_terminal()
    main_host().edit_disk(disk => { disk.failing_syncs = 1 })
    relay.type_text("together set hostname a\n")
    expect becomes_true(2m, () => was_logged("`set hostname a` was refused: Not forwarded: "))
  })
}

test "a line that's refused whole is logged whole, and can't control a terminal from there" {
  with_mast(() => {
    _ = run_script("together set a 1; together show\n together set a \u{1b}[2J")
    expect logged_refusals() == [
      "`together set a 1; together show` was refused: Not forwarded: {Flaw.nested.message}",
      "`together set a \u{fffd}[2J` was refused: Not forwarded: the line has a control character",
    ]
  })
}

test "no refusal is logged for an ordinary line, or once a rollback has started" {
  with_mast(() => {
    _ = run_script("delete nope\nload nope\ntogether set hostname a; rollback; delete nope; show")
    expect logged_refusals().is_empty()
  })
}

test "a `copies` that can't read its folder is refused, and skips the rest" {
  with_mast(() => {
    write_file("state/copies", "in the way")
    result = run_script("together copies; delete dns")
    refusal = `Not listed: "state/copies": it isn't a folder`
    expect result.stdout.ends_with("\n* {refusal}\n{skipped}")
    expect log_entries() == ["`copies` was refused: {refusal}", "Skipped the rest of the line."]
    expect result.exit_code == 1 and unit_listing() == mast
  })
}
