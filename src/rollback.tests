import json
import net
import server/scenarios { CommandResult, main_host, run_command, write_file }
import ./consoles { Answer, Fault, Habits, Pace, Setback }
import ./samples { mast }
import ./scenes {
  expect_recovered, has_saved_trial, read_copy, run_script, set_habits, unit_listing, was_logged,
  with_mast,
}

with scenarios

// Leaves things as a relay would that was killed after forwarding these lines.
fn interrupt_trial(lines: Str) {
  expect run_command("recover --state state good")
    == CommandResult { stdout: "* No trial was left open.\n" }
  write_file("state/trial.json", json.encode(state.Record {
    original: mast,
    previous: mast,
    change: "",
  }))

  expect run_command("unit mast.cfg", input: lines).exit_code == 0
}

const three_changes = "move firewall/rules 3 1\nset hostname mast-4\nset vpn on\n"

test "a saved trial is rolled back" {
  with_mast(() => {
    interrupt_trial(three_changes)
    result = run_command("recover --state state good")
    expect result.stdout == """
      * Rolling back: an earlier trial was never confirmed.
      * Typing 4 commands.
      *   delete vpn
      *   insert firewall/rules 4 allow https from tills
      *   remove firewall/rules 1
      *   set hostname mast-3
      * Rolled back. A fresh listing matches the original.

      """
    expect result.exit_code == 3 and was_logged("Rolled back.")
    expect unit_listing() == mast and not has_saved_trial()
  })
}

test "a rollback gets through a console that misbehaves" {
  with_mast(() => {
    interrupt_trial(three_changes)
    console = each("echoing", "stale", "noisy", "slow", "hanging", "dying")
    expect_recovered(console)
  })
}

test "a unit that accepts commands without obeying isn't called restored" {
  with_mast(() => {
    interrupt_trial(three_changes)
    expect run_command("recover --state state --retry-time 20s forgetful").exit_code == 4
    expect was_logged("ROLLBACK FAILED") and not was_logged("Rolled back")

    expect_recovered()
  })
}

test "after a refusal, that list is left alone and the rest is restored" {
  with_mast(() => {
    interrupt_trial("move firewall/rules 3 1\n")
    only_moved = unit_listing()
    _ = run_command("unit mast.cfg", input: "delete radio\n")

    expect run_command("recover --state state --retry-time 0s stubborn").exit_code == 4
    expect unit_listing() == only_moved and was_logged("the list is locked")
  })
}

test "nested sections are restored at the first attempt" {
  with_mast(() => {
    interrupt_trial("delete radio\ndelete firewall\nset firewall off\n")
    expect_recovered("--retry-time 0s good")
    expect not was_logged("refused")
  })
}

test "nothing is typed inside a section that the unit refused" {
  with_mast(() => {
    interrupt_trial("delete radio/uplink\n")
    without_uplink = unit_listing()
    _ = run_command("unit mast.cfg", input: "delete radio\n")

    result = run_command("recover --state state --retry-time 0s cramped")
    expect result.stdout.lines().filter(line => line.contains("refused"))
      == ["* The unit refused `section radio/uplink`: no room"]
    expect result.exit_code == 4 and unit_listing() == without_uplink
  })
}

test "one unit's configuration is never typed into another" {
  with_mast(() => {
    interrupt_trial("")
    write_file("mast.cfg", "unit RU-0099\nend\n")
    expect run_command("recover --state state good").exit_code == 4
    expect unit_listing() == "unit RU-0099\nend\n" and was_logged("another unit, RU-0099")
  })
}

test "a saved trial is rolled back even if the socket can't be made" {
  with_mast(() => {
    interrupt_trial(three_changes)
    _in_the_way = net.listen_at("state/socket")
    expect run_command("{each("recover", "relay")} --state state good").exit_code == 3
    expect unit_listing() == mast

    // A new session does need it, or a technician who was cut off couldn't confirm.
    expect run_command("relay --state state good", input: "delete dns\nconfirm\n").exit_code == 1
    expect unit_listing() == mast
  })
}

test "a saved trial is rolled back even if the disk can't sync the state folder" {
  with_mast(() => {
    interrupt_trial(three_changes)
    main_host().edit_disk(disk => { disk.failing_syncs = 1 })
    expect_recovered()
  })
}

test "a saved trial is rolled back whichever write to the disk fails" {
  with_mast(() => {
    interrupt_trial("set hostname mast-4\n")
    writes_that_work = each(0..12)
    main_host().edit_disk(disk => { disk.failing_changes = [writes_that_work] })
    expect_recovered()
  })
}

test "a change that makes the listing outlast the answer time is rolled back" {
  with_mast(() => {
    value = "x".repeat(2500)  // Each adds 5 s to the listing.
    expect run_script("set cert {value}\nset cert2 {value}\nrollback", "serial").exit_code == 3
    expect unit_listing() == mast
    expect read_copy("undone") == mast.replace("dns [", "cert = {value}\ncert2 = {value}\ndns [")
  })
}

type Pieces = Int where 1 <= it <= 25

// With any number of pieces, these keep well clear of the limits below.
table Gap | ms: Int {
  short   | 130
  medium  | 430
  long    | 880
  silence | 1100
}

test "only a rollback gives more time to an answer that's still arriving" (
  slow_answer: Answer,
  pieces: Pieces,
  gap: Gap,
) {
  is_in_time = gap.ms * pieces < 1000
  keeps_arriving = gap.ms < 1000 and gap.ms * pieces < 10_000

  with_mast(() => {
    pace = Pace.in_pieces(slow_answer, pieces, gap.ms)
    set_habits(Habits { first_prompt: :left_out, echo: :exact, pace })
    options = "--state state --answer-time 1s --retry-time 0s custom"

    interrupt_trial("set hostname mast-4\n")
    is_restored = is_in_time or (keeps_arriving and slow_answer is not :greeting)
    expect run_command("{each("recover", "relay")} {options}").exit_code
      == if is_restored { 3 } else { 4 }
    if is_restored { expect unit_listing() == mast }

    _ = run_command("recover --state state good")
    result = run_command("relay {options}", input: "set hostname mast-4\nconfirm\n")
    expect (result.stdout + result.stderr).contains("didn't answer in time") == not is_in_time
  })
}

// Deletes a list of this many entries, and has a rollback bring it back through the setbacks. The
// unit takes `delay` over each listing and each change, including one that meets a fault.
fn restore_guests(
  count: Int,
  setbacks: List<Setback>,
  delay: Duration,
  options: Str,
) -> CommandResult {
  entries = List.filled_by(count, i => "  {i + 1} guest-{i + 1}\n").join("")
  original = mast.replace("hostname", "guests [\n{entries}]\nhostname")
  write_file("mast.cfg", original)
  set_habits(Habits {
    first_prompt: :left_out,
    change_ms: delay.ms(),
    listing_ms: delay.ms(),
    setbacks,
  })

  result = run_command("relay --state state {options} custom", input: "delete guests\nrollback\n")
  expect (result.exit_code == 3) == (unit_listing() == original)
  result
}

test "a first attempt that takes the whole retry time to fail is followed by another" {
  with_mast(() => {
    (retry_time, exit_code) = each((6s, 3), (0s, 4))
    setback = Setback { accepted: 1, fault: :hangs }
    result = restore_guests(2, [setback], 0s, "--answer-time 6s --retry-time {retry_time}")
    expect result.exit_code == exit_code and result.stdout.count("Not restored") == 1
  })
}

test "a long rollback outlasts a console that drops late, twice" {
  with_mast(() => {
    setbacks = [85, 75].map(accepted => Setback { accepted, fault: :dies })
    result = restore_guests(200, setbacks, 200ms, "--retry-time 15s")
    expect result.exit_code == 3 and result.stdout.count("Not restored") == 2
  })
}

type Accepted = Int where 0 <= it <= 3
type Faults = List<(Accepted, Fault)> where it.size <= 5
type RetrySeconds = Int where 0 <= it <= 30

test "a rollback gives up just when pauses and later failures have used up its retry time" (
  faults: Faults,
  is_slow: Bool,
  retry_seconds: RetrySeconds,
) {
  delay = if is_slow { 3s } else { 0s }

  // The model leaves out the few milliseconds that it takes to open a console and write the log.
  retry_time = 1s * retry_seconds + 500ms
  var time_left = retry_time, failures = 0, gives_up = false
  for (_, fault) in faults {
    if failures > 0 {
      time_left -= if fault is :hangs { 4s } else { delay }
    }

    failures += 1
    time_left -= 5s
    gives_up = time_left < 0s
    if gives_up { break }
  }

  with_mast(() => {
    setbacks = faults.map(((accepted, fault)) => Setback { accepted, fault })
    result = restore_guests(16, setbacks, delay, "--answer-time 4s --retry-time {retry_time}")
    expect result.exit_code == if gives_up { 4 } else { 3 }
    expect result.stdout.count("Not restored") == failures
  })
}
