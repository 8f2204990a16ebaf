import io
import server/scenarios { read_file, run_command, start_command, wait, write_file }
import ./consoles { Discarding, FirstPrompt, Habits }
import ./samples { mast, mast_named, renamed }
import ./scenes {
  expect_recovered, kill, set_habits, set_lifetime, start_at_terminal, start_relay, type_lines,
  unit_listing, with_mast,
}

with scenarios

// Opens the console that the first argument names, types the second, and prints a listing.
fn type_and_list() -> u8 {
  [program, line] = Env.args() else return 2
  var link = Link(exec.any_program(program), 10s)
  {
    _ = link.read_listing()
    answer = link.type_line(line) catch problem { "{problem}\n" }
    io.write_stdout(answer + link.read_listing().text)
  } catch e {
    return io.report(1, "{e}")
  }

  0
}

fn output_of(arguments: Str) -> Text {
  var output = ""
  scenarios.run(
    type_and_list,
    autostart: false,
    files: [("mast.cfg", mast)],
    other_programs: name => consoles.run(name),
    () => {
      result = run_command(arguments)
      output = result.stdout + result.stderr
    },
  )
  output
}

test "echoes and leftover output aren't taken for answers" {
  expect output_of("{each("good", "echoing", "stale")} 'delete vpn'")
    == "error: no such item\n{mast}"
}

test "an earlier listing that comes again isn't taken for a fresh one" {
  expect output_of("repeating 'set hostname mast-4'") == renamed
}

test "a console that stops answering is opened again" {
  expect output_of("hanging 'delete hostname'")
    == "the unit didn't answer in time\n{mast.replace("hostname = mast-3\n", "")}"
}

test "a console that closes is opened again" {
  expect output_of("dying 'set hostname mast-4'")
    == "the console closed after printing nothing\n{renamed}"
}

test "line noise is reported, and not patched up" {
  expect output_of("noisy 'delete vpn'") == "the unit's answer isn't UTF-8\n{mast}"
}

test "a console that logged out while idle loses no line" {
  with_mast(() => {
    relay = start_at_terminal("sleepy")
    wait(2s)
    type_lines(relay, "set hostname a\nappend dns 10.40.0.3", "remove dns 3")
    type_lines(relay, "confirm", "Confirmed")
    relay.close_input()
    expect relay.wait_for_exit(1s) == 0
    expect unit_listing() == mast_named("a").replace("0.2\n", "0.2\n  3 10.40.0.3\n")
  })
}

test "a console that logged out while idle doesn't cost a rollback its only attempt" {
  with_mast(() => {
    relay = start_command("relay --state state --trial 3s --retry-time 0s sleepy")
    type_lines(relay, "delete dns", "On trial")
    expect relay.wait_for_exit(4s) == 3 and unit_listing() == mast
  })
}

table Typing | line: Str {
  append     | "append dns 10.9.9.9"
  delete     | "delete radio"
  show       | "show"
  confirm    | "confirm"
}

data Step { pauses_first: Bool, typing: Typing }
type Steps = List<Step> where it.size <= 8

// Returns the relay's exit code and output, and what the unit is left with.
fn play(console: Str, steps: Steps) -> (Int?, Text, Text) {
  write_file("mast.cfg", mast)
  relay = start_command("relay --state state --trial 30s --retry-time 0s {console}")
  for step in steps {
    wait(if step.pauses_first { 2s } else { 100ms })
    relay.type_text("{step.typing.line}\n")
  }

  wait(40s)
  relay.close_input()
  (relay.wait_for_exit(1s), relay.stdout(), unit_listing())
}

test "logging out while idle makes no difference to any session" (steps: Steps) {
  with_mast(() => { expect play("sleepy", steps) == play("good", steps) })
}

fn count_in_transcript(line: Str) -> Int {
  (read_file("transcript") else panic("the console has been opened")).count("{line}\n")
}

test "wherever a console closes, a line is typed once or is said not to be forwarded" {
  with_mast(() => {
    set_lifetime(each(3..=12))
    relay = start_relay("custom")
    type_lines(relay, "status", "No change")
    set_lifetime(each(0..=7))

    for line in ["append dns a", "append dns b", "append dns c"] {
      seen = relay.stdout().size
      relay.type_text("{line}\n")
      wait(1s)
      is_refused = relay.stdout()[seen..].contains("Not forwarded")
      expect count_in_transcript(line) == if is_refused { 0 } else { 1 }
    }
  })
}

test "a console that stays closed is opened once for each line" {
  with_mast(() => {
    set_lifetime(each(3, 4))
    relay = start_relay("custom")
    type_lines(relay, "status", "No change")
    set_lifetime(each(0, 1, 2))

    type_lines(relay, "delete dns", "Not forwarded: the console closed")
    expect count_in_transcript("opened") == 2
    type_lines(relay, "show", "No listing: the console closed")
    expect count_in_transcript("opened") == 3
  })
}

test "a console that's opened again has to lead to the same unit" {
  with_mast(() => {
    relay = start_relay("sleepy")
    type_lines(relay, "delete dns", "On trial")
    wait(2s)

    other_unit = unit_listing().replace("RU-0042", "RU-0099")
    write_file("mast.cfg", other_unit)
    type_lines(relay, "delete radio", "Not forwarded: the console leads to another unit")
    expect relay.wait_for_exit(2m) == 4 and unit_listing() == other_unit
  })
}

// The console keeps these habits through a session, and through the recovery of its last trial.
fn expect_to_work(habits: Habits) {
  with_mast(() => {
    set_habits(habits)
    relay = start_command("relay --state state --trial 1h --answer-time 10s custom")
    relay.type_text("append dns 10.9.9.9\n")
    wait(3m)
    expect relay.stdout().contains("remove dns 3") and unit_listing().count("10.9.9.9") == 1

    kill(relay)
    expect_recovered("--retry-time 0s custom")
  })
}

type Tenths = Int where 0 <= it <= 10

test "a console that's ready in half the answer time connects, however it starts" (
  start: Tenths,
  answer: Tenths,
  first_prompt: FirstPrompt,
  discards: Discarding,
  echoes_keys: Bool,
) {
  expect_to_work(Habits {
    start_ms: 500 * start,
    answer_ms: 440 * answer,
    first_prompt,
    discards,
    echoes_keys,
  })
}

test "a console that gives its first answer in time works, however slow it is" (
  total: Tenths,
  share: Tenths,
  first_prompt: FirstPrompt,
  echoes_keys: Bool,
) {
  start_ms = 99 * total * share
  expect_to_work(Habits { start_ms, answer_ms: 990 * total - start_ms, first_prompt, echoes_keys })
}

test "a slow console works even if it ignores typing while it's busy" {
  expect_to_work(Habits {
    start_ms: 0,
    answer_ms: each(2000, 4000, 6000, 9900),
    discards: each(:nothing, :whenever_busy),
    echoes_keys: each(false, true),
  })
}

test "a console that never answers fails after the answer time" {
  with_mast(() => {
    habits = Habits {
      start_ms: 1_000_000,
      answer_ms: 0,
      first_prompt: each(FirstPrompt.all),
      echoes_keys: each(false, true),
    }

    set_habits(habits)
    relay = start_relay("custom")
    expect relay.wait_for_exit(9.9s) is none and relay.wait_for_exit(200ms) == 1
    expect relay.stderr().contains("the unit didn't answer in time")
  })
}
