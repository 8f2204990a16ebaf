import io
import server/scenarios { run_command, start_command, wait }
import ./consoles
import ./samples { mast }
import ./scenes { start_at_terminal, type_lines, unit_listing, with_mast }

with scenarios

// Opens the console that the first argument names, types the second, and prints a listing.
fn type_and_list() -> u8 {
  [program, line] = Env.args() else return 2
  var link = Link(exec.any_program(program), 10s)
  {
    _ = link.read_listing()
    answer = link.type_line(line) catch problem { "{problem}\n" }
    io.write_stdout(answer + link.read_listing().text)
  } catch e {
    return io.report(1, "{e}")
  }

  0
}

fn output_of(arguments: Str) -> Text {
  var output = ""
  scenarios.run(
    type_and_list,
    autostart: false,
    files: [("mast.cfg", mast)],
    other_programs: name => consoles.run(name),
    () => {
      result = run_command(arguments)
      output = result.stdout + result.stderr
    },
  )
  output
}

test "echoes and leftover output aren't taken for answers" {
  expect output_of("{each("good", "echoing", "stale")} 'delete vpn'")
    == "error: no such item\n{mast}"
}

test "an earlier listing that comes again isn't taken for a fresh one" {
  expect output_of("repeating 'set hostname mast-4'") == mast.replace("mast-3", "mast-4")
}

test "a console that stops answering is opened again" {
  expect output_of("hanging 'delete hostname'")
    == "the unit didn't answer in time\n{mast.replace("hostname = mast-3\n", "")}"
}

test "a console that closes is opened again" {
  expect output_of("dying 'set hostname mast-4'")
    == "the console closed after printing nothing\n{mast.replace("mast-3", "mast-4")}"
}

test "a value that looks like the prompt doesn't end a listing" {
  expect ends_with_prompt("radio> ") and ends_with_prompt("end\nradio> ")
  expect not ends_with_prompt("motd = radio> ")
}

test "line noise is reported, and not patched up" {
  expect output_of("noisy 'delete vpn'") == "the unit's answer isn't UTF-8\n{mast}"
}

test "a console that logged out while idle loses no line" {
  with_mast(() => {
    relay = start_at_terminal("sleepy")
    wait(2s)
    type_lines(relay, "set hostname a\nappend dns 10.40.0.3", "remove dns 3")
    type_lines(relay, "confirm", "Confirmed")
    relay.close_input()
    expect relay.wait_for_exit(1s) == 0
    expect unit_listing() == mast.replace("mast-3", "a").replace("0.2\n", "0.2\n  3 10.40.0.3\n")
  })
}

test "a console that logged out while idle doesn't cost a rollback its only attempt" {
  with_mast(() => {
    relay = start_command("relay --state state --trial 3s --retry-time 0s sleepy")
    type_lines(relay, "delete dns", "On trial")
    expect relay.wait_for_exit(4s) == 3 and unit_listing() == mast
  })
}
