import server/scenarios { read_file, run_command, write_file }
import ./samples { mast, renamed }
import ./scenes { with_mast }

with scenarios

test "a change outlasts the console session" {
  with_mast(() => {
    expect run_command("unit mast.cfg", input: "set hostname mast-4\n").stdout == "radio> radio> "
    expect run_command("unit mast.cfg", input: "show\n").stdout == "radio> {renamed}radio> "
  })
}

test "a refused command changes nothing" {
  with_mast(() => {
    expect run_command("unit mast.cfg", input: "set vpn/key 1\nreboot\necho hi\n").stdout.lines()
      == [
        "radio> error: the parent section doesn't exist",
        "radio> error: not a command, try help",
        "radio> hi",
        "radio> ",
      ]
    expect read_file("mast.cfg") == mast
  })
}

test "a unit doesn't start without its settings" {
  with_mast(() => {
    write_file("bad.cfg", "?")
    result = run_command(each("unit bad.cfg", "unit missing.cfg"))
    expect result.exit_code == 1 and result.stdout == ""
  })
}

test "two consoles at once both have their changes kept" {
  with_mast(() => {
    _ = simulate(
      only: [],
      () => tasks.map(["a", "b"], name => run_command("unit mast.cfg", input: "set {name} 1\n")),
    )
    expect read_file("mast.cfg") == mast.replace("dns [", "a = 1\nb = 1\ndns [")
  })
}
