import ./commands
import ./listing
import ./samples { Step, after_steps, mast }

// Makes the changes to the example mast, and returns the commands that undo them.
fn opposite(lines: Str) -> Text {
  original = listing.parse(mast).config
  var current = copy original
  for line in lines.split(';') { current.apply(read_command(line)) }
  plan(current, original).map(change => commands.format(change)).join("; ")
}

fn read_command(line: Str) -> Change { commands.parse(line) else panic("not a command") }

test opposite {
  "set hostname mast-3"                               => ""
  "set hostname mast-4"                               => "set hostname mast-3"
  "set radio/power 20"                                => "delete radio/power"
  "section vpn; section vpn/peer; set vpn/peer/key 1" => "delete vpn"
  "delete dns"                                        => "list dns; insert dns 1 10.40.0.1; insert dns 2 10.40.0.2"
  "insert firewall/rules 1 deny all"                  => "remove firewall/rules 1"
  "move firewall/rules 1 3"                           => "insert firewall/rules 1 allow ssh from crew; remove firewall/rules 4"
  "delete hostname; section hostname; set hostname/a 1" => "delete hostname; set hostname mast-3"
}

test "a removed section is restored from the outside in" {
  expect opposite("delete radio/uplink").replace("; ", "\n") == """
    section radio/uplink
    set radio/uplink/channel 36
    section radio/uplink/security
    set radio/uplink/security/key muddy-boots
    set radio/uplink/security/mode wpa3
    """
}

// Each command goes through its text, and `apply` fails at one whose parent is missing.
fn expect_restored(take current: Config, original: Config) {
  for change in plan(current, original) { current.apply(read_command(commands.format(change))) }
  expect listing.format("RU-1", current) == listing.format("RU-1", original)
  expect plan(current, original).is_empty()
}

test "the plan undoes any changes to any configuration" (setup: List<Step>, changes: List<Step>) {
  original = after_steps(Config(), setup)
  changed = after_steps(original, changes)
  expect_restored(changed, original)
  expect_restored(original, changed)
}

test "any list of up to four entries is restored from any other, repeats included" {
  var lists: List<List<samples.Value>> = [[]]
  for index in 0..1 + 3 + 9 + 27 {
    for value in samples.Value.all[..3] { lists.push(lists[index] + [value]) }
  }

  configs =
    lists.map(entries => after_steps(Config(), [Step { names: [:a], kind: :list(entries) }]))
  for current in configs {
    for original in configs { expect_restored(current, original) }
  }
}

test "an entry that has moved is put back before its stray copy is removed" {
  expect opposite("move firewall/rules 3 1")
    == "insert firewall/rules 4 allow https from tills; remove firewall/rules 1"
}
