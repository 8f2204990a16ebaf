test "each command is written as it was read" {
  line = each(
    "section radio/uplink",
    "list dns",
    "set radio/uplink/ssid Main  Stage = café",
    "delete radio",
    "append dns 10.0.0.1",
    "insert firewall/rules 2 3 deny all",
    "remove dns 12",
    "move dns 3 1",
  )
  expect parse(line) is some(change) and format(change) == line
}

test "spaces around words don't matter" {
  expect parse("  insert  a/b   2   x y ")
    == Change { address: ["a", "b"], action: :insert(2, "x y") }
}

test "a malformed command isn't read" {
  line = each(
    "",
    "reboot",
    "delete",
    "delete a b",
    "section a b",
    "list a b",
    "section a//b",
    "section /a",
    "section a=b",
    "set a",
    "set a x\ry",
    "append a",
    "insert a 1",
    "insert a 0 x",
    "remove a -1",
    "remove a 1 2",
    "remove a 99999999999999999999",
    "move a 1",
  )
  expect parse(line) is none
}

test "a refusal is told from an answer that only looks like one" {
  expect was_refused("delete nope", "error: no such item\n")
  expect was_refused("echo hello", "error: busy\n")
  expect was_refused("error: not a command, try help", "")
  expect not was_refused("delete dns", "")
  expect not was_refused("echo  error: none", "error: none\n")
}
