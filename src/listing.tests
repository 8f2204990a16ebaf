import ./samples { Step, after_steps, mast }
import ./undo

test "the example is read, and written back the same" {
  read = parse(mast)
  expect read.serial == "RU-0042"
  expect read.config.items.get(["radio", "stage", "ssid"]) is some(:value("Main Stage"))
  expect read.config.items.get(["dns"]) is some(:list(["10.40.0.1", "10.40.0.2"]))
  expect format(read.serial, read.config) == mast
}

test "any configuration reads back from its listing" (steps: List<Step>) {
  settings = after_steps(Config(), steps)
  expect parse(format("RU-1", settings)).config == settings
}

test "a listing that's cut short anywhere is refused" {
  for size in 0..mast.size - 1 { expect parse(mast.first_bytes(size)) fails BadListing { .. } }
}

test "a line that doesn't belong is refused" {
  (body, line_number) = each(
    ("% link down", 2),
    ("}", 2),
    ("a =", 2),
    ("a = x\ty", 2),
    ("a/b = 1", 2),
    ("a = 1\na = 2", 3),
    ("a [\n2 x\n]", 3),
    ("a [\n1\n]", 3),
    ("a [\n1 x\ty\n]", 3),
    ("a [\n}", 3),
    ("a \{\n]", 3),
    ("a \{", 3),
  )
  expect parse("unit RU-1\n{body}\nend\n") fails e and e.line_number == line_number
}

test "a listing needs a serial number" {
  expect parse("{each("unit ", "unit RU 1", "RU-1")}\nend\n") fails BadListing { line_number: 1 }
}

test "any value or entry that's read can be typed back" (text: Text) {
  body = each("a = {text}", "a [\n1 {text}\n]")
  original = (parse("unit RU-1\n{body}\nend\n") catch BadListing(_) { return }).config
  for change in undo.plan(Config(), original) {
    line = commands.format(change)
    expect commands.can_be_typed(line) and commands.parse(line) == change
  }
}
