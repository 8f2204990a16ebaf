// The listing that the unit prints for `show`. examples/mast.cfg is one.
import ./commands
import ./config { Address, Config, Item }

// A listing, and what was read from it. Only `parse` makes one.
pub type Listing { pub readonly text: Text, pub readonly serial: Text, pub readonly config: Config }

pub data BadListing { line_number: Int }

pub BadListing is Shown {
  fn text(self) -> LogLine { "the listing is damaged or cut short at line {@line_number}" }
}

pub data OtherUnit { serial: Text }

pub OtherUnit is Shown {
  fn text(self) -> LogLine { "the console leads to another unit, {@serial}" }
}

pub fn Listing.check_same_unit(self, earlier: Listing) {
  if @serial != earlier.serial { fail OtherUnit { serial: @serial } }
}

// This is strict, since a rollback would delete whatever had been skipped in the original. Every
// name and value that it accepts can be typed back.
pub fn parse(text: Str) -> Listing {
  claim if succeeds { result.text == text }

  lines = text.trim_end().lines()
  serial = parse_heading(lines) else fail BadListing { line_number: 1 }

  var reader = Reader {}
  for index in 1..lines.size - 1 {
    if not reader.read_line(lines[index].trim()) { fail BadListing { line_number: index + 1 } }
  }

  if lines.last() != "end" or not reader.open.is_empty() {
    fail BadListing { line_number: lines.size }
  }

  Listing { text, serial, config: reader.config }
}

fn parse_heading(lines: [Str]) -> Text? {
  serial = try (try lines.first()).strip_prefix("unit ")
  if commands.is_name(serial) { serial } else { none }
}

// `open` names the sections, and perhaps a list, that haven't been closed yet.
type Reader { config: Config = Config(), open: List<Text> = [] }

// Returns false if the line doesn't belong here.
fn Reader.read_line(edit self, line: Str) -> Bool {
  if Address.of(@open) is some(address) and @config.items.get(address) is some(:list(entries)) {
    return @read_list_line(line, address, entries.size + 1)
  }

  if line == "}" { return @open.pop() is not none }

  (name, rest) = commands.first_word(line)
  address: Address = @open + [name]
  if not commands.is_name(name) or @config.items.has(address) { return false }

  action: config.Action = match commands.first_word(rest) {
    ("\{", "") => :make_section
    ("[", "") => :make_list
    ("=", value) if commands.is_value(value) => :set(value)
    else => return false
  }

  if action is not :set(_) { @open.push(name) }
  @add(config.Change { address, action })
  true
}

fn Reader.read_list_line(edit self, line: Str, address: Address, position: Int) -> Bool {
  if line == "]" { return @open.pop() is not none }

  (number, entry) = commands.first_word(line)
  if number != "{position}" or not commands.is_value(entry) { return false }

  @add(config.Change { address, action: :append(entry) })
  true
}

fn Reader.add(edit self, change: config.Change) {
  @config.apply(change) catch _ { panic("what's open has been made, and takes new items") }
}

// Items are sorted by name, so equal configurations have the same listing.
pub fn format(serial: Str, settings: Config) -> Text {
  var text = "unit {serial}\n", open_sections = 0
  for address in settings.addresses() {
    depth = address.size - 1
    item = settings.items[address]
    text.add(closing_braces(depth, open_sections))
    text.add(format_item(indent(depth), address[depth], item))
    open_sections = if item is :section { depth + 1 } else { depth }
  }

  text + closing_braces(0, open_sections) + "end\n"
}

fn format_item(margin: Str, name: Str, item: Item) -> Text {
  match item {
    :section => "{margin}{name} \{\n"
    :value(value) => "{margin}{name} = {value}\n"
    :list(entries) => {
      var text = "{margin}{name} [\n"
      for index, entry in entries { text.add("{margin}  {index + 1} {entry}\n") }
      text + "{margin}]\n"
    }
  }
}

fn closing_braces(left_open: Int, open_sections: Int) -> Text {
  var text = ""
  for depth in reverse left_open..open_sections { text.add("{indent(depth)}}\n") }
  text
}

fn indent(depth: Int) -> Text { "  ".repeat(depth) }
