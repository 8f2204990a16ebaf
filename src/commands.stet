// How a change is spelled at the unit's console.
import ./config { Action, Address, Change, Position }

// The unit prints this at the start of a line when it's ready for a command.
pub const prompt = "radio> "

// The answer to a command that was refused begins with this.
pub const error_prefix = "error: "

// Says whether the unit refused the line that it gave this answer to.
pub fn was_refused(line: Str, answer: Str) -> Bool {
  if first_word(line) is ("echo", text) and answer == "{text}\n" { return false }

  // A line that reads like a refusal is no command, and its answer may have been taken for its
  // echo.
  answer.starts_with(error_prefix) or line.starts_with(error_prefix)
}

const name_bytes = ascii_set_where(c => c is 'a'..='z' | 'A'..='Z' | '0'..='9' | '-' | '_' | '.')

pub fn is_name(text: Str) -> Bool {
  not text.is_empty() and text.bytes.all(byte => name_bytes.has(byte))
}

// A control character could end the line early, edit it, or stop the console.
pub fn can_be_typed(text: Str) -> Bool { text.bytes.all(byte => byte >= ' ' and byte != 0x7f) }

pub fn is_value(text: Str) -> Bool {
  not text.is_empty() and text == text.trim() and can_be_typed(text)
}

pub fn format(change: Change) -> Text {
  path = change.address.join("/")
  match change.action {
    :make_section => "section {path}"
    :make_list => "list {path}"
    :set(value) => "set {path} {value}"
    :delete => "delete {path}"
    :append(entry) => "append {path} {entry}"
    :insert(position, entry) => "insert {path} {position} {entry}"
    :remove(position) => "remove {path} {position}"
    :move(from, to) => "move {path} {from} {to}"
  }
}

// Writes each command on an indented line, for a message.
pub fn format_all(changes: [Change]) -> Text {
  changes.map(change => "  {format(change)}\n").join("")
}

pub fn parse(line: Str) -> Change? {
  (verb, operands) = first_word(line.trim())
  (path, rest) = first_word(operands)
  Change { address: try parse_address(path), action: try parse_action(verb, rest) }
}

// Returns the first word, and what follows the spaces after it.
pub fn first_word(text: Str) -> (Str, Str) {
  (word, rest) = text.cut(' ')
  (word, (rest else "").trim_start())
}

fn parse_action(verb: Str, operands: Str) -> Action? {
  (first, rest) = first_word(operands)
  match verb {
    "section" if operands.is_empty() => :make_section
    "list" if operands.is_empty() => :make_list
    "set" if is_value(operands) => :set(operands)
    "delete" if operands.is_empty() => :delete
    "append" if is_value(operands) => :append(operands)
    "insert" if is_value(rest) => :insert(try parse_position(first), rest)
    "remove" => :remove(try parse_position(operands))
    "move" => :move(try parse_position(first), try parse_position(rest))
    else => none
  }
}

fn parse_address(path: Str) -> Address? {
  names: List<Text> = path.split('/').map(name => copy name)
  if names.all(name => is_name(name)) { Address.of(names) } else { none }
}

fn parse_position(word: Str) -> Position? { Position.of(try word.parse_digits(10)) }
