// Works out what one of the technician's lines says.
import ./commands
import ./control { Request }
import ./cutter { Line }
import ./inputs { terminal_bytes }

pub type Meaning =
  | single(command: Text)
  | together(commands: List<Text>)  // as in `together set a 1; set b 2`
  | malformed(flaw: Flaw)
  | malformed_together(flaw: Flaw, text: Text)

pub table Flaw      | message: Str {
  too_long          | "the line is too long"
  cut_short         | "the terminal may have cut this long line short, so pipe it in"
  not_utf8          | "the line isn't UTF-8"
  control_character | "the line has a control character"
  no_command        | "`together` has no command"
  nested            | "`together` can't have another `together` as a command"
}

pub fn Flaw.refusal(self) -> Text { "Not forwarded: {@message}" }

pub fn parse(line: Line) -> Meaning {
  :whole(bytes) = line else return :malformed(:too_long)
  text = bytes.trim().utf8_lossy()
  match (find_flaw(bytes), together_operands(text)) {
    (some(flaw), none) => :malformed(flaw)
    (some(flaw), some(_)) => :malformed_together(flaw, text)
    (none, none) => :single(text)
    (none, some(operands)) => Meaning.together(split(operands)) catch flaw {
      :malformed_together(flaw, text)
    }
  }
}

fn find_flaw(bytes: [u8]) -> Flaw? {
  if bytes.size == terminal_bytes and Terminal.is_terminal(:input) { return :cut_short }
  text = bytes.trim().utf8() else return :not_utf8
  if commands.can_be_typed(text) { none } else { :control_character }
}

// Returns what follows `together`, or none if that isn't the first word.
fn together_operands(text: Str) -> Str? {
  ("together", operands) = commands.first_word(text) else return none
  operands
}

fn split(operands: Str) -> List<Text> {
  pieces: List<Text> = operands.split(';').map(piece => copy piece.trim())
  found = pieces.filter(piece => not piece.is_empty())
  if found.is_empty() { fail Flaw.no_command }
  if found.any(command => together_operands(command) is not none) { fail Flaw.nested }
  found
}

pub fn has_rollback(line: Line) -> Bool {
  match parse(line) {
    :single(command) => is_rollback(command)
    :together(several) => several.any(command => is_rollback(command))
    :malformed(_) | :malformed_together(_, _) => false
  }
}

fn is_rollback(command: Str) -> Bool { Instruction.parse(command) is :request(:rollback) }

// What one command asks the relay to do.
pub type Instruction =
  | nothing
  | request(Request)
  | show
  | save(name: Str)
  | list_copies
  | diff(name: Str)
  | load(name: Str)
  | forward(line: Str)

pub fn Instruction.parse(command: Str) -> Instruction {
  if Request.from_name(command) is some(request) { return :request(request) }
  match commands.first_word(command) {
    ("", _) => :nothing
    ("show", "") => :show
    ("save", name) => :save(name)
    ("copies", "") => :list_copies
    ("diff", name) => :diff(name)
    ("load", name) => :load(name)
    else => :forward(command)
  }
}
