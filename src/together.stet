// A line that holds several commands, as in `together set a 1; set b 2`.
import ./commands

pub table Refusal | message: Str {
  no_command      | "`together` has no command"
  nested          | "`together` can't have another `together` as a command"
}

// Returns the line's commands in order, or none if it's an ordinary line.
pub fn parse(line: Str) -> List<Text>? {
  pieces = (try operands(line)).split(';')
  found: List<Text> = pieces.map(piece => copy piece.trim()).filter(piece => not piece.is_empty())
  if found.is_empty() { fail Refusal.no_command }
  if found.any(command => operands(command) is not none) { fail Refusal.nested }
  found
}

// Returns what follows `together`, or none if it's an ordinary line.
pub fn operands(line: Str) -> Str? {
  ("together", rest) = commands.first_word(line) else return none
  rest
}
