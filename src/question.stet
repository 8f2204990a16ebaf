// What the link asks the unit, where each answer ends, and which part of the output is an echo.
import ./commands
import ./connection { Problem }

pub type Question =
  | marker(word: Str)  // print this word, and drop all the output up to it
  | listing
  | command(line: Str, expects_echo: Bool)

pub data Answer { text: Text, had_exact_echo: Bool = false }

pub fn Question.line(self) -> Text {
  match self {
    :marker(word) => "echo {word}"
    :listing => "show"
    :command(line, _) => line
  }
}

pub fn Question.is_answered(self, output: [u8]) -> Bool {
  match self {
    :marker(word) => ends_with_marker(output, word)
    :listing => ends_with_prompt(output)
    :command(line, _) => ends_with_prompt(output) and not is_only_repeating(line, output)
  }
}

fn ends_with_marker(output: [u8], word: Str) -> Bool {
  ending = "{word}\n{commands.prompt}"
  output.ends_with(ending) and not output.ends_with("echo {ending}")
}

fn ends_with_prompt(output: [u8]) -> Bool {
  output.strip_suffix(commands.prompt) is some(answer) and answer.last() is none | some('\n')
}

// The line may have the prompt's text in it. That comes back in the console's echo, which may be
// wrapped into rows, and in the answer to an `echo`. So neither is a prompt until it's complete.
fn is_only_repeating(line: Str, output: [u8]) -> Bool {
  text = if commands.first_word(line) is ("echo", rest) { rest } else { "" }
  unwrapped = output.replace("\n", "")
  "{line}{text}".bytes.starts_with(unwrapped) or text.bytes.starts_with(unwrapped)
}

// Takes the echo and the prompt off an output that's complete.
pub fn Question.find_answer(self, output: [u8]) -> Answer {
  if self is :marker(_) { return Answer { text: "" } }

  text = (output.utf8() else fail Problem.garbled).trim_suffix(commands.prompt)
  if text.strip_prefix("{@line()}\n") is some(rest) {
    return Answer { text: rest, had_exact_echo: true }
  }

  if self is :command(line, true) {
    Answer { text: from_refusal(line, text) }
  } else {
    Answer { text }
  }
}

// An echo that's wrapped or masked has no known end, but it mustn't hide a refusal. Returns the
// text from the row that has one, or all of it if none does.
fn from_refusal(line: Str, text: Str) -> Text {
  rows = text.lines()
  refusal =
    rows.find_where(row => row.starts_with(commands.error_prefix) and not line.contains(row))
  rows[(refusal else return text)..].map(row => "{row}\n").join("")
}
