// The link to the unit: a program that gives its console, held open on a pseudo-terminal.
import exec
import net
import ./commands
import ./connection { Connection, Problem }
import ./greeting
import ./listing { Listing }
import ./time_limits { TimeLimits }

pub type Link {
  command: Command,
  answer_time: Duration,
  is_patient: Bool = false,
  connection: Connection? = none,
  is_greeted: Bool = false,
  echoes: Bool = false,

  // How long the unit has spent on the commands that it accepted, apart from greetings.
  pub readonly accepted_time: Duration = 0s,
}

pub fn Link.new(take command: Command, answer_time: Duration) -> Link {
  Link { command, answer_time }
}

// From now on, an answer that's still arriving gets more time, except while a console is opened.
pub fn Link.be_patient(edit self) { @is_patient = true }

// Asks for a new listing. This opens the console if it's new, or was closed after a failure. A
// console may also log out while it's idle, so `after_pause` opens one again that's found closed.
pub fn Link.read_listing(edit self, after_pause: Bool = false) -> Listing {
  // Nothing is cached: the listing is the unit's answer to a `show` that this call typed.
  claim if succeeds {
    last Link.ask(_, line) returned answer and line == "show" and result.text == answer
  }

  claim never uses Link.ask except [Link.list]

  may_reopen = after_pause and @connection is not none
  @list() catch Problem(problem) {
    if not may_reopen or problem is not :closed(_) { fail problem }
    @list()
  }
}

fn Link.list(edit self) -> Listing {
  claim before Link.ask(_, line) {
    line == "show" and (Link.skip_earlier_output returned _ or greeting.greet returned true)
  }

  if @connection is none { @connect() } else { @skip_earlier_output() }
  listing.parse(@ask("show"))
}

fn Link.connect(edit self) {
  connection = Connection.open(@command)
  @is_greeted = greeting.greet(connection, @answer_time)
  @connection = connection
  if not @is_greeted {
    @skip_earlier_output()
    @is_greeted = true
  }
}

// Types one line, and returns the unit's answer. After a failure the unit may still have obeyed.
pub fn Link.type_line(edit self, line: Str) -> Text {
  require commands.can_be_typed(line)

  // Just that line is sent, once, and to the console that gave the latest listing. One that was
  // opened again could lead to another unit.
  claim before Link.exchange(_, sent, _) { sent == line }
  claim Link.exchange.calls.size == 1
  claim never uses Connection.open

  @ask(line)
}

fn Link.ask(edit self, line: Str) -> Text {
  start = Clock.monotonic()
  received = @exchange(line, so_far => is_answered(line, so_far))
  output = received.into_text() else fail Problem.garbled
  if line == "show" { @echoes = output.starts_with("show\n") }

  answer = @without_echo(line, output.trim_suffix(commands.prompt))
  if not commands.was_refused(line, answer) { @accepted_time += Clock.monotonic() - start }
  answer
}

// The line may have the prompt's text in it. That comes back in the console's echo, which may be
// wrapped into rows, and in the answer to an `echo`. So neither is a prompt until it's complete.
fn is_answered(line: Str, output: [u8]) -> Bool {
  if not ends_with_prompt(output) { return false }

  text = if commands.first_word(line) is ("echo", rest) { rest } else { "" }
  unwrapped = output.replace("\n", "")
  not "{line}{text}".bytes.starts_with(unwrapped) and not text.bytes.starts_with(unwrapped)
}

fn Link.without_echo(self, line: Str, output: Str) -> Text {
  if output.strip_prefix("{line}\n") is some(answer) { return answer }
  if not @echoes { return output }

  // An echo that's wrapped or masked has no known end, but it mustn't hide a refusal.
  rows = output.lines()
  refusal =
    rows.find_where(row => row.starts_with(commands.error_prefix) and not line.contains(row))
  rows[(refusal else return output)..].map(row => "{row}\n").join("")
}

fn ends_with_prompt(output: [u8]) -> Bool {
  output.strip_suffix(commands.prompt) is some(answer) and answer.last() is none | some('\n')
}

// Has the unit print a random word, and drops all that comes before it. A banner, or a late answer
// to an earlier `show`, then can't be taken for a fresh listing.
fn Link.skip_earlier_output(edit self) {
  start = Clock.monotonic()
  marker = greeting.new_marker()
  ending = "{marker}\n{commands.prompt}"
  _ = @exchange(
    "echo {marker}",
    output => output.ends_with(ending) and not output.ends_with("echo {ending}"),
  )

  @accepted_time += Clock.monotonic() - start
}

fn Link.exchange(edit self, line: Str, is_complete: fn([u8]) -> Bool) -> List<u8> {
  claim Net.write.calls.size <= 1

  connection = @connection else panic("a listing is read first, and again after a failure")
  connection.exchange(line, @time_limits(), is_complete) catch problem {
    @connection = none
    fail problem
  }
}

fn Link.time_limits(self) -> TimeLimits {
  TimeLimits { answer_time: @answer_time, is_extended: @is_patient and @is_greeted }
}
