// The link to the unit: a program that gives its console, held open on a pseudo-terminal.
import codec
import exec
import net
import system
import tasks
import ./commands
import ./listing { Listing }

pub type Problem =
  | not_runnable
  | cannot_start(system.FsError)
  | closed(last_line: Text)
  | silent
  | garbled

pub Problem is Shown {
  fn text(self) -> LogLine {
    match self {
      :not_runnable => "the console program isn't runnable"
      :cannot_start(cause) => "the console program didn't start: {cause}"
      :closed(last_line) => "the console closed after printing {last_line}"
      :silent => "the unit didn't answer in time"
      :garbled => "the unit's answer isn't UTF-8"
    }
  }
}

// How long to wait after each `echo` that greets a console, in percent of the answer time. The last
// is typed just past half of it. There are few, since a slow unit has to answer them all.
const greeting_waits = [30, 25, 45]

// This much has room for every greeting's echo and answer. A banner before them can be any size.
const greeting_bytes = 1024

// An answer that keeps arriving gets at most this many answer times, and only one if it's too big.
const most_answer_times = 10
const big_answer_bytes = 16 << 20

pub type Link {
  command: Command,
  answer_time: Duration,
  session: Session? = none,
  is_patient: Bool = false,
  echoes: Bool = false,

  // How long the unit has spent on the commands that it accepted, apart from greetings.
  pub readonly accepted_time: Duration = 0s,
}

// Dropping a session kills its child, and closes its terminal.
type Session { child: exec.Child, terminal: net.ConnId }

pub fn Link.new(take command: Command, answer_time: Duration) -> Link {
  Link { command, answer_time }
}

// From now on, an answer that's still arriving gets more time, except while a console is opened.
pub fn Link.be_patient(edit self) { @is_patient = true }

// Asks for a new listing. This opens the console if it's new, or was closed after a failure. A
// console may also log out while it's idle, so `after_pause` opens one again that's found closed.
pub fn Link.read_listing(edit self, after_pause: Bool = false) -> Listing {
  // Nothing is cached: the listing is the unit's answer to a `show` that this call typed.
  claim if succeeds {
    last Link.ask(_, line) returned answer and line == "show" and result.text == answer
  }

  claim never uses Link.ask except [Link.list]

  may_reopen = after_pause and @session is not none
  @list() catch Problem(problem) {
    if not may_reopen or problem is not :closed(_) { fail problem }
    @list()
  }
}

fn Link.list(edit self) -> Listing {
  claim before Link.ask(_, line) {
    line == "show" and (Link.skip_earlier_output returned _ or greet returned true)
  }

  if @session is none {
    session = open(@command)
    is_caught_up = greet(session.terminal, @answer_time)
    @session = session
    if not is_caught_up { @skip_earlier_output(is_patient: false) }
  } else {
    @skip_earlier_output(@is_patient)
  }

  listing.parse(@ask("show"))
}

// Types one line, and returns the unit's answer. After a failure the unit may still have obeyed.
pub fn Link.type_line(edit self, line: Str) -> Text {
  require commands.can_be_typed(line)

  // Just that line is sent, once, and to the console that gave the latest listing. One that was
  // opened again could lead to another unit.
  claim before Link.exchange(_, sent, _, _) { sent == line }
  claim Link.exchange.calls.size == 1
  claim never uses open

  @ask(line)
}

fn Link.ask(edit self, line: Str) -> Text {
  start = Clock.monotonic()
  received = @exchange(line, @is_patient, so_far => is_answered(line, so_far))
  output = received.into_text() else fail Problem.garbled
  if line == "show" { @echoes = output.starts_with("show\n") }

  answer = @without_echo(line, output.trim_suffix(commands.prompt))
  if not commands.was_refused(line, answer) { @accepted_time += Clock.monotonic() - start }
  answer
}

// The line may have the prompt's text in it. That comes back in the console's echo, which may be
// wrapped into rows, and in the answer to an `echo`. So neither is a prompt until it's complete.
fn is_answered(line: Str, output: [u8]) -> Bool {
  if not ends_with_prompt(output) { return false }

  text = if commands.first_word(line) is ("echo", rest) { rest } else { "" }
  unwrapped = output.replace("\n", "")
  not "{line}{text}".bytes.starts_with(unwrapped) and not text.bytes.starts_with(unwrapped)
}

fn Link.without_echo(self, line: Str, output: Str) -> Text {
  if output.strip_prefix("{line}\n") is some(answer) { return answer }
  if not @echoes { return output }

  // An echo that's wrapped or masked has no known end, but it mustn't hide a refusal.
  rows = output.lines()
  refusal =
    rows.find_where(row => row.starts_with(commands.error_prefix) and not line.contains(row))
  rows[(refusal else return output)..].map(row => "{row}\n").join("")
}

fn ends_with_prompt(output: [u8]) -> Bool {
  output.strip_suffix(commands.prompt) is some(answer) and answer.last() is none | some('\n')
}

// Has the unit print a random word, and drops all that comes before it. A banner, or a late answer
// to an earlier `show`, then can't be taken for a fresh listing.
fn Link.skip_earlier_output(edit self, is_patient: Bool) {
  start = Clock.monotonic()
  marker = new_marker()
  ending = "{marker}\n{commands.prompt}"
  _ = @exchange(
    "echo {marker}",
    is_patient,
    output => output.ends_with(ending) and not output.ends_with("echo {ending}"),
  )

  @accepted_time += Clock.monotonic() - start
}

fn new_marker() -> Text { codec.hex(Random.bytes(8)) }

// Skips a new console's earlier output. Its program may discard what's typed as it starts, and
// needn't say when it's ready, so this asks again if no answer comes. Returns false if the console
// answers, but may still owe an answer to the last `echo`.
fn greet(terminal: net.ConnId, answer_time: Duration) -> Bool {
  claim before Net.write(_, sent) {
    last new_marker returned marker and sent == "echo {marker}\n".bytes
  }

  var markers = List<Text>(), output = List<u8>()
  for percent in greeting_waits {
    marker = new_marker()
    _ = tasks.limit_waits(answer_time, () => Net.write(terminal, "echo {marker}\n"))
    markers.push(marker)
    if read_next_answer(terminal, edit output, markers, answer_time * percent / 100) { break }
  }

  if answered_up_to(output, markers) == 0 { fail Problem.silent }

  // A unit that was only slow gets its full time for each of the others.
  while answered_up_to(output, markers) < markers.size {
    if not read_next_answer(terminal, edit output, markers, answer_time) { return false }
  }

  true
}

// Returns false if no later marker comes in time.
fn read_next_answer(
  terminal: net.ConnId,
  edit output: List<u8>,
  markers: [Text],
  limit: Duration,
) -> Bool {
  answered = answered_up_to(output, markers)
  tasks.limit_waits(limit, () => {
    while answered_up_to(output, markers) <= answered { _ = read_more(terminal, edit output) }
  }) catch :silent {
    return false
  }

  true
}

// Counts the markers as far as the latest that has been answered.
fn answered_up_to(output: [u8], markers: [Text]) -> Int {
  // A console may echo a line at any time, even in the middle of its answer to an earlier one.
  var answers = copy output.last_items(greeting_bytes)
  for marker in markers { answers = answers.replace("echo {marker}\n", "") }

  latest = markers.find_last_where(marker => answers.contains("{marker}\n{commands.prompt}"))
  if latest is some(index) { index + 1 } else { 0 }
}

fn Link.exchange(
  edit self,
  line: Str,
  is_patient: Bool,
  is_complete: fn([u8]) -> Bool,
) -> List<u8> {
  claim Net.write.calls.size <= 1

  terminal = @session?.terminal else panic("a listing is read first, and again after a failure")
  limit = if is_patient { @answer_time * most_answer_times } else { @answer_time }

  // A console that echoes takes no more of a long line until its output is read, so do both at
  // once. If the write fails, no answer comes, and the read reports that.
  var output = List<u8>()
  _ = tasks.limit_waits(limit, () => {
    tasks.all(
      () => read_until(terminal, edit output, @answer_time, is_complete),
      () => Net.write(terminal, "{line}\n"),
    )
  }) catch problem {
    @session = none
    fail problem
  }

  output
}

// Gives up after `answer_time` of silence, or once that time has passed and the answer is too big.
fn read_until(
  terminal: net.ConnId,
  edit output: List<u8>,
  answer_time: Duration,
  is_complete: fn([u8]) -> Bool,
) {
  due = Clock.monotonic() + answer_time
  var size = 0
  while not is_complete(output) {
    wait = if size > big_answer_bytes { due - Clock.monotonic() } else { answer_time }
    size += tasks.limit_waits(wait, () => read_more(terminal, edit output))
  }
}

// Returns how many bytes came. The terminal turns LF into CR LF, so that counts as one.
fn read_more(terminal: net.ConnId, edit output: List<u8>) -> Int {
  var chunk = List<u8>()
  match Net.read(terminal, edit chunk, 1 << 16) {
    :ok(_) => output.append(chunk.filter(byte => byte != '\r'))
    :timed_out | :canceled => fail Problem.silent
    :closed | :malformed => fail Problem.closed(output.utf8_lossy().lines().last() else "nothing")
  }

  chunk.replace("\r\n", "\n").size
}

// The child leads a session of its own, so neither Ctrl-C nor a hangup at the technician's terminal
// reaches it.
fn open(command: Command) -> Session {
  // In its usual modes, the kernel would silently shorten a line of over 4,095 bytes.
  var modes = exec.TerminalModes {}
  modes.set([:icanon, :echo, :isig, :iexten, :ixon], false)

  options = exec.Start {
    input: :terminal,
    output: :terminal,
    error: :terminal,
    terminal_modes: modes,
  }

  child = match exec.start(command, options) {
    :started(started) => started
    :not_runnable => fail Problem.not_runnable
    :failed(cause) => fail Problem.cannot_start(cause)
  }

  terminal = Exec.stream(child, :input) else panic("the child's input is a terminal")
  Session { child, terminal }
}
