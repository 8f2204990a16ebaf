// The link to the unit, which reads listings and types lines, and opens the console as it's needed.
import exec
import net
import ./commands
import ./connection { Connection, Problem }
import ./greeting
import ./listing { Listing }
import ./question { Answer, Question }
import ./time_limits { TimeLimits }

pub type Link {
  command: Command,
  answer_time: Duration,
  is_patient: Bool = false,
  connection: Connection? = none,
  is_greeted: Bool = false,
  echoes: Bool = false,

  // How long the unit has spent on the commands that it accepted, apart from greetings.
  pub readonly accepted_time: Duration = 0s,
}

pub fn Link.new(take command: Command, answer_time: Duration) -> Link {
  Link { command, answer_time }
}

// From now on, an answer that's still arriving gets more time, except while a console is opened.
pub fn Link.be_patient(edit self) { @is_patient = true }

// Asks for a new listing. This opens the console if it's new, or was closed after a failure. A
// console may also log out while it's idle, so `after_pause` opens one again that's found closed.
pub fn Link.read_listing(edit self, after_pause: Bool = false) -> Listing {
  // Nothing is cached: the listing is the unit's answer to a `show` that this call typed.
  claim if succeeds {
    last Link.ask(_, asked) returned answer and asked is :listing and result.text == answer.text
  }

  claim never uses Link.ask except [Link.list]

  may_reopen = after_pause and @connection is not none
  @list() catch Problem(problem) {
    if not may_reopen or problem is not :closed(_) { fail problem }
    @list()
  }
}

fn Link.list(edit self) -> Listing {
  claim before Link.ask(_, question) {
    question is :marker(_)
      or (question is :listing
        and (Link.skip_earlier_output returned _ or greeting.greet returned true))
  }

  if @connection is none { @connect() } else { @skip_earlier_output() }
  answer = @ask(:listing)

  // `show` is too short to be wrapped, and has nothing to mask.
  @echoes = answer.had_exact_echo
  listing.parse(answer.text)
}

fn Link.connect(edit self) {
  // Opening a console gets no extra time, even in a rollback.
  claim before Connection.exchange(_, _, limits, _) { not limits.is_extended }

  connection = Connection.open(@command)
  @is_greeted = greeting.greet(connection, @answer_time)
  @connection = connection
  if not @is_greeted {
    @skip_earlier_output()
    @is_greeted = true
  }
}

// A banner, or a late answer to an earlier `show`, mustn't be taken for a fresh listing.
fn Link.skip_earlier_output(edit self) { _ = @ask(:marker(greeting.new_marker())) }

// Types one line, and returns the unit's answer. After a failure the unit may still have obeyed.
pub fn Link.type_line(edit self, line: Str) -> Text {
  require commands.can_be_typed(line)

  // Just that line is sent, once, and to the console that gave the latest listing. One that was
  // opened again could lead to another unit.
  claim before Link.exchange(_, sent, _) { sent == line }
  claim Link.exchange.calls.size == 1
  claim never uses Connection.open

  @ask(:command(line, @echoes)).text
}

fn Link.ask(edit self, question: Question) -> Answer {
  claim before Link.exchange(_, sent, _) { question is not :listing or sent == "show" }

  line = question.line()
  start = Clock.monotonic()
  answer = question.find_answer(@exchange(line, output => question.is_answered(output)))
  if not commands.was_refused(line, answer.text) { @accepted_time += Clock.monotonic() - start }
  answer
}

fn Link.exchange(edit self, line: Str, is_complete: fn([u8]) -> Bool) -> List<u8> {
  claim Net.write.calls.size <= 1

  connection = @connection else panic("a listing is read first, and again after a failure")
  connection.exchange(line, @time_limits(), is_complete) catch problem {
    @connection = none
    fail problem
  }
}

fn Link.time_limits(self) -> TimeLimits {
  TimeLimits { answer_time: @answer_time, is_extended: @is_patient and @is_greeted }
}
