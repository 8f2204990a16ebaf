// The console program of the scenario tests, which leads to the unit in mast.cfg. The name that
// it's started by chooses its habits.
import io
import json { Json }
import tasks
import ./commands { prompt }
import ./samples { mast_named }
import ./unit

// With the defaults, it behaves as the simulated unit's own console does.
pub data Habits {
  banner: Text = "",
  start_ms: Int = 0,
  first_prompt: FirstPrompt = :when_ready,
  discards: Discarding = :nothing,

  echo: Echo = :silent,
  echoes_keys: Bool = false,  // as they come, even in the middle of an answer
  newline: Text = "\n",

  change_ms: Int = 0,
  listing_ms: Int = 0,
  answer_ms: Int? = none,  // a pause between each answer and its prompt
  pace: Pace = :at_once,

  idle_ms: Int? = none,   // it logs out after this long without typing
  lifetime: Int? = none,  // it obeys this many commands, and exits at the last
  quirk: Quirk? = none,
  setbacks: List<Setback> = [],  // these run on over all its sessions
  transcript: Transcript = :off,
}

pub Habits is Json

pub type FirstPrompt = at_once | when_ready | left_out
pub type Discarding = nothing | while_starting | whenever_busy

// How a line is repeated ahead of its answer.
pub type Echo =
  | silent
  | exact
  | wrapped  // starts a new row for each word that begins past column 21
  | masked   // hides the word "secret"

pub type Answer = greeting | echo | show | change

// Each simulated write also takes 2 ms.
pub type Pace =
  | at_once
  | bytes_at_a_time(Int)
  | in_pieces(slow_answer: Answer, pieces: Int, gap_ms: Int)

// What it does with the changes that have this first word or this whole line, or else with all.
pub data Quirk { only: Text? = none, reaction: Reaction }

pub type Reaction =
  | says(Text)  // and doesn't obey
  | counts      // only says how many changes it has been sent
  | garbles
  | replays  // begins its next answer with those to the last `echo` and `show`
  | obeys_and(Fault)

pub type Fault = dies | hangs | refuses

// The unit accepts this many changes, apart from deletions, and meets the next with the fault.
pub data Setback { accepted: Int, fault: Fault }

// What it notes in the file "transcript". Everything is each command, and "opened" for a session.
pub type Transcript = off | changes | everything

fn habits_of(name: Str) -> Habits {
  rename = "set hostname mast-4"
  match name {
    "good" => Habits {}
    "echoing" => Habits { echo: :exact, newline: "\r\n" }
    "serial" => Habits { echo: :exact, pace: :bytes_at_a_time(1) }
    "stale" => Habits { banner: mast_named("stale") }
    "slow" => Habits { change_ms: 2000 }
    "sleepy" => Habits { idle_ms: 1000 }
    "repeating" => quirky(:replays)
    "noisy" => quirky(:garbles)
    "flashy" => quirky(:says("\u{1b}[2Jcleared\n"))
    "counting" => quirky(:counts)
    "dying" => quirky(:obeys_and(:dies))
    "hanging" => quirky(:obeys_and(:hangs), "delete")
    "forgetful" => quirky(:says(""), "insert")
    "stubborn" => quirky(:says("error: the list is locked\n"), "insert")
    "cramped" => quirky(:says("error: no room\n"), "section radio/uplink")
    "picky" => quirky(:says("error: that name is taken\n"), rename, transcript: :changes)
    "deaf" => quirky(:says(""), rename, transcript: :changes)
    "custom" => json.decode<Habits>(io.read("habits"))
    else => panic("no such console")
  }
}

fn quirky(
  take reaction: Reaction,
  take only: Text? = none,
  transcript: Transcript = :off,
) -> Habits {
  Habits { quirk: Quirk { only, reaction }, transcript }
}

pub fn run(name: Str) -> u8 {
  serve(habits_of(name)) catch _ { return 1 }
  0
}

type FakeConsole {
  habits: Habits,
  typed: List<u8> = [],
  has_listed: Bool = false,
  line_count: Int = 0,
  change_count: Int = 0,
  accepted_since_setback: Int = 0,
  past_answers: List<Text> = [],  // to `echo` and `show`
  is_replay_due: Bool = false,
}

type SessionEnded {}

fn serve(take habits: Habits) {
  unit.check_flash("mast.cfg")
  var console = FakeConsole { habits }
  console.start()
  while console.read_line() is some(line) { console.respond(line) }
}

fn FakeConsole.start(edit self) {
  if @habits.transcript is :everything { io.append_lines("transcript", "opened\n") }
  @check_lifetime()

  if not @habits.banner.is_empty() { io.write_stdout(@habits.banner) }
  if @habits.first_prompt is :at_once { io.write_stdout(prompt) }
  @be_busy(@habits.start_ms, discards: @habits.discards is not :nothing)
  if @habits.first_prompt is :when_ready { io.write_stdout(prompt) }
}

fn FakeConsole.check_lifetime(self) {
  if @habits.lifetime == @line_count { fail SessionEnded {} }
}

fn FakeConsole.be_busy(edit self, ms: Int, discards: Bool) {
  tasks.limit_waits(Duration.from_ms(ms), () => {
    while @read_keys() {}
  })

  if discards { @typed.clear() }
}

fn FakeConsole.read_keys(edit self) -> Bool {
  :ok(bytes) = Stdin.read(1 << 16) else return false
  if @habits.echoes_keys { io.write_stdout(bytes) }
  @typed.extend(bytes)
  true
}

fn FakeConsole.read_line(edit self) -> Text? {
  idle_time = @habits.idle_ms.map(ms => Duration.from_ms(ms)) else forever
  while not @typed.has('\n') {
    if not tasks.limit_waits(idle_time, () => @read_keys()) { return none }
  }

  end = @typed.find_or_end('\n')
  line = @typed[..end].utf8_lossy()
  @typed.remove_range(0, end + 1)
  line
}

fn FakeConsole.respond(edit self, line: Str) {
  kind: Answer = match commands.first_word(line).0 {
    "echo" => if @has_listed { :echo } else { :greeting }
    "show" => :show
    else => :change
  }

  @note(line, kind)
  if kind is :change { pause(@habits.change_ms) }
  if kind is :show { pause(@habits.listing_ms) }
  if replace(edit @is_replay_due, false) { @replay() }

  answer = if kind is :change { @answer_change(line) } else { obey(line) }
  if kind is not :change { @past_answers.push(answer) }
  @check_lifetime()

  output = "{echo_of(line, @habits.echo)}{answer}".replace("\n", @habits.newline)
  ms = @habits.answer_ms else return @send(output + prompt, kind)
  @send(output, kind)
  @be_busy(ms, discards: @habits.discards is :whenever_busy)
  @send(prompt, kind)
}

fn FakeConsole.note(edit self, line: Str, kind: Answer) {
  @line_count += 1
  if kind is :change { @change_count += 1 }
  if kind is :show { @has_listed = true }
  if (@habits.transcript, kind) is (:everything, _) | (:changes, :change) {
    io.append_lines("transcript", "{line}\n")
  }
}

fn FakeConsole.replay(self) {
  for answer in @past_answers.last_items(2) {
    io.write_stdout(answer + prompt)
    pause(100)
  }
}

fn FakeConsole.answer_change(edit self, line: Str) -> Text {
  verb = commands.first_word(line).0
  if verb != "delete" and @next_setback() is some(fault) { return suffer(fault) }

  quirk = @habits.quirk else return obey(line)
  if quirk.only is some(only) and only != verb and only != line { return obey(line) }
  if quirk.reaction is :says(text) { return text }
  if quirk.reaction is :counts { return "this is change {@change_count}\n" }

  answer = obey(line)
  if quirk.reaction is :obeys_and(fault) { return suffer(fault) }
  if quirk.reaction is :garbles { io.write_stdout([0xff, '\n']) }
  @is_replay_due = quirk.reaction is :replays
  answer
}

// Returns the fault that this change meets, or else counts it as accepted.
fn FakeConsole.next_setback(edit self) -> Fault? {
  if @habits.setbacks.first()?.accepted != @accepted_since_setback {
    @accepted_since_setback += 1
    return none
  }

  @accepted_since_setback = 0
  fault = @habits.setbacks.remove(0).fault
  io.save("habits", json.encode(@habits))
  fault
}

fn obey(line: Str) -> Text { unit.answer("mast.cfg", line) }

fn suffer(fault: Fault) -> Text {
  if fault is :refuses { return "error: busy\n" }
  if fault is :hangs { _ = tasks.sleep(24h) }
  fail SessionEnded {}
}

fn echo_of(line: Str, echo: Echo) -> Text {
  match echo {
    :silent => ""
    :exact => "{line}\n"
    :wrapped => "{line.first_bytes(21)}{line[min(line.size, 21)..].replace(" ", " \r\n")}\n"
    :masked => "{line.replace("secret", "******")}\n"
  }
}

fn FakeConsole.send(self, output: [u8], kind: Answer) {
  match @habits.pace {
    :bytes_at_a_time(size) => for piece in output.chunks(size) { io.write_stdout(piece) }
    :in_pieces(slow_answer, pieces, gap_ms) if kind == slow_answer => for piece in 0..pieces {
      pause(gap_ms)
      io.write_stdout(output[output.size * piece / pieces..output.size * (piece + 1) / pieces])
    }
    else => io.write_stdout(output)
  }
}

fn pause(ms: Int) {
  if ms > 0 { _ = tasks.sleep(Duration.from_ms(ms)) }
}
