// Console programs for scenario tests. Each leads to the unit in mast.cfg, and is started by its
// name.
import io
import json { Json }
import tasks
import ./commands { prompt }
import ./samples { mast }
import ./unit

pub type Behavior =
  | good
  | echoing    // repeats what's typed, and ends lines with CR LF
  | serial     // repeats what's typed, and sends a byte every 2 ms
  | stale      // begins with a listing that's left over from an earlier session
  | repeating  // after a change, first repeats its answers to the last `echo` and `show`
  | noisy      // garbles its answer to a change
  | flashy     // answers a change with an escape sequence
  | slow       // takes 2 s over each change
  | forgetful  // accepts `insert`, and does nothing
  | counting   // only says how many changes it has been sent
  | stubborn   // refuses `insert`
  | cramped    // refuses `section radio/uplink`
  | picky      // refuses `set hostname mast-4`, and notes each change in the file "transcript"
  | deaf       // the same, but accepts that command and does nothing
  | hanging    // obeys `delete`, and then stops answering
  | dying      // exits after obeying any change
  | sleepy     // logs out after 1 s without typing
  | brief      // obeys as many commands as the file "lifetime" says, and exits at the last
  | paced      // has the `Pace` in the file "pace"
  | styled     // has the `Style` in the file "style"
  | flaky      // has the `Setbacks` in the file "setbacks", over all its sessions
  | custom     // has the `Habits` in the file "habits"

pub type FirstPrompt = at_once | when_ready | left_out
pub type Discarding = nothing | while_starting | whenever_busy

pub data Habits {
  start_ms: Int,
  answer_ms: Int,
  first_prompt: FirstPrompt = :when_ready,
  discards: Discarding = :nothing,
  echoes: Bool = false,
}

pub Habits is Json

pub type Answer = greeting | echo | show | change

// One kind of answer comes in pieces, each after a gap, and with its echo.
pub data Pace { slow_answer: Answer, pieces: Int, gap_ms: Int }

pub Pace is Json

pub type Echo =
  | silent
  | exact
  | wrapped  // starts a new row for each word that begins past column 21
  | masked   // hides the word "secret"

// The console sends its output this many bytes at a time.
pub data Style { echo: Echo, piece_bytes: Int }

pub Style is Json

pub type Fault = dies | hangs | refuses

// The unit accepts this many changes, apart from deletions, and meets the next with the fault.
pub data Setback { accepted: Int, fault: Fault }

// It takes `delay_ms` over each listing and each change, including one that meets a fault.
pub data Setbacks { delay_ms: Int, left: List<Setback> }

pub Setbacks is Json

pub fn run(name: Str) -> u8 {
  serve(Behavior.from_name(name) else panic("no such console")) catch _ { return 1 }
  0
}

fn serve(behavior: Behavior) {
  unit.check_flash("mast.cfg")
  if behavior is :brief { return serve_briefly() }
  if behavior is :paced { return serve_at(json.decode<Pace>(io.read("pace"))) }
  if behavior is :styled { return serve_in(json.decode<Style>(io.read("style"))) }
  if behavior is :flaky {
    return serve_through(json.decode<Setbacks>(io.read("setbacks")))
  }

  if behavior is :custom { return serve_with(json.decode<Habits>(io.read("habits"))) }
  if behavior is :stale { io.write_stdout(mast.replace("mast-3", "stale")) }
  io.write_stdout(prompt)

  var input = io.stdin(), change_count = 0, answers = List<Text>(), was_change = false
  idle_time = if behavior is :sleepy { 1s } else { forever }
  while tasks.limit_waits(idle_time, () => input.read_line()) is some(bytes) {
    line = bytes.utf8_lossy()
    verb = commands.first_word(line).0
    is_change = verb is not "show" | "echo"
    if is_change { change_count += 1 }
    if behavior is :slow and is_change { _ = tasks.sleep(2s) }
    if behavior is :picky | :deaf and is_change { io.append_lines("transcript", "{line}\n") }
    if behavior is :repeating and was_change { repeat(answers.last_items(2)) }

    answer: Text = match (behavior, verb) {
      (:forgetful, "insert") => ""
      (:stubborn, "insert") => "error: the list is locked\n"
      (:cramped, _) if line == "section radio/uplink" => "error: no room\n"
      (:picky, _) if line == "set hostname mast-4" => "error: that name is taken\n"
      (:deaf, _) if line == "set hostname mast-4" => ""
      (:flashy, _) if is_change => "\u{1b}[2Jcleared\n"
      (:counting, _) if is_change => "this is change {change_count}\n"
      (:echoing, _) => "{line}\n{unit.answer("mast.cfg", line)}".replace("\n", "\r\n")
      else => unit.answer("mast.cfg", line)
    }

    if behavior is :noisy and is_change { io.write_stdout([0xff, '\n']) }
    if behavior is :dying and is_change { return }
    if behavior is :hanging and verb == "delete" { _ = tasks.sleep(24h) }
    if behavior is :serial {
      write_in_pieces("{line}\n{answer}{prompt}", 1)
    } else {
      io.write_stdout(answer + prompt)
    }

    if not is_change { answers.push(answer) }
    was_change = is_change
  }
}

// Each simulated write takes 2 ms.
fn write_in_pieces(text: Str, piece_bytes: Int) {
  for piece in text.bytes.chunks(piece_bytes) { io.write_stdout(piece) }
}

// Notes each session and each command in the file "transcript".
fn serve_briefly() {
  lifetime = io.read_text("lifetime").to_int() else panic("the test writes a number")
  io.append_lines("transcript", "opened\n")

  var input = io.stdin(), answer = ""
  for _ in 0..lifetime {
    io.write_stdout(answer + prompt)
    line = (input.read_line() else return).utf8_lossy()
    io.append_lines("transcript", "{line}\n")
    answer = unit.answer("mast.cfg", line)
  }
}

fn serve_at(pace: Pace) {
  var input = io.stdin(), has_listed = false
  while input.read_line() is some(bytes) {
    line = bytes.utf8_lossy()
    kind: Answer = match commands.first_word(line).0 {
      "echo" => if has_listed { :echo } else { :greeting }
      "show" => :show
      else => :change
    }

    if kind is :show { has_listed = true }
    output = "{line}\n{unit.answer("mast.cfg", line)}{prompt}".into_bytes()
    (pieces, gap_ms) = if kind == pace.slow_answer { (pace.pieces, pace.gap_ms) } else { (1, 0) }
    for piece in 0..pieces {
      _ = tasks.sleep(Duration.from_ms(gap_ms))
      io.write_stdout(output[output.size * piece / pieces..output.size * (piece + 1) / pieces])
    }
  }
}

fn serve_in(style: Style) {
  var input = io.stdin()
  while input.read_line() is some(bytes) {
    line = bytes.utf8_lossy()
    echo: Text = match style.echo {
      :silent => ""
      :exact => "{line}\n"
      :wrapped => "{line.first_bytes(21)}{line[min(line.size, 21)..].replace(" ", " \r\n")}\n"
      :masked => "{line.replace("secret", "******")}\n"
    }

    write_in_pieces("{echo}{unit.answer("mast.cfg", line)}{prompt}", style.piece_bytes)
  }
}

fn serve_through(take setbacks: Setbacks) {
  var input = io.stdin(), accepted = 0
  while input.read_line() is some(bytes) {
    line = bytes.utf8_lossy()
    verb = commands.first_word(line).0
    if verb != "echo" { _ = tasks.sleep(Duration.from_ms(setbacks.delay_ms)) }

    is_counted = verb is not "show" | "echo" | "delete"
    if not is_counted or setbacks.left.first()?.accepted != accepted {
      if is_counted { accepted += 1 }
      io.write_stdout(unit.answer("mast.cfg", line) + prompt)
      continue
    }

    fault = setbacks.left.remove(0).fault
    io.save("setbacks", json.encode(setbacks))
    accepted = 0
    match fault {
      :dies => return
      :hangs => _ = tasks.sleep(24h)
      :refuses => io.write_stdout("error: busy\n{prompt}")
    }
  }
}

fn serve_with(habits: Habits) {
  if habits.first_prompt is :at_once { io.write_stdout(prompt) }
  var waiting = typing_during(habits.start_ms, habits.echoes)
  if habits.discards is not :nothing { waiting.clear() }
  if habits.first_prompt is :when_ready { io.write_stdout(prompt) }

  loop {
    while not waiting.has('\n') { waiting.add(read_typing(habits.echoes) else return) }
    (line, rest) = waiting.cut('\n')

    // The pause comes before the prompt, so that an echo can land in the middle of the answer.
    io.write_stdout(unit.answer("mast.cfg", line))
    waiting = "{rest else ""}{typing_during(habits.answer_ms, habits.echoes)}"
    if habits.discards is :whenever_busy { waiting.clear() }
    io.write_stdout(prompt)
  }
}

fn typing_during(ms: Int, echoes: Bool) -> Text {
  var typed = ""
  tasks.limit_waits(Duration.from_ms(ms), () => {
    while read_typing(echoes) is some(text) { typed.add(text) }
  })

  typed
}

fn read_typing(echoes: Bool) -> Text? {
  :ok(bytes) = Stdin.read(4096) else return none
  if echoes { io.write_stdout(bytes) }
  bytes.utf8_lossy()
}

fn repeat(answers: [Text]) {
  for answer in answers {
    io.write_stdout(answer + prompt)
    _ = tasks.sleep(100ms)
  }
}
