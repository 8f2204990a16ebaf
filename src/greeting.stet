// Waits for a new console to be ready, and gets past all that it prints as it starts.
import codec
import net
import tasks
import ./commands
import ./connection { Connection, Problem }

// How long to wait after each `echo` that greets a console, in percent of the answer time. The last
// is typed just past half of it. There are few, since a slow unit has to answer them all.
const greeting_waits = [30, 25, 45]

// This much has room for every greeting's echo and answer. A banner before them can be any size.
const greeting_bytes = 1024

// A random word for the unit to `echo`, which no earlier output can have.
pub fn new_marker() -> Text { codec.hex(Random.bytes(8)) }

// Skips a new console's earlier output. Its program may discard what's typed as it starts, and
// needn't say when it's ready, so this asks again if no answer comes. Returns false if the console
// answers, but may still owe an answer to the last `echo`.
pub fn greet(connection: Connection, answer_time: Duration) -> Bool {
  claim before Net.write(_, sent) {
    last new_marker returned marker and sent == "echo {marker}\n".bytes
  }

  var markers = List<Text>(), output = List<u8>()
  for percent in greeting_waits {
    marker = new_marker()
    _ = tasks.limit_waits(answer_time, () => Net.write(connection.terminal, "echo {marker}\n"))
    markers.push(marker)
    if read_next_answer(connection, edit output, markers, answer_time * percent / 100) { break }
  }

  if answered_up_to(output, markers) == 0 { fail Problem.silent }

  // A unit that was only slow gets its full time for each of the others.
  while answered_up_to(output, markers) < markers.size {
    if not read_next_answer(connection, edit output, markers, answer_time) { return false }
  }

  true
}

// Returns false if no later marker comes in time.
fn read_next_answer(
  connection: Connection,
  edit output: List<u8>,
  markers: [Text],
  limit: Duration,
) -> Bool {
  answered = answered_up_to(output, markers)
  tasks.limit_waits(limit, () => {
    while answered_up_to(output, markers) <= answered { _ = connection.read_more(edit output) }
  }) catch :silent {
    return false
  }

  true
}

// Counts the markers as far as the latest that has been answered.
fn answered_up_to(output: [u8], markers: [Text]) -> Int {
  // A console may echo a line at any time, even in the middle of its answer to an earlier one.
  var answers = copy output.last_items(greeting_bytes)
  for marker in markers { answers = answers.replace("echo {marker}\n", "") }

  latest = markers.find_last_where(marker => answers.contains("{marker}\n{commands.prompt}"))
  if latest is some(index) { index + 1 } else { 0 }
}
