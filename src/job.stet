// The kernel stops a background job that reads its terminal, or writes to it after `stty tostop`.
// Neither signal can be caught, and a relay that's stopped rolls nothing back. So the task that
// wants the terminal waits for the foreground, while the others go on.
import exec
import io
import net
import tasks
import unix

// Nothing says when a job has moved between the foreground and the background.
const check_every = 200ms

const read_bytes = 4096

pub type Stream { pub readonly is_terminal: Bool, terminal: net.ConnId?, is_dev_tty: Bool = false }

// Each of these may open descriptors, so call it once.
pub fn input() -> Stream { open(:input, Terminal.is_terminal(:input)) }
pub fn output() -> Stream { open(:output, Terminal.is_terminal(:output)) }

fn open(stream: exec.Stream, is_terminal: Bool) -> Stream {
  if is_terminal and Exec.standard_stream(stream) is :ok(terminal) {
    // That one can block if the terminal is another user's, as after `su`. /dev/tty is open to all,
    // and is the same terminal if it has a foreground.
    if Exec.foreground(terminal) is :ok(_) and Exec.open_stream("/dev/tty", :both) is :ok(tty) {
      return Stream { is_terminal, terminal: tty.into_id(), is_dev_tty: true }
    }

    return Stream { is_terminal, terminal }
  }

  Stream { is_terminal, terminal: none }
}

// A read of a terminal may time out with nothing, so that the next one can check again.
pub fn Stream.read(self) -> Stdin.read {
  // `Stdin.read` looks for input, and then blocks every task until it has some. A terminal's input
  // can be gone by then: Ctrl-C discards it, and a pager takes it.
  claim if @is_terminal { Stdin.read never called }

  if not @is_terminal { return Stdin.read(read_bytes) }
  terminal = @terminal else return :closed

  // The job may be moved to the background during this wait, so that's checked after it.
  if Net.wait_for_any([terminal], []) is not :ready(_) { return :canceled }
  if is_in_background(terminal) {
    _ = tasks.sleep(check_every)
    return :timed_out
  }

  var bytes = List<u8>()
  match tasks.limit_waits(check_every, () => Net.read(terminal, edit bytes, read_bytes)) {
    :ok(_) => :ok(bytes)
    :timed_out | :canceled => :timed_out
    :closed | :malformed => :closed
  }
}

pub fn Stream.write(self, text: Str) {
  while @terminal is some(terminal) and stops_writers(terminal) {
    if tasks.sleep(check_every) is not :woke { return }
  }

  if @is_dev_tty and @terminal is some(terminal) {
    if Net.write(terminal, text) is not :sent { fail io.error("/dev/tty", :closed) }
  } else {
    io.write_stdout(text)
  }
}

fn stops_writers(terminal: net.ConnId) -> Bool {
  is_in_background(terminal) and Exec.modes(terminal) is :ok(modes) and modes.has(:tostop)
}

// A terminal that has hung up, or isn't this session's, has no foreground and stops nobody.
fn is_in_background(terminal: net.ConnId) -> Bool {
  Exec.foreground(terminal) is :ok(group) and group != unix.Process.identity().process_group
}
