// Waits for the next thing that the relay has to act on.
import tasks

pub type Event = line(List<u8>) | keyboard_closed | time_up

pub type Inputs {
  events: Deque<Event> = Deque(),
  unfinished_line: List<u8> = [],
  is_reading: Bool = true,
}

pub fn Inputs.new() -> Inputs { Inputs {} }

// The deadline comes before lines that are waiting, so no amount of typing can put it off.
pub fn Inputs.next(edit self, deadline: MonotonicTime) -> Event {
  loop {
    time_left = deadline - Clock.monotonic()
    if time_left <= 0s { return :time_up }
    if @events.pop_front() is some(event) { return event }

    match tasks.limit_waits(time_left, () => Stdin.read(4096)) {
      :ok(bytes) => @add_typing(bytes)
      :timed_out | :canceled => {}
      :closed | :failed(_) | :malformed => @close_keyboard()
    }
  }
}

fn Inputs.add_typing(edit self, bytes: [u8]) {
  for byte in bytes {
    if byte == '\n' {
      @events.push_back(:line(replace(edit @unfinished_line, [])))
    } else {
      @unfinished_line.push(byte)
    }
  }
}

// An unfinished line is never passed on: "channel 1" may be the start of "channel 149".
fn Inputs.close_keyboard(edit self) {
  @is_reading = false
  @events.push_back(:keyboard_closed)
}
