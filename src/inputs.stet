// Waits for the next thing that the relay has to act on.
import sockets { SignalQueue }
import tasks
import unix

pub type Event = line(List<u8>) | keyboard_closed | interrupted | time_up

// Left alone, each of these would end or suspend the relay with a change still on trial.
pub const caught_signals: List<unix.SignalKind> = [:hup, :int, :term, :quit, :tstp]

pub type Inputs { events: Deque<Event> = Deque(), unfinished_line: List<u8> = [], is_reading: Bool }

pub fn Inputs.new(is_reading: Bool) -> Inputs { Inputs { is_reading } }

// The deadline comes before lines that are waiting, so no amount of typing can put it off. A
// canceled task gets the events that were waiting, and then `:time_up`.
pub fn Inputs.next(edit self, signals: SignalQueue, deadline: MonotonicTime) -> Event {
  loop {
    time_left = deadline - Clock.monotonic()
    if time_left <= 0s { return :time_up }

    // With lines waiting, only take a quick look for something more urgent.
    @gather(signals, if @events.is_empty() { time_left } else { 1ms })
    if @events.pop_front() is some(event) { return event }
    if tasks.is_canceled() { return :time_up }
  }
}

fn Inputs.gather(edit self, signals: SignalQueue, wait: Duration) {
  wants_typing = @is_reading and @events.is_empty()
  (typing, signal) = tasks.race(() => read_typing(wants_typing), () => signals.next(wait))

  match typing {
    :ok(bytes) => @add_typing(bytes)
    :timed_out | :canceled => {}
    :closed | :failed(_) | :malformed => @close_keyboard(:keyboard_closed)
  }

  if signal is some(kind) {
    // Lines that were typed ahead are dropped. One could confirm the very change that cut the link.
    @events.retain(event => event is not :line(_))
    @close_keyboard(if kind is :hup { :keyboard_closed } else { :interrupted })
  }
}

fn read_typing(is_wanted: Bool) -> Stdin.read {
  if is_wanted { return Stdin.read(4096) }
  _ = tasks.sleep(forever)
  :canceled
}

fn Inputs.add_typing(edit self, bytes: [u8]) {
  for byte in bytes {
    if byte == '\n' {
      @events.push_back(:line(replace(edit @unfinished_line, [])))
    } else {
      @unfinished_line.push(byte)
    }
  }
}

// An unfinished line is never passed on: "channel 1" may be the start of "channel 149".
fn Inputs.close_keyboard(edit self, take cause: Event) {
  @is_reading = false
  @events.push_back(cause)
}
