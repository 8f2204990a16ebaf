// Waits for the next thing that the relay has to act on.
import net
import sockets { SignalQueue }
import tasks
import unix
import ./job

pub type Event = line(List<u8>) | caller(net.Conn) | keyboard_closed | interrupted | time_up

// Left alone, each of these would end or suspend the relay with a change still on trial.
pub const caught_signals: List<unix.SignalKind> =
  unix.SignalKind.all.filter(kind => kind.can_be_received and kind is not :winch | :chld | :cont)

// Where events come from, besides standard input.
pub data Sources { signals: read SignalQueue, listener: read net.Conn? }

pub type Inputs {
  keyboard: job.Stream,
  lines: Deque<List<u8>> = Deque(),

  // This is never passed on without its newline: "channel 1" may be the start of "channel 149".
  unfinished_line: List<u8> = [],
  caller: net.Conn? = none,
  is_interrupted: Bool = false,
  pub readonly has_keyboard: Bool,
  pub readonly has_dropped_typing: Bool = false,
}

pub fn Inputs.new(has_keyboard: Bool) -> Inputs { Inputs { keyboard: job.input(), has_keyboard } }

// The deadline comes before anything that's waiting, so no amount of typing can put it off. A
// canceled task gets the lines that were waiting, and then `:time_up`.
pub fn Inputs.next(edit self, sources: Sources, deadline: MonotonicTime) -> Event {
  // A line is given out only if the clock, read after the last wait, is short of the deadline.
  claim if result is :line(_) { last Clock.monotonic returned now and now < deadline }
  claim if result is :line(_) {
    after Inputs.gather(_, _, _) returned _ { Clock.monotonic called }
  }

  // No line or caller goes ahead of a signal to stop, whether that's been read or is still queued.
  claim if result is :line(_) | :caller(_) {
    not old @is_interrupted and not was_told_to_stop() and last SignalQueue.next returned none
  }

  // Nor is such a signal forgotten.
  claim if was_told_to_stop() { result is :interrupted or @is_interrupted }

  // No wait starts after the deadline, or is meant to outlast it by more than a quick look.
  claim before Inputs.gather(_, _, wait) {
    last Clock.monotonic returned now and now < deadline and wait <= max(deadline - now, 1ms)
  }

  had_keyboard = @has_keyboard
  var has_looked = false
  loop {
    while sources.signals.next(0s) is some(signal) { @add_signal(signal) }

    // A process that was held up wakes late, and a change would then start the period again.
    time_left = deadline - Clock.monotonic()
    if time_left <= 0s { return :time_up }
    if replace(edit @is_interrupted, false) { return :interrupted }
    if had_keyboard and not @has_keyboard { return :keyboard_closed }
    if @caller.take() is some(caller) { return :caller(caller) }
    if has_looked {
      if @lines.pop_front() is some(line) { return :line(line) }
      if tasks.is_canceled() { return :time_up }
    }

    // With lines waiting, only take a quick look for something more urgent.
    @gather(sources, if @lines.is_empty() { time_left } else { 1ms })
    has_looked = true
  }
}

spec fn was_told_to_stop() -> Bool {
  any SignalQueue.next(_, _) returned some(signal) { signal is not :hup }
}

// Takes note of any typing, signal or new caller.
fn Inputs.gather(edit self, sources: Sources, wait: Duration) {
  wants_typing = @has_keyboard and @lines.is_empty()
  (accepted, typing, signal) = tasks.race(
    () => accept_caller(sources),
    () => read_typing(@keyboard, wants_typing),
    () => sources.signals.next(wait),
  )

  match typing {
    :ok(bytes) => @add_typing(bytes)
    :timed_out | :canceled => {}
    :closed | :failed(_) | :malformed => @close_keyboard()
  }

  if signal is some(kind) { @add_signal(kind) }
  :ok(caller) = take accepted else return
  @caller = caller
}

fn Inputs.add_signal(edit self, signal: unix.SignalKind) {
  @close_keyboard()
  if signal is not :hup { @is_interrupted = true }
}

// Lines that were typed ahead are dropped. One could confirm the very change that cut the link.
fn Inputs.close_keyboard(edit self) {
  @lines.push_back(replace(edit @unfinished_line, []))
  if @lines.any(line => not line.trim().is_empty()) { @has_dropped_typing = true }
  @lines = Deque()
  @has_keyboard = false
}

fn accept_caller(sources: Sources) -> Net.accept {
  if sources.listener is some(listener) { return Net.accept(listener) }
  _ = tasks.sleep(forever)
  :canceled
}

fn read_typing(keyboard: job.Stream, is_wanted: Bool) -> Stdin.read {
  if is_wanted { return keyboard.read() }
  _ = tasks.sleep(forever)
  :canceled
}

fn Inputs.add_typing(edit self, bytes: [u8]) {
  for byte in bytes {
    if byte == '\n' {
      @lines.push_back(replace(edit @unfinished_line, []))
    } else {
      @unfinished_line.push(byte)
    }
  }
}
