// Waits for the next thing that the relay has to act on.
import net
import sockets { SignalQueue }
import tasks
import ./backlog { Backlog }
import ./cutter { Cutter, Line }
import ./job
import ./signals { Signals, was_told_to_stop }

// A line or a caller is early if it arrived before the latest change was reported. A line that
// doesn't come from a terminal never is, so that scripts can confirm.
pub type Event =
  | line(typed: Line, is_early: Bool)
  | caller(connection: net.Conn, is_early: Bool)
  | stdin_closed
  | stop(Stop)

pub table Stop | reason: Str {
  time_up      | "the trial ran out without a confirmation"
  interrupted  | "the relay was told to stop"
}

// In its usual modes, a terminal holds this many bytes, and silently drops the rest of a longer
// line.
pub const terminal_bytes = 4095

// How long to wait for what has already arrived, and for the rest of a paste that filled the
// terminal.
const quick_look = 1ms
const refill_time = 100ms

// Typing that never stops mustn't hold the relay up.
const read_ahead_time = 1s

// Where events come from, besides standard input.
pub data Sources { signal_queue: read SignalQueue, listener: read net.Conn? }

type StdinState =
  | open
  | read_to_end  // but lines from before the end may still be waiting
  | closed(has_dropped_typing: Bool)

pub type Inputs {
  stdin: job.Stream,
  stdin_state: StdinState,
  cutter: Cutter = Cutter(),
  lines: Backlog<Line> = Backlog(),
  callers: Backlog<net.Conn> = Backlog(),
  signals: Signals = Signals(),

  // Something early may still be unread, so everything counts as early for now.
  is_behind: Bool = false,
}

pub fn Inputs.new(reads_stdin: Bool) -> Inputs {
  Inputs { stdin: job.input(), stdin_state: if reads_stdin { :open } else { :closed(false) } }
}

// Says whether `next` may give out any more lines.
pub fn Inputs.is_stdin_open(self) -> Bool { @stdin_state is not :closed(_) }

pub fn Inputs.has_dropped_typing(self) -> Bool { @stdin_state is :closed(true) }

pub fn Inputs.is_terminal(self) -> Bool { @stdin.is_terminal }

// The deadline comes before anything that's waiting, so no amount of typing can put it off. A
// canceled task gets the lines that were waiting, and then `:time_up`.
pub fn Inputs.next(edit self, sources: Sources, deadline: MonotonicTime) -> Event {
  // A line is given out only if the clock, read after the last wait, is short of the deadline.
  claim if result is :line(_, _) { last Clock.monotonic returned now and now < deadline }
  claim if result is :line(_, _) {
    after Inputs.gather(_, _, _) returned _ { Clock.monotonic called }
  }

  // No line or caller goes ahead of a signal to stop, whether that's been read or is still queued.
  claim if result is :line(_, _) | :caller(_, _) {
    not (old self).signals.is_stop_waiting
      and not @signals.is_stop_waiting
      and not was_told_to_stop()
      and last SignalQueue.next returned none
  }

  // Nor is such a signal forgotten.
  claim if was_told_to_stop() { result is :stop(:interrupted) or @signals.is_stop_waiting }

  // No wait starts after the deadline, or is meant to outlast it by more than a quick look.
  claim before Inputs.gather(_, _, wait) {
    last Clock.monotonic returned now and now < deadline and wait <= max(deadline - now, 1ms)
  }

  was_open = @is_stdin_open()
  var has_looked = false
  loop {
    @signals.read_all(sources.signal_queue)
    if @is_stdin_open() and @is_typing_over() { @close_stdin() }

    // A process that was held up wakes late, and a change would then start the period again.
    time_left = deadline - Clock.monotonic()
    if @take_stop(time_left) is some(stop) { return :stop(stop) }
    if was_open and not @is_stdin_open() { return :stdin_closed }
    if @callers.pop() is some((caller, is_marked)) {
      return :caller(caller, is_marked or @is_behind)
    }

    if has_looked {
      if @lines.pop() is some((line, is_marked)) {
        return :line(line, (is_marked or @is_behind) and @stdin.is_terminal)
      }

      if tasks.is_canceled() { return :stop(:time_up) }
    }

    // With lines waiting, only take a quick look for something more urgent.
    @gather(sources, if @lines.is_empty() and not @is_behind { time_left } else { quick_look })
    has_looked = true
  }
}

// Looks for a reason to stop, as `next` does first. It doesn't wait, and leaves a hangup to `next`.
pub fn Inputs.look_for_stop(edit self, sources: Sources, deadline: MonotonicTime) -> Stop? {
  claim last SignalQueue.next returned none
  claim last Clock.monotonic returned now and (result is some(:time_up)) == (now >= deadline)
  claim (result is some(:interrupted) or (result is some(:time_up) and @signals.is_stop_waiting))
    == ((old self).signals.is_stop_waiting or was_told_to_stop())
  claim if result is none {
    @is_stdin_open() == (old self).is_stdin_open() and not @signals.is_stop_waiting
  }

  @signals.read_all(sources.signal_queue)
  if @signals.is_stop_waiting { @close_stdin() }
  @take_stop(deadline - Clock.monotonic())
}

fn Inputs.take_stop(edit self, time_left: Duration) -> Stop? {
  if time_left <= 0s { return :time_up }
  if @signals.take_stop() { :interrupted } else { none }
}

// Reads the signals that are waiting, and says whether any is one to stop. `next` won't report it.
pub fn Inputs.take_signal_to_stop(edit self, sources: Sources) -> Bool {
  claim result == ((old self).signals.is_stop_waiting or was_told_to_stop())
  claim last SignalQueue.next returned none

  @signals.read_all(sources.signal_queue)
  @signals.take_stop()
}

// Takes note of any typing, signal or new caller.
fn Inputs.gather(edit self, sources: Sources, wait: Duration) {
  wants_typing = @is_stdin_open() and @lines.is_empty()
  (accepted, typing, signal) = tasks.race(
    () => accept_caller(sources),
    () => read_typing(@stdin, wants_typing),
    () => sources.signal_queue.next(wait),
  )

  has_news = @add_arrivals(accepted, typing)
  if not has_news and signal is none and @lines.is_empty() { @is_behind = false }
  if signal is some(kind) { @signals.add(kind) }
}

// Marks all that has arrived by now as early. Call it just before a change is reported, with no
// wait between the two.
pub fn Inputs.mark_early(edit self, sources: Sources, deadline: MonotonicTime) {
  // While it's behind, reading further ahead would only fill the memory.
  if not @is_behind or @lines.is_empty() {
    @is_behind = not @read_ahead(deadline, () => accept_caller(sources))
  }

  @lines.mark_early()
  @callers.mark_early()
}

// Says whether such a line has been typed at a terminal, and not yet given out.
pub fn Inputs.has_typed_ahead(
  edit self,
  deadline: MonotonicTime,
  is_wanted: fn(Line) -> Bool,
) -> Bool {
  if not @stdin.is_terminal { return false }
  _ = @read_ahead(deadline, accept_nobody)
  @lines.any(is_wanted)
}

// Takes in the callers, and the typing at a terminal, that the kernel is holding. Returns false if
// they were still coming when it had to stop.
fn Inputs.read_ahead(edit self, deadline: MonotonicTime, accept: fn() -> Net.accept) -> Bool {
  give_up = min(Clock.monotonic() + read_ahead_time, deadline)
  var bytes_read = 0
  loop {
    wait = if bytes_read < terminal_bytes { quick_look } else { refill_time }
    if wait > give_up - Clock.monotonic() { return false }

    wants_typing = @stdin.is_terminal and @stdin_state is :open
    (accepted, typing, _) =
      tasks.race(accept, () => read_typing(@stdin, wants_typing), () => tasks.sleep(wait))

    if typing is :ok(bytes) { bytes_read += bytes.size }
    if not @add_arrivals(accepted, typing) { return true }
  }
}

// Returns false if both waits ended with nothing.
fn Inputs.add_arrivals(edit self, take accepted: Net.accept, typing: Stdin.read) -> Bool {
  match typing {
    :ok(bytes) => @cutter.cut(bytes, edit @lines)
    :timed_out | :canceled => {}
    :closed | :failed(_) | :malformed => @stdin_state = :read_to_end
  }

  :ok(caller) = take accepted else return typing is not :timed_out | :canceled
  @callers.push(caller)
  true
}

// The end of the input waits its turn behind the lines, but a hangup doesn't. A terminal that has
// hung up is no longer a terminal, even if no signal said so.
fn Inputs.is_typing_over(self) -> Bool {
  if @signals.have_ended_input { return true }
  if @lines.is_empty() { return @stdin_state is :read_to_end }
  @stdin.is_terminal and not Terminal.is_terminal(:input)
}

// Lines that were typed ahead are dropped. One could confirm the very change that cut the link.
fn Inputs.close_stdin(edit self) {
  @lines.push(@cutter.take_unfinished())
  @stdin_state = :closed(@lines.any(line => not line.is_blank()))
  @lines = Backlog()
}

fn accept_caller(sources: Sources) -> Net.accept {
  if sources.listener is some(listener) { Net.accept(listener) } else { accept_nobody() }
}

fn accept_nobody() -> Net.accept {
  _ = tasks.sleep(forever)
  :canceled
}

fn read_typing(stdin: job.Stream, is_wanted: Bool) -> Stdin.read {
  if is_wanted { return stdin.read() }
  _ = tasks.sleep(forever)
  :canceled
}
