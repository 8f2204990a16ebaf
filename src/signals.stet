// What each signal means. Any of them ends the input, and all but a hangup tell the relay to stop.
import sockets { SignalQueue }
import unix

// Left alone, each of these would end or suspend the relay with a change still on trial.
pub const caught_signals: List<unix.SignalKind> =
  unix.SignalKind.all.filter(kind => kind.can_be_received and kind is not :winch | :chld | :cont)

// What the signals that have been read so far add up to.
pub type Signals {
  pub readonly have_ended_input: Bool = false,
  pub readonly is_stop_waiting: Bool = false,
}

pub fn Signals.new() -> Signals { Signals {} }

pub fn Signals.add(edit self, signal: unix.SignalKind) {
  @have_ended_input = true
  if signal is not :hup { @is_stop_waiting = true }
}

// Adds all those that have arrived, without waiting.
pub fn Signals.read_all(edit self, queue: SignalQueue) {
  claim last SignalQueue.next returned none
  claim @is_stop_waiting == (old @is_stop_waiting or was_told_to_stop())

  while queue.next(0s) is some(signal) { @add(signal) }
}

// Says whether a signal to stop was waiting. It's then the caller's to act on.
pub fn Signals.take_stop(edit self) -> Bool { replace(edit @is_stop_waiting, false) }

pub spec fn was_told_to_stop() -> Bool {
  any SignalQueue.next(_, _) returned some(signal) { signal is not :hup }
}
