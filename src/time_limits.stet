// How long to wait for one of the unit's answers.

const most_answer_times = 10
const big_answer_bytes = 16 << 20

// With `is_extended`, an answer gets more than `answer_time` for as long as it keeps arriving, and
// isn't too big.
pub data TimeLimits { answer_time: Duration, is_extended: Bool }

pub fn TimeLimits.in_all(self) -> Duration {
  if @is_extended { @answer_time * most_answer_times } else { @answer_time }
}

// How long to wait for more of an answer that has taken this long, and has this many bytes so far.
pub fn TimeLimits.next_wait(self, time_taken: Duration, size: Int) -> Duration {
  total = if size > big_answer_bytes { @answer_time } else { @in_all() }
  min(total - time_taken, @answer_time)
}
