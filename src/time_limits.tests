test "only an extended answer that isn't too big gets more than the answer time" {
  usual = TimeLimits { answer_time: 10s, is_extended: false }
  expect usual.next_wait(4s, 100) == 6s

  extended = TimeLimits { ..usual, is_extended: true }
  expect extended.next_wait(4s, 16_777_216) == 10s and extended.next_wait(97s, 100) == 3s
  expect extended.next_wait(4s, 16_777_217) == 6s
}
