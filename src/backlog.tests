test "only what was waiting at the latest mark is early" {
  var backlog = Backlog<Int>()
  for item in 1..=2 {
    backlog.push(item)
    backlog.mark_early()
  }

  backlog.push(3)
  for expected in [(1, true), (2, true), (3, false)] { expect backlog.pop() == expected }
  expect backlog.pop() is none
}
