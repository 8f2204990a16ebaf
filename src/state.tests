import system { FakeDisk }

with Fs, Disk, FileInfo, FileControl = FakeDisk.new()

test "a save and a clear each outlast a power cut" (record: Record) {
  State.open("state").save(record)
  Disk.restart(0)
  expect State.open("state").load() == record

  State.open("state").clear()
  Disk.restart(0)
  expect State.open("state").load() is none
}

test "a folder has one user at a time" {
  _first = State.open("state")
  expect State.open("state") fails Problem(:in_use)
}

test "a damaged record isn't taken for a missing one" {
  state = State.open("state")
  io.save("state/trial.json", `{"original":`)
  expect state.load() fails Problem(:damaged("state/trial.json"))
}

test "a record that can't be read isn't taken for a missing one" {
  state = State.open("state")
  state.save(Record { original: "a", previous: "b", change: "c" })
  Fs.denied.push("state/trial.json")
  expect state.load() fails io.Error { reason: :denied, .. }
}

test "each line of the log has its time" {
  state = State.open("state")
  now = Clock.now()
  state.log("one\ntwo")
  expect io.read_text("state/log") == "{now} one\n{now} two\n"
}

test "a record isn't called saved or cleared once its folder has been moved or replaced" {
  state = State.open("state")
  record = Record { original: "a", previous: "b", change: "c" }
  state.save(record)
  io.rename("state", "moved")
  if each(false, true) {
    State.open("state").save(Record { ..record, original: "another's" })
  }

  expect state.clear() fails _
  expect state.save(record) fails _
  expect not io.exists("state") or io.read_text("state/trial.json").contains("another's")

  io.remove_tree("state")
  io.rename("moved", "state")
  state.clear()
  expect state.load() is none
}
