test "entries that are in order stay put" {
  expect edits(["a", "b", "c", "d"], ["a", "x", "c", "d"]) == [:insert(3, "x"), :remove(2)]
}

test "after a wrong diff, the whole list is replaced" {
  wrong = [Row { mark: :same, entry: each("a", "b") }]
  expect checked(wrong, ["a"], ["b"])
    == [Row { mark: :added, entry: "b" }, Row { mark: :removed, entry: "a" }]
}
