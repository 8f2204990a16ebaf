import ./commands

fn built_by(lines: Str) -> Config {
  var config = Config()
  for line in lines.split(';') {
    config.apply(commands.parse(line) else panic("a typo in a test"))
  }

  config
}

test "a value is replaced" {
  expect built_by("set a 1; set a 2").items.get(["a"]) is some(:value("2"))
}

test "making a section or a list again keeps its contents" {
  filled = "section a; list a/b; append a/b x"
  expect built_by("{filled}; section a; list a/b") == built_by(filled)
}

test "a section is deleted with all that's in it, and nothing else" {
  expect built_by("section a; section a/b; set a/b/c 1; set ab 2; delete a") == built_by("set ab 2")
}

test "a list is edited by position" {
  edited = built_by("list a; append a x; insert a 1 y; insert a 3 z; move a 1 3; remove a 1")
  expect edited.items.get(["a"]) is some(:list(["z", "y"]))
}

test "changes that make no sense are refused" {
  expect built_by(each("set a/b 1", "set a 1; section a/b")) fails :no_parent
  expect built_by("delete a") fails :missing
  expect built_by("append a x") fails :missing
  expect built_by("section a; set a 1") fails :wrong_kind
  expect built_by("set a 1; append a x") fails :wrong_kind
  expect built_by(
    "list a; append a x; " + each("insert a 3 y", "remove a 2", "move a 1 2")
  ) fails :bad_position
}
