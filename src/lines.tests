fn meaning_of(text: [u8]) -> Meaning { parse(:whole(copy text)) }

test "only a first word of just `together` counts" {
  ordinary = each("togetherness a; b", "together;show", "Together show", "echo together")
  expect meaning_of(ordinary) == :single(ordinary)
  expect meaning_of("together  echo together ; togetherness")
    == :together(["echo together", "togetherness"])
}

test "a `together` line that isn't UTF-8 still has a text for the log" {
  expect meaning_of(concat([" together set a ", [0xff]]))
    == :malformed_together(:not_utf8, "together set a \u{fffd}")
  expect meaning_of(concat(["set a ", [0xff]])) == :malformed(:not_utf8)
}
