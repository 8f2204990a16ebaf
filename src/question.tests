test "a value that looks like the prompt doesn't end a listing" {
  expect Question.listing.is_answered("radio> ") and Question.listing.is_answered("end\nradio> ")
  expect not Question.listing.is_answered("motd = radio> ")
}
