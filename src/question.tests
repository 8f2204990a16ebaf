import server/scenarios { write_file }
import ./consoles { Echo, Habits }
import ./samples { mast }
import ./scenes { run_script, set_habits, skipped, unit_listing, with_mast }

with scenarios

test "a value that looks like the prompt doesn't end a listing" {
  expect Question.listing.is_answered("radio> ") and Question.listing.is_answered("end\nradio> ")
  expect not Question.listing.is_answered("motd = radio> ")
}

test "a command that was copied with its prompt is refused, however the console echoes it" {
  with_mast(() => {
    console = each("good", "serial")
    pair = "set radio/uplink/channel 149; set radio/uplink/security/key dry-socks"
    result = run_script("together radio> {pair}; confirm", console)
    expect result.stdout.ends_with("\nerror: not a command, try help\n{skipped}")
    expect result.exit_code == 1 and unit_listing() == mast

    expect run_script("together set motd radio> hello; confirm", console).exit_code == 0
    expect unit_listing().contains("\nmotd = radio> hello\n")
  })
}

// Some of these look like the console's own output, and the long one makes an echo wrap.
table Word | text: Str {
  prompt   | "radio>"
  error    | "error:"
  echo     | "echo"
  set      | "set motd"
  delete   | "delete nope"
  secret   | "secret"
  long     | "a-word-that-fills-a-row"
}

type Words = List<Word> where 1 <= it.size <= 5

fn expect_as_on_plain_unit(command: Str, echo: Echo) {
  line = "together {command}; set hostname a; confirm"
  with_mast(() => {
    plain = run_script(line)
    plain_listing = unit_listing()

    write_file("mast.cfg", mast)
    set_habits(Habits { first_prompt: :left_out, echo, pace: :bytes_at_a_time(each(1, 7, 1000)) })
    result = run_script(line, "custom")
    expect result.exit_code == plain.exit_code and unit_listing() == plain_listing

    // An echo that isn't exact may be shown too, ahead of the answer.
    expect result.stdout.ends_with(plain.stdout.cut('\n').1 else "")
    if echo is :silent | :exact { expect result.stdout == plain.stdout }
  })
}

test "a line ends as it does on the plain unit, however the console echoes or paces its output" (
  words: Words,
  echo: Echo,
) {
  expect_as_on_plain_unit(words.map(word => word.text).join(" "), echo)
}

test "neither an echo nor an echoed text is taken for the prompt, or hides or fakes a refusal" {
  command = each(
    "radio> delete dns",
    "echo radio> hello",
    "delete nope secret",
    "delete nope a-word-that-fills-a-row radio> x",
    "set motd a-word-that-fills-a-row error: x",
  )
  expect_as_on_plain_unit(command, each(Echo.all))
}
