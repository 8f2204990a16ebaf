// A simulated radio unit, whose console is standard input and output. Its flash memory is a file
// that holds its listing, so its settings outlast a console session.
import io
import tasks
import ./commands
import ./config
import ./listing

const help = """
  show                      list the configuration
  set PATH VALUE            add or replace a value, as in: set radio/uplink/channel 44
  section PATH              add an empty section
  list PATH                 add an empty list
  delete PATH               delete a value, a list or a whole section
  append PATH ENTRY         add an entry to the end of a list
  insert PATH N ENTRY       add an entry at position N
  remove PATH N             remove the entry at position N
  move PATH N M             move the entry at position N to position M
  echo TEXT                 print the text

  """

// Answers commands until the input ends. Each takes `delay`, as on a slow serial line.
pub fn run(flash: Path, delay: Duration) {
  check_flash(flash)
  io.write_stdout(commands.prompt)

  var input = io.stdin()
  while input.read_line() is some(line) {
    _ = tasks.sleep(delay)
    io.write_stdout(answer(flash, line.utf8_lossy().trim()) + commands.prompt)
  }
}

// An earlier session may have died before its last change was synced. This finishes the job, so
// that the unit never lists a setting that a power cut would take back.
pub fn check_flash(flash: Path) {
  _ = listing.parse(io.read_text(flash))
  io.sync_parent(flash)
}

pub fn answer(flash: Path, line: Str) -> Text {
  match commands.first_word(line) {
    ("", _) => ""
    ("help", "") => help
    ("echo", text) => "{text}\n"
    ("show", "") => {
      stored = listing.parse(io.read_text(flash))
      listing.format(stored.serial, stored.config)
    }
    else => {
      change = commands.parse(line) else return "{commands.error_prefix}not a command, try help\n"
      store(flash, change) catch config.Refusal(refusal) {
        return "{commands.error_prefix}{refusal.message}\n"
      }

      ""
    }
  }
}

fn store(flash: Path, change: config.Change) {
  io.update(flash, contents => {
    stored = listing.parse((contents else fail io.error(flash, :missing)).utf8_lossy())
    var settings = copy stored.config
    settings.apply(change)
    listing.format(stored.serial, settings).into_bytes()
  })
}
