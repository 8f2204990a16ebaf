// Copies of the unit's configuration, which are kept by name in the state folder.
import io
import ./commands
import ./link { Link }
import ./listing { Listing }
import ./state { State }
import ./undo

const max_name_bytes = 64
const name_bytes = ascii_set_where(c => c is 'a'..='z' | 'A'..='Z' | '0'..='9' | '-' | '_')

// The relay keeps these two itself.
pub const before_name = "before"
pub const undone_name = "undone"

pub type Refusal =
  | bad_name
  | reserved
  | exists
  | missing
  | damaged(line_number: Int)
  | other_unit(serial: Text)

pub Refusal is Shown {
  fn text(self) -> LogLine {
    match self {
      :bad_name => "a name is 1 to {max_name_bytes} ASCII letters, digits, - and _"
      :reserved => "the relay keeps that copy itself"
      :exists => "there's already a copy with that name"
      :missing => "there's no copy with that name"
      :damaged(line_number) => "the copy is damaged or cut short at line {line_number}"
      :other_unit(serial) => "the copy is of another unit, {serial}"
    }
  }
}

fn is_name(text: Str) -> Bool {
  1 <= text.size <= max_name_bytes and text.bytes.all(byte => name_bytes.has(byte))
}

// Keeps a fresh listing, and returns the message that says so.
pub fn save(edit link: Link, state: State, name: Str) -> Text {
  if not is_name(name) { fail Refusal.bad_name }
  if name == before_name or name == undone_name { fail Refusal.reserved }

  current = link.read_listing(after_pause: true)
  state.add_copy(name, current.text) catch io.Error { reason: :exists, .. } { fail Refusal.exists }
  "Saved {name}."
}

// Returns a line for each copy, with its name and the time that it was written.
pub fn list(state: State) -> Text {
  found = state.list_copies().filter(entry => is_name(entry.name)).sorted_by(entry => entry.name)
  if found.is_empty() { return "No copies." }
  found.map(entry => "{entry.name}  {entry.written}").join("\n")
}

pub fn read(state: State, name: Str) -> Listing {
  if not is_name(name) { fail Refusal.bad_name }
  text = state.read_copy(name) else fail Refusal.missing
  listing.parse(text) catch e { fail Refusal.damaged(e.line_number) }
}

// The texts may differ, since a copy that's made by hand has its items in any order.
pub fn is_matched(wanted: Listing, current: Listing) -> Bool {
  current.serial == wanted.serial and current.config == wanted.config
}

pub fn check_unit(wanted: Listing, current: Listing) {
  if wanted.serial != current.serial { fail Refusal.other_unit(wanted.serial) }
}

pub fn already_matches(name: Str) -> Text { "The unit already matches {name}." }

// Returns the commands that a load would type now, for a message.
pub fn diff(edit link: Link, state: State, name: Str) -> Text {
  wanted = read(state, name)
  current = link.read_listing(after_pause: true)
  check_unit(wanted, current)
  if is_matched(wanted, current) { return already_matches(name) }
  commands.format_all(undo.plan(current.config, wanted.config))
}
