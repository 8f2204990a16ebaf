// Keeps the work that a rollback takes away, as the copy `undone`.
import ./commands
import ./config { Config, Item }
import ./copies { undone_name }
import ./listing { Listing }
import ./screen { announce }
import ./state { Record, State, brief_time }

// Once the record's stage is `partway`, its `previous` is the work, and never changes again.
pub type Work { pub readonly record: Record, is_inherited: Bool, is_set_aside: Bool = false }
  claim if @is_set_aside { @record.stage is :partway }

pub fn Work.of_this_run(take record: Record) -> Work { Work { record, is_inherited: false } }

pub fn Work.of_earlier_run(take record: Record) -> Work {
  // An older release left no `change` after a rollback that failed.
  if record.stage is :unknown and record.change.is_empty() { record.stage = :partway }
  Work { record, is_inherited: true }
}

// Call this with the listing that each attempt at a rollback plans from, before it types. Only the
// first can show the work, and a later run has to be able to tell.
pub fn Work.set_aside(edit self, state: State, current: Listing) {
  claim if (old self).record.stage is :partway {
    @record == (old self).record
  } else {
    @record.stage is :partway
      and (@record.previous == current.text or @record.previous == @record.original)
  }

  claim @record.original == (old self).record.original

  if @is_set_aside { return }
  if @record.stage is not :partway {
    is_whole = not @is_inherited or has_whole_trial(current.config, @record)
    if not is_whole and current.text != @record.original {
      announce(state, "The copy `undone` is left alone, since the unit may be half restored.")
    }

    previous = copy if is_whole { current.text } else { @record.original }
    @record = Record { ..@record, previous, change: "", stage: :partway }
  }

  // The rollback is waiting, so a disk that's slow or failing is left to `finish`.
  state.save(@record, brief_time) catch _ { return }
  if @is_worth_keeping() {
    state.replace_copy(undone_name, @record.previous, brief_time) catch _ { return }
  }

  @is_set_aside = true
}

// Call this when the rollback has ended, and before its record is removed.
pub fn Work.finish(self, state: State) {
  if @is_set_aside or not @is_worth_keeping() { return }
  state.replace_copy(undone_name, @record.previous) catch e {
    announce(state, "The copy `undone` couldn't be written, so it may be out of date: {e}")
  }
}

fn Work.is_worth_keeping(self) -> Bool {
  @record.stage is :partway and @record.previous != @record.original
}

// An earlier run may have begun a rollback that its record doesn't show, if its disk was failing or
// it was an older release. Then some of the trial's changes would be missing from the unit.
fn has_whole_trial(found: Config, record: Record) -> Bool {
  (original, previous) = (listing.parse(record.original), listing.parse(record.previous)) catch _ {
    return false
  }

  var with_line = copy previous.config
  if commands.parse(record.change) is some(change) {
    with_line.apply(change) catch _ {}
  }

  // The last line may never have taken effect. With an older release, it's as likely to have been
  // undone.
  was_missed = record.stage is :whole and has_changes(found, with_line, previous.config)
  has_changes(found, original.config, if was_missed { previous.config } else { with_line })
}

// Says whether nothing that differs between `from` and `to` is on its way back to `from`.
fn has_changes(found: Config, from: Config, to: Config) -> Bool {
  (from.items.keys() + to.items.keys()).all(address => {
    earlier: read Item? = from.items.get(address)
    later: read Item? = to.items.get(address)
    item: read Item? = found.items.get(address)

    // A value goes back in one step, so any third one is someone else's doing.
    earlier == later or item == later or (item is some(:value(_)) and item != earlier)
  })
}
