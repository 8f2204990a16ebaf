// Keeps the work that a rollback takes away, as the copy `undone`.
import ./copies { undone_name }
import ./listing { Listing }
import ./screen { announce }
import ./state { Record, State, brief_time }

// Once the record's stage is `partway`, its `previous` is the work, and never changes again.
pub type Work { pub readonly record: Record, is_set_aside: Bool = false }

pub fn Work.new(take record: Record) -> Work {
  // An older release's rollback may have begun, so there's no work that's sure to be whole.
  if record.stage is :unknown {
    return Work { record: Record { ..record, previous: record.original, stage: :partway } }
  }

  Work { record }
}

// Call this with the listing that each attempt at a rollback plans from, before it types. Only the
// first can show the work, and a later run has to be able to tell.
pub fn Work.set_aside(edit self, state: State, current: Listing) {
  if @is_set_aside { return }
  if @record.stage is not :partway {
    @record = Record { ..@record, previous: current.text, change: "", stage: :partway }
  }

  // The rollback is waiting, so a disk that's slow or failing is left to `finish`.
  state.save(@record, brief_time) catch _ { return }
  if @is_worth_keeping() {
    state.replace_copy(undone_name, @record.previous, brief_time) catch _ { return }
  }

  @is_set_aside = true
}

// Call this when the rollback has ended, and before its record is removed.
pub fn Work.finish(self, state: State) {
  if @is_set_aside or not @is_worth_keeping() { return }
  state.replace_copy(undone_name, @record.previous) catch e {
    announce(state, "The copy `undone` couldn't be written, so it may be out of date: {e}")
  }
}

fn Work.is_worth_keeping(self) -> Bool {
  @record.stage is :partway and @record.previous != @record.original
}
