// Works out the insertions and removals that turn a list back into an earlier one.
import diff
import ./config { Action }
import ./model { after_actions }

type Mark = same | added | removed

// One entry of the two lists merged, as in a diff from the current one to the original.
data Row { mark: Mark, entry: Text }

// Entries that are already in order stay put.
pub fn edits(current: [Text], original: [Text]) -> List<Action> {
  // Every position exists when it's used, and the list ends up with just its old entries, in order.
  claim after_actions(:list(current), result) == :list(original)
  claim every action in result { action is :insert(_, _) | :remove(_) }

  // The insertions come before any removal. So the crew's firewall rule is never out of the list,
  // even if the rollback is cut short while moving it.
  claim every index in 1..result.size {
    if result[index - 1] is :remove(_) { result[index] is :remove(_) }
  }

  rows = checked(diff_rows(current, original), current, original)
  adding = insertions(rows)
  removing = removals(rows)
  proof model.actions_join(:list(current), adding, removing)
  adding + removing
}

fn diff_rows(current: [Text], original: [Text]) -> List<Row> {
  diff.items(current, original).map(difference => match difference {
    :same(index, _) => Row { mark: :same, entry: current[index] }
    :added(index) => Row { mark: :added, entry: original[index] }
    :removed(index) => Row { mark: :removed, entry: current[index] }
  })
}

// The library's diff isn't proved. If it's ever wrong, the whole list is replaced.
fn checked(take rows: List<Row>, current: [Text], original: [Text]) -> List<Row> {
  claim without(result, :added) == current and without(result, :removed) == original

  if leaves(rows, :added, current) and leaves(rows, :removed, original) { return rows }

  original.map(entry => Row { mark: :added, entry })
    + current.map(entry => Row { mark: :removed, entry })
}

fn leaves(rows: [Row], skipped: Mark, entries: [Text]) -> Bool {
  claim result == (without(rows, skipped) == entries)

  rows.filter(row => row.mark != skipped).map(row => row.entry) == entries
}

spec fn merged(rows: [Row]) -> [Text] { rows.map(row => row.entry) }

spec fn without(rows: [Row], skipped: Mark) -> [Text] {
  rows.filter(row => row.mark != skipped).map(row => row.entry)
}

fn insertions(rows: [Row]) -> List<Action> {
  claim after_actions(:list(without(rows, :added)), result) == :list(merged(rows))
  claim every action in result { action is :insert(_, _) }

  var actions = List<Action>()
  for index, row in rows {
    invariant after_actions(:list(without(rows, :added)), actions)
      == :list(merged(rows[..index]) + without(rows[index..], :added))

    if row.mark is :added { actions.push(:insert(index + 1, row.entry)) }
  }

  actions
}

fn removals(rows: [Row]) -> List<Action> {
  claim after_actions(:list(merged(rows)), result) == :list(without(rows, :removed))
  claim every action in result { action is :remove(_) }

  var actions = List<Action>()
  for index, row in rows {
    invariant without(rows[..index], :removed).size == index - actions.size
    invariant after_actions(:list(merged(rows)), actions)
      == :list(without(rows[..index], :removed) + merged(rows[index..]))

    if row.mark is :removed { actions.push(:remove(index + 1 - actions.size)) }
  }

  actions
}
