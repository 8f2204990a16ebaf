// Works out the changes that turn a configuration back into an earlier one.
import diff
import ./config { Action, Address, Change, Config, Item }

pub fn plan(current: Config, original: Config) -> List<Change> {
  // Deletions come first, to free any name that has gone to another kind of item.
  var changes = deletions(current, original)

  // An address sorts before all those that begin with it, so a section precedes its contents.
  for address in original.items.keys().sorted() {
    for action in restoring_actions(current.items.get(address), original.items[address]) {
      changes.push(Change { address, action })
    }
  }

  changes
}

// Deleting a section takes its contents along, so only the outermost additions are named.
fn deletions(current: Config, original: Config) -> List<Change> {
  var changes = List<Change>()
  for address in current.items.keys() {
    is_outermost =
      config.parent(address).map(section => is_kept(section, current, original)) else true
    if is_outermost and not is_kept(address, current, original) {
      changes.push(Change { address, action: :delete })
    }
  }

  changes
}

fn is_kept(address: Address, current: Config, original: Config) -> Bool {
  current.items.get(address) is some(item)
    and original.items.get(address) is some(wanted)
    and config.is_same_kind(item, wanted)
}

fn restoring_actions(current: read Item?, original: Item) -> List<Action> {
  match original {
    :section => if current is some(:section) { [] } else { [:make_section] }
    :value(wanted) => if current is some(:value(value)) and value == wanted {
      []
    } else {
      [:set(wanted)]
    }
    :list(wanted) => match current {
      some(:list(entries)) => list_edits(entries, wanted)
      else => [Action.make_list] + list_edits([], wanted)
    }
  }
}

// Entries that are already in order stay put, and the insertions come before any removal. So the
// crew's firewall rule is never out of the list, even if the rollback is cut short while moving it.
fn list_edits(current: [Text], original: [Text]) -> List<Action> {
  var insertions = List<Action>(), removals = List<Action>()

  // Once the insertions are done, the list has one entry for each of these differences.
  for index, difference in diff.items(current, original) {
    match difference {
      :same(_, _) => {}
      :added(source) => insertions.push(:insert(index + 1, original[source]))
      :removed(_) => removals.push(:remove(index + 1 - removals.size))
    }
  }

  insertions + removals
}
