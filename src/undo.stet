// Works out the changes that turn a configuration back into an earlier one.
import diff
import ./config { Action, Address, Change, Config, Item }

pub fn plan(current: Config, original: Config) -> List<Change> {
  // Deletions come first, to free any name that has gone to another kind of item.
  var changes = deletions(current, original)

  // An address sorts before all those that begin with it, so a section precedes its contents.
  for address in original.items.keys().sorted() {
    for action in restoring_actions(current.items.get(address), original.items[address]) {
      changes.push(Change { address, action })
    }
  }

  changes
}

// Deleting a section takes its contents along, so only the outermost additions are named.
fn deletions(current: Config, original: Config) -> List<Change> {
  var changes = List<Change>()
  for address in current.items.keys() {
    is_outermost =
      config.parent(address).map(section => is_kept(section, current, original)) else true
    if is_outermost and not is_kept(address, current, original) {
      changes.push(Change { address, action: :delete })
    }
  }

  changes
}

fn is_kept(address: Address, current: Config, original: Config) -> Bool {
  current.items.get(address) is some(item)
    and original.items.get(address) is some(wanted)
    and config.is_same_kind(item, wanted)
}

fn restoring_actions(current: read Item?, original: Item) -> List<Action> {
  match original {
    :section => if current is some(:section) { [] } else { [:make_section] }
    :value(wanted) => if current is some(:value(value)) and value == wanted {
      []
    } else {
      [:set(wanted)]
    }
    :list(wanted) => match current {
      some(:list(entries)) => list_edits(entries, wanted)
      else => [Action.make_list] + list_edits([], wanted)
    }
  }
}

// Entries that are already in order stay put, so a firewall keeps most of its rules throughout.
fn list_edits(current: [Text], original: [Text]) -> List<Action> {
  var edits = List<Action>(), position = 1  // Everything before `position` has been restored.
  for difference in diff.items(current, original) {
    match difference {
      :same(_, _) => position += 1
      :removed(_) => edits.push(:remove(position))
      :added(index) => {
        edits.push(:insert(position, original[index]))
        position += 1
      }
    }
  }

  edits
}
