// Works out the changes that turn a configuration back into an earlier one.
import ./config { Action, Address, Change, Config, Item }
import ./lists

pub fn plan(current: Config, original: Config) -> List<Change> {
  claim has_parents_first(result, current, original)
  claim every change in result { is_needed(change, current, original) }

  // No section or value is forgotten.
  claim every address, _ in original.items { restores(result, address, current, original) }

  // Deletions come first, to free any name that has gone to another kind of item.
  var changes = deletions(current, original)

  addresses = original.addresses()
  for index, address in addresses {
    invariant has_parents_first(changes, current, original)
    invariant every change in changes { is_needed(change, current, original) }
    invariant every done in addresses[..index] { restores(changes, done, current, original) }

    changes.append(restore_item(address, current, original))
  }

  changes
}

// Each change is in a section that has been there all along, or that an earlier change has made.
spec fn has_parents_first(changes: [Change], current: Config, original: Config) -> Bool {
  every index, change in changes {
    if config.parent(change.address) is some(section) {
      is_kept(section, current, original) or does(changes[..index], section, :make_section)
    }
  }
}

// The change's item isn't already right, and is only deleted if it doesn't belong.
spec fn is_needed(change: Change, current: Config, original: Config) -> Bool {
  current.items.get(change.address) != original.items.get(change.address)
    and (change.action is not :delete or not is_kept(change.address, current, original))
}

// This says nothing of a list's entries, which `lists.edits` has a claim about.
spec fn restores(changes: [Change], address: Address, current: Config, original: Config) -> Bool {
  wanted = original.items.get(address) else return true
  current.items.get(address) == wanted or match wanted {
    :section => does(changes, address, :make_section)
    :value(value) => does(changes, address, :set(value))
    :list(_) => true
  }
}

spec fn does(changes: [Change], address: Address, action: Action) -> Bool {
  any change in changes { change.address == address and change.action == action }
}

// Deleting a section takes its contents along, so only the outermost additions are named.
fn deletions(current: Config, original: Config) -> List<Change> {
  claim every change in result { is_needed(change, current, original) }
  claim every change in result { is_in_kept_section(change.address, current, original) }

  var changes = List<Change>()
  for address in current.addresses() {
    if is_in_kept_section(address, current, original) and not is_kept(address, current, original) {
      changes.push(Change { address, action: :delete })
    }
  }

  changes
}

fn is_in_kept_section(address: Address, current: Config, original: Config) -> Bool {
  section = config.parent(address) else return true
  is_kept(section, current, original)
}

fn is_kept(address: Address, current: Config, original: Config) -> Bool {
  current.items.get(address) is some(item)
    and original.items.get(address) is some(wanted)
    and config.is_same_kind(item, wanted)
}

fn restore_item(address: Address, current: Config, original: Config) -> List<Change> {
  require original.items.has(address)
  claim every change in result {
    change.address == address and is_needed(change, current, original)
  }

  claim restores(result, address, current, original)

  found = current.items.get(address)
  wanted = original.items[address]
  if found == wanted { return [] }

  actions: List<Action> = match wanted {
    :section => [:make_section]
    :value(value) => [:set(value)]
    :list(entries) => match found {
      some(:list(found_entries)) => lists.edits(found_entries, entries)
      else => [Action.make_list] + lists.edits([], entries)
    }
  }

  actions.map(action => Change { address, action })
}
