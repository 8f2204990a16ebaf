// Works out the changes that turn a configuration back into an earlier one.
import ./config { Action, Address, Change, Config, Item }
import ./lists
import ./model { Held, actions_of, after_actions, after_changes, are_accepted, held }

pub fn plan(current: Config, original: Config) -> List<Change> {
  claim has_parents_first(result, current, original)
  claim every change in result { is_needed(change, current, original) }

  // The unit accepts every change, and then has exactly the original.
  claim are_accepted(current, result)
  claim every address: Address {
    after_changes(current, result, address) == held(original, address)
  }

  // Deletions come first, to free any name that has gone to another kind of item.
  var changes = deletions(current, original)

  addresses = original.addresses()
  for index, address in addresses {
    invariant has_parents_first(changes, current, original)
    invariant every change in changes { is_needed(change, current, original) }
    invariant every done in addresses[..index] {
      if original.items[done] is :section {
        is_kept(done, current, original) or does(changes, done, :make_section)
      }
    }

    invariant are_accepted(current, changes)
    invariant every other: Address {
      after_changes(current, changes, other)
        == if addresses[..index].has(other) {
          held(original, other)
        } else {
          kept(other, current, original)
        }
    }

    item_changes = restore_item(address, current, original)
    prove not addresses[..index].has(address)
    proof model.one_item(current, changes, address, item_changes)
    changes.append(item_changes)
  }

  changes
}

// Nothing calls this. Its claim is about the simulated unit's own code, and so doesn't depend on
// model.stet being right.
fn carry_out_plan(current: Config, original: Config) -> Config {
  // The unit refuses none of the plan, and ends up with the original.
  claim succeeds and result == original

  changes = plan(current, original)
  var settings = copy current
  for index, change in changes {
    invariant every address: Address {
      held(settings, address) == after_changes(current, changes[..index], address)
    }

    proof model.start_is_accepted(current, changes, index + 1)
    settings.apply(change)
  }

  settings
}

// Each change is in a section that has been there all along, or that an earlier change has made.
spec fn has_parents_first(changes: [Change], current: Config, original: Config) -> Bool {
  every index, change in changes {
    if config.parent(change.address) is some(section) {
      is_kept(section, current, original) or does(changes[..index], section, :make_section)
    }
  }
}

// The change's item isn't already right, and is only deleted if it doesn't belong.
spec fn is_needed(change: Change, current: Config, original: Config) -> Bool {
  current.items.get(change.address) != original.items.get(change.address)
    and (change.action is not :delete or not is_kept(change.address, current, original))
}

// What's left at an address once the deletions are done.
spec fn kept(address: Address, current: Config, original: Config) -> Held {
  if is_kept(address, current, original) { held(current, address) } else { :nothing }
}

pub spec fn does(changes: [Change], address: Address, action: Action) -> Bool {
  any change in changes { change.address == address and change.action == action }
}

// Deleting a section takes its contents along, so only the outermost additions are named.
fn deletions(current: Config, original: Config) -> List<Change> {
  claim every change in result { is_needed(change, current, original) }
  claim every change in result { is_in_kept_section(change.address, current, original) }
  claim are_accepted(current, result)
  claim every address: Address {
    after_changes(current, result, address) == kept(address, current, original)
  }

  var changes = List<Change>()
  addresses = current.addresses()
  for index, address in addresses {
    invariant every change in changes {
      addresses[..index].has(change.address) and not is_kept(change.address, current, original)
    }

    invariant every other: Address {
      after_changes(current, changes, other)
        == if is_deleted(other, changes) { :nothing } else { held(current, other) }
    }

    invariant every done in addresses[..index] {
      is_kept(done, current, original) or is_deleted(done, changes)
    }

    prove not addresses[..index].has(address)
    prove every inner: Address {
      if address.is_prefix_of(inner) and is_kept(inner, current, original) {
        is_kept(address, current, original)
      }
    } by {
      outer_is_kept(address, inner, current, original)
    }

    if is_in_kept_section(address, current, original) and not is_kept(address, current, original) {
      changes.push(Change { address, action: :delete })
    }
  }

  changes
}

spec fn is_deleted(address: Address, removed: [Change]) -> Bool {
  any change in removed { change.address.is_prefix_of(address) }
}

// An item is kept only if all the sections around it are.
proof fn outer_is_kept(outer: Address, inner: Address, current: Config, original: Config) {
  require outer.is_prefix_of(inner) and is_kept(inner, current, original)
  claim is_kept(outer, current, original)
  decreases inner.size

  if outer != inner and config.parent(inner) is some(section) {
    outer_is_kept(outer, section, current, original)
  }
}

fn is_in_kept_section(address: Address, current: Config, original: Config) -> Bool {
  section = config.parent(address) else return true
  is_kept(section, current, original)
}

fn is_kept(address: Address, current: Config, original: Config) -> Bool {
  current.items.get(address) is some(item)
    and original.items.get(address) is some(wanted)
    and config.is_same_kind(item, wanted)
}

fn restore_item(address: Address, current: Config, original: Config) -> List<Change> {
  require original.items.has(address)
  claim every change in result {
    change.address == address and is_needed(change, current, original)
  }

  claim every change in result { change.action is not :delete }
  claim after_actions(kept(address, current, original), actions_of(result))
    == held(original, address)

  found = current.items.get(address)
  wanted = original.items[address]
  if found == wanted { return [] }

  actions: List<Action> = match wanted {
    :section => [:make_section]
    :value(value) => [:set(value)]
    :list(entries) => match found {
      some(:list(found_entries)) => lists.edits(found_entries, entries)
      else => {
        filling = lists.edits([], entries)
        proof model.actions_join(:nothing, [:make_list], filling)
        [Action.make_list] + filling
      }
    }
  }

  changes = actions.map(action => Change { address, action })
  prove actions_of(changes) == actions
  changes
}
