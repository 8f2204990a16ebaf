// What each change means, one address at a time. This is only for claims.
import ./config { Action, Address, Change, Config }

// What's at an address. An action that the unit wouldn't carry out leads to `refused`.
pub spec type Held = nothing | section | value(Text) | list(List<Text>) | refused

pub spec fn held(settings: Config, address: Address) -> Held {
  match settings.items.get(address) {
    none => :nothing
    some(:section) => :section
    some(:value(value)) => :value(value)
    some(:list(entries)) => :list(entries)
  }
}

pub spec fn after_action(found: Held, action: Action) -> Held {
  match (found, action) {
    (:nothing | :section, :make_section) => :section
    (:nothing | :value(_), :set(value)) => :value(value)
    (:nothing, :make_list) => :list([])
    (:list(_), :make_list) => found
    (:section | :value(_) | :list(_), :delete) => :nothing
    (:list(entries), :append(entry)) => :list(entries + [entry])
    (:list(entries), :insert(position, entry)) if position <= entries.size + 1 =>
      :list(entries[..position - 1] + [entry] + entries[position - 1..])
    (:list(entries), :remove(position)) if position <= entries.size =>
      :list(entries.without(position - 1))
    (:list(entries), :move(from, to)) if from <= entries.size and to <= entries.size => {
      others = entries.without(from - 1)
      :list(others[..to - 1] + [entries[from - 1]] + others[to - 1..])
    }
    else => :refused
  }
}

// A change leaves other addresses alone, except that a deleted section takes its contents along.
pub spec fn after_change(found: Held, address: Address, change: Change) -> Held {
  if address == change.address { return after_action(found, change.action) }
  if change.action is :delete and change.address.is_prefix_of(address) { :nothing } else { found }
}

pub spec fn after_actions(found: Held, actions: [Action]) -> Held {
  last = actions.last() else return found
  after_action(after_actions(found, actions[..actions.size - 1]), last)
}

pub proof fn actions_join(found: Held, first: [Action], second: [Action]) {
  claim after_actions(found, first + second) == after_actions(after_actions(found, first), second)
}

pub spec fn after_changes(start: Config, changes: [Change], address: Address) -> Held {
  last = changes.last() else return held(start, address)
  after_change(after_changes(start, changes[..changes.size - 1], address), address, last)
}

// When its turn comes, each change is in a section that exists, and suits its item.
pub spec fn are_accepted(start: Config, changes: [Change]) -> Bool {
  last = changes.last() else return true
  earlier = changes[..changes.size - 1]
  are_accepted(start, earlier)
    and has_section(start, earlier, last.address)
    and after_changes(start, changes, last.address) is not :refused
}

pub spec fn has_section(start: Config, changes: [Change], address: Address) -> Bool {
  section = config.parent(address) else return true
  after_changes(start, changes, section) is :section
}

pub proof fn start_is_accepted(start: Config, changes: [Change], count: Int) {
  require are_accepted(start, changes) and 0 <= count <= changes.size
  claim are_accepted(start, changes[..count])
}

// Changes to one item that don't delete it leave every other item alone.
pub proof fn one_item(start: Config, earlier: [Change], address: Address, added: [Change]) {
  require are_accepted(start, earlier) and has_section(start, earlier, address)
  require every change in added { change.address == address and change.action is not :delete }

  spec outcome = after_actions(after_changes(start, earlier, address), actions_of(added))

  require outcome is not :refused

  claim are_accepted(start, earlier + added)
  claim every other: Address {
    after_changes(start, earlier + added, other)
      == if other == address { outcome } else { after_changes(start, earlier, other) }
  }

  if not added.is_empty() {
    rest = added[..added.size - 1]
    prove actions_of(added)[..added.size - 1] == actions_of(rest)
    one_item(start, earlier, address, rest)
  }
}

pub spec fn actions_of(changes: [Change]) -> [Action] { changes.map(change => change.action) }
