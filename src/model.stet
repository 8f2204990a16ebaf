// What each change means, one address at a time. This is only for claims.
import ./config { Action, Address, Change, Config }

// What's at an address. An action that the unit wouldn't carry out leads to `refused`.
pub spec type Held = nothing | section | value(Text) | list(List<Text>) | refused

pub spec fn held(settings: Config, address: Address) -> Held {
  match settings.items.get(address) {
    none => :nothing
    some(:section) => :section
    some(:value(value)) => :value(value)
    some(:list(entries)) => :list(entries)
  }
}

pub spec fn after_action(found: Held, action: Action) -> Held {
  match (found, action) {
    (:nothing | :section, :make_section) => :section
    (:nothing | :value(_), :set(value)) => :value(value)
    (:nothing, :make_list) => :list([])
    (:list(_), :make_list) => found
    (:section | :value(_) | :list(_), :delete) => :nothing
    (:list(entries), :append(entry)) => :list(entries + [entry])
    (:list(entries), :insert(position, entry)) if position <= entries.size + 1 =>
      :list(entries[..position - 1] + [entry] + entries[position - 1..])
    (:list(entries), :remove(position)) if position <= entries.size =>
      :list(entries.without(position - 1))
    (:list(entries), :move(from, to)) if from <= entries.size and to <= entries.size => {
      others = entries.without(from - 1)
      :list(others[..to - 1] + [entries[from - 1]] + others[to - 1..])
    }
    else => :refused
  }
}

// A change leaves other addresses alone, except that a deleted section takes its contents along.
pub spec fn after_change(found: Held, address: Address, change: Change) -> Held {
  if address == change.address { return after_action(found, change.action) }
  if change.action is :delete and change.address.is_prefix_of(address) { :nothing } else { found }
}

pub spec fn after_actions(found: Held, actions: [Action]) -> Held {
  last = actions.last() else return found
  after_action(after_actions(found, actions[..actions.size - 1]), last)
}

pub proof fn actions_join(found: Held, first: [Action], second: [Action]) {
  claim after_actions(found, first + second) == after_actions(after_actions(found, first), second)
}
