// A unit's nested configuration, and the changes that can be made to it.
import ./model { after_action, after_change, held }

// The names that lead from the top of a configuration to one item, as in radio/uplink/channel.
pub type Address = List<Text> where it.size > 0

pub type Item = section | value(Text) | list(List<Text>)

// A place in a list. The console counts from 1.
pub type Position = Int where it >= 1

pub type Action =
  | make_section
  | make_list
  | set(Text)
  | delete
  | append(Text)
  | insert(Position, Text)
  | remove(Position)
  | move(from: Position, to: Position)

pub data Change { address: Address, action: Action }

pub table Refusal | message: Str {
  no_parent       | "the parent section doesn't exist"
  missing         | "no such item"
  wrong_kind      | "that name belongs to another kind of item"
  bad_position    | "the list has no such position"
}

// Only the entries of a list have an order. The items of a section are told apart by their names.
pub type Config { pub readonly items: Map<Address, Item> = Map() }
  // Every item is at the top, or in a section that exists.
  claim every address, _ in @items {
    if parent(address) is some(section) { @items.get(section) is some(:section) }
  }

pub fn Config.new() -> Config { Config {} }

pub fn parent(address: Address) -> Address? {
  claim match result {
    some(section) => section.is_prefix_of(address) and section.size + 1 == address.size
    none => address.size == 1
  }

  if address.size == 1 { none } else { copy address[..address.size - 1] }
}

// Whether `address` is `outer`, or something inside it.
pub fn is_within(address: Address, outer: Address) -> Bool {
  claim result == outer.is_prefix_of(address)

  address.first_items(outer.size) == outer
}

pub table is_same_kind(first: Item, second: Item) -> Bool {
  :section  | :section  => true
  :value(_) | :value(_) => true
  :list(_)  | :list(_)  => true
  _         | _         => false
}

// Returns every item's address, in the order of a listing.
pub fn Config.addresses(self) -> List<Address> {
  claim every address in result { @items.has(address) }
  claim every address, _ in @items { result.has(address) }
  claim every index, address in result { not result[..index].has(address) }

  // A section comes before its contents.
  claim every index, address in result {
    if parent(address) is some(section) { result[..index].has(section) }
  }

  @items.keys().sorted()
}

pub fn Config.apply(edit self, change: Change) {
  // A change is refused only if its section is missing, or its action doesn't suit the item.
  claim succeeds
    == ((parent(change.address) is not some(section) or held(old self, section) is :section)
      and after_action(held(old self, change.address), change.action) is not :refused)

  claim every other: Address {
    found = held(old self, other)
    held(self, other) == if succeeds { after_change(found, other, change) } else { found }
  }

  address = change.address
  if parent(address) is some(section) and @items.get(section) is not some(:section) {
    fail Refusal.no_parent
  }

  match change.action {
    :make_section => @make(address, :section)
    :make_list => @make(address, :list([]))
    :set(value) => {
      @make(address, :value(value))
      @items[address] = :value(value)
    }
    :delete => {
      if not @items.has(address) { fail Refusal.missing }
      @items.retain((other, _) => not is_within(other, address))
    }
    :append(entry) => @change_list(address, (edit entries) => entries.push(entry))
    :insert(position, entry) => @change_list(address, (edit entries) => {
      if position > entries.size + 1 { fail Refusal.bad_position }
      entries.insert(position - 1, entry)
    })
    :remove(position) => @change_list(address, (edit entries) => {
      if position > entries.size { fail Refusal.bad_position }
      _ = entries.remove(position - 1)
    })
    :move(from, to) => @change_list(address, (edit entries) => {
      if max(from, to) > entries.size { fail Refusal.bad_position }
      entry = entries.remove(from - 1)
      entries.insert(to - 1, entry)
    })
  }
}

// Adds the item, unless one of its kind is there already.
fn Config.make(edit self, address: Address, take item: Item) {
  proved require if parent(address) is some(section) { @items.get(section) is some(:section) }

  match @items.get(address) {
    some(existing) => if not is_same_kind(existing, item) { fail Refusal.wrong_kind }
    none => @items[address] = item
  }
}

fn Config.change_list(edit self, address: Address, change: fn(edit List<Text>) fails Refusal) {
  edit item = @items.get(address) else fail Refusal.missing
  :list(entries) = edit item else fail Refusal.wrong_kind
  change(edit entries)
}
