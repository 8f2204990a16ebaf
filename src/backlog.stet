// A queue that knows which of its items came early.

pub type Backlog<T> {
  items: Deque<T>,
  early_count: Size = 0,  // these are at the front
}

pub fn Backlog.new() -> Backlog<T> { Backlog { items: Deque() } }

pub fn Backlog.is_empty(self) -> Bool { @items.is_empty() }

pub fn Backlog.any(self, is_wanted: fn(T) -> Bool) -> Bool { @items.any(item => is_wanted(item)) }

pub fn Backlog.push(edit self, take item: T) { @items.push_back(item) }

// Marks all that's waiting now.
pub fn Backlog.mark_early(edit self) { @early_count = @items.size }

// Returns the oldest item, and whether it was marked.
pub fn Backlog.pop(edit self) -> (T, Bool)? {
  item = try @items.pop_front()
  is_early = @early_count > 0
  if is_early { @early_count -= 1 }
  (item, is_early)
}
