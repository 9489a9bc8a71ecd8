// A collection keeps the memory that it has grown to, however few items are left. So each one that
// fills and empties during a run has a Room beside it, and is trimmed before each item leaves.

// A collection may keep this many, so that a trickle of items never has to allocate.
const least_slots = 8

// How many items the collection is taken to have room for. Like the collection, it doubles.
pub type Room { slots: Int = least_slots }

pub fn Room.new() -> Room { Room {} }

pub inline fn Room.trim_deque<T>(edit self, edit items: Deque<T>) {
  if @should_shrink(items.size) { items.shrink_to_fit() }
}

pub inline fn Room.trim_heap<T>(edit self, edit items: Heap<T>) {
  if @should_shrink(items.size) { items.shrink_to_fit() }
}

pub inline fn Room.trim_map<K: Key, V>(edit self, edit items: Map<K, V>) {
  if @should_shrink(items.size) { items.shrink_to_fit() }
}

// Shrinking moves every item that's left, so it waits until only an eighth of the slots are in use.
// That's a power of two, so a collection that fills again grows through the same sizes as before.
inline fn Room.should_shrink(edit self, size: Size) -> Bool {
  while size > @slots { @slots *= 2 }
  if @slots == least_slots or size * 8 > @slots { return false }

  @slots = max(size, least_slots)
  true
}
