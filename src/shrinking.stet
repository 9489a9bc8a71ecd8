// Collections that give memory back as their items leave. A plain one keeps all that it has grown
// to, so use these for anything that fills and empties during a run.
//
// Other modules read the plain collection inside, but can only change it through these methods.

pub type ShrinkingDeque<T> { pub readonly deque: Deque<T> = Deque(), room: Room = Room {} }

pub fn ShrinkingDeque.new<T>() -> ShrinkingDeque<T> { ShrinkingDeque {} }

pub fn ShrinkingDeque.size(self) -> Size { @deque.size }

pub fn ShrinkingDeque.is_empty(self) -> Bool { @deque.is_empty() }

pub fn ShrinkingDeque.first(self) -> read T? { @deque.first() }

pub fn ShrinkingDeque.last(self) -> read T? { @deque.last() }

pub spec fn ShrinkingDeque.items(self) -> [T] { @deque.items() }

pub fn ShrinkingDeque.push_back(edit self, take item: T) { @deque.push_back(item) }

pub fn ShrinkingDeque.remove(edit self, at: Int) -> ignorable T {
  claim identical(result, (old self).items()[at])
    and identical(@items(), (old self).items().without(at))

  if @room.should_shrink(@deque.size) { @deque.shrink_to_fit() }
  @deque.remove(at)
}

pub type ShrinkingMap<K: Key, V> { pub readonly map: Map<K, V> = Map(), room: Room = Room {} }

pub fn ShrinkingMap.new<K: Key, V>() -> ShrinkingMap<K, V> { ShrinkingMap {} }

pub fn ShrinkingMap.set<K: Key + Plain, V>(edit self, key: K, take value: V) { @map[key] = value }

pub fn ShrinkingMap.swap_remove(edit self, key: K) -> V? {
  if @room.should_shrink(@map.size) { @map.shrink_to_fit() }
  @map.swap_remove(key)
}

pub type ShrinkingHeap<T> { pub readonly heap: Heap<T> = Heap(), room: Room = Room {} }

pub fn ShrinkingHeap.new<T>() -> ShrinkingHeap<T> { ShrinkingHeap {} }

pub fn ShrinkingHeap.push(edit self, take item: T, before: fn(T, T) -> Bool) {
  @heap.push(item, before)
}

pub fn ShrinkingHeap.pop(edit self, before: fn(T, T) -> Bool) -> T? {
  if @room.should_shrink(@heap.size) { @heap.shrink_to_fit() }
  @heap.pop(before)
}

// A collection may keep this many, so that a trickle of items never has to allocate.
const least_slots = 8

// How many items a collection is taken to have room for. Like the collection, it doubles.
type Room { slots: Int = least_slots }

// Shrinking moves every item that's left, so it waits until only an eighth of the slots are in use.
// That's a power of two, so a collection that fills again grows through the same sizes as before.
fn Room.should_shrink(edit self, size: Size) -> Bool {
  while size > @slots { @slots *= 2 }
  if @slots == least_slots or size * 8 > @slots { return false }

  @slots = max(size, least_slots)
  true
}
