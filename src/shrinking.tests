type Fill = Int where 0 <= it <= 3000

// The collection grows or drains to each of the sizes in turn.
test "a collection's room follows its size, and shrinking moves few items" (sizes: List<Fill>) {
  var room = Room {}, size = 0, kept = 0, removed = 0, moved = 0
  for target in sizes {
    size = max(size, target)
    kept = max(kept, size)
    while size > target {
      if room.should_shrink(size) {
        kept = size
        moved += size
      }

      size -= 1
      removed += 1
      expect kept <= 8 * (size + 1) and moved * 3 <= removed
    }
  }
}
