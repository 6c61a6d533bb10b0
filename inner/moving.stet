// Moves values within the region.

part of secretheap

// Slides the values around `at` aside until there's a gap of `size` bytes between those that were
// before it and those that were after. The region has to have that many bytes free, and `at` can't
// be inside a value. If this fails, nothing has moved.
fn SecretHeap.open_gap(edit self, at: Size, size: Size) -> Span fails HeapError {
  // The window ends up full, so each of its pages is needed and none is left to give back.
  window = @layout.occupancy.window_with_room(at, size)
  if not @vault.guard(window) { fail HeapError.lock_refused }

  var start = window.start, end = window.end
  for id in @values_between(window.start, at) {
    target = Span(start, @values.at(id).span.size())
    @slide(id, target)
    start = target.end
  }

  for id in reverse @values_between(at, window.end) {
    length = @values.at(id).span.size()
    end -= length
    @slide(id, Span(end, length))
  }

  Span { start, end }
}

// The values that start between two addresses, in order.
fn SecretHeap.values_between(self, start: Size, end: Size) -> List<Id<Value>> {
  var ids = List<Id<Value>>(), at = @layout.occupancy.next_taken(start, end)
  while at < end {
    id = @starting_at[at / grain]
    ids.push(id)
    at = @layout.occupancy.next_taken(@values.at(id).span.end, end)
  }

  ids
}

fn SecretHeap.slide(edit self, id: Id<Value>, target: Span) {
  source = @values.at(id).span
  if source == target { return }
  @vault.move(source, target)
  @move_out(id)
  @move_in(id, target)
}
