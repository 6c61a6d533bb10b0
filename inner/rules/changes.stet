// What became of one value between `before` and now. The first three terms each say that one thing
// about it is the same, and the rest are built from those.

part of secretheap

// Whether it has the bytes that it had. Only a tidy heap promises this, since values might overlap
// in any other.
spec fn SecretHeap.keeps_bytes(self, before: SecretHeap, id: Id<Value>) -> Bool {
  if before.is_tidy() { @contents(id) == before.contents(id) }
}

// Whether it has the deadline and the uses that it had.
spec fn SecretHeap.keeps_limits(self, before: SecretHeap, id: Id<Value>) -> Bool {
  @deadlines.of(id) == before.deadlines.of(id) and @uses_left.get(id) == before.uses_left.get(id)
}

// Whether it has the span, the size and the group that it had, or is still not in the heap.
spec fn SecretHeap.keeps_place(self, before: SecretHeap, id: Id<Value>) -> Bool {
  @values.has(id) == before.values.has(id)
    and if @values.get(id) is some(value) and before.values.get(id) is some(was) {
      value.span == was.span and value.size == was.size and value.group == was.group
    }
}

// Rule 5. Whether it has its bytes and limits, though it may have moved.
spec fn SecretHeap.keeps_value(self, before: SecretHeap, id: Id<Value>) -> Bool {
  @values.has(id) == before.values.has(id)
    and @keeps_limits(before, id)
    and @keeps_bytes(before, id)
}

// The same, and it hasn't moved.
spec fn SecretHeap.is_untouched(self, before: SecretHeap, id: Id<Value>) -> Bool {
  @keeps_value(before, id) and @keeps_place(before, id)
}

// Rules 9 and 10. Whether the value is gone if it was due as the call began, and untouched if it
// wasn't.
spec fn SecretHeap.was_swept(self, before: SecretHeap, id: Id<Value>) -> Bool {
  if before.is_due(id, @began_at) { @is_gone(id) } else { @is_untouched(before, id) }
}

// Rules 9 and 10, for a call that makes or resizes a value, and so may move this one to make room.
spec fn SecretHeap.was_swept_or_moved(self, before: SecretHeap, id: Id<Value>) -> Bool {
  if before.is_due(id, @began_at) { @is_gone(id) } else { @keeps_value(before, id) }
}

// Rules 8 and 9. Whether the value is gone if that was its last use, and otherwise has one less, if
// they're limited. The rest of it is untouched, apart from the bytes of one that was edited.
spec fn SecretHeap.has_taken_use(self, before: SecretHeap, id: Id<Value>, is_edited: Bool) -> Bool {
  if before.uses_left.get(id) == 1 { return @is_gone(id) }

  @deadlines.of(id) == before.deadlines.of(id)
    and @keeps_place(before, id)
    and (is_edited or @keeps_bytes(before, id))
    and if before.uses_left.get(id) is some(count) {
      @uses_left.get(id) == count - 1
    } else {
      not @uses_left.has(id)
    }
}

// Rule 5. Whether the value is what it was before, cut short or padded with zeros to this size.
spec fn SecretHeap.was_resized(self, before: SecretHeap, id: Id<Value>, size: Int) -> Bool {
  @contents(id) is some(bytes)
    and before.contents(id) is some(was)
    and bytes.size == size
    and every at, byte in bytes {
      byte == if at < was.size { was[at] } else { 0 }
    }
}
