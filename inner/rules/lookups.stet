// What a heap has at one time. The `pub` terms here, and `is_tidy`, are for the claims of
// proved.stet and of importers.

part of secretheap

// The value that a handle refers to, or none if that has been freed or belongs to another heap.
spec fn SecretHeap.value_of(self, handle: Handle) -> read Value? {
  if handle.heap == @identity { @values.get(handle.id) } else { none }
}

spec fn SecretHeap.has(self, handle: Handle) -> Bool { @value_of(handle) is not none }

// A value's bytes, or none if it has been freed.
spec fn SecretHeap.contents(self, id: Id<Value>) -> [u8]? {
  value = try @values.get(id)
  if value.span.end > @vault.memory.bytes.size { return none }
  @vault.memory.bytes[value.span.start..value.span.start + value.size]
}

// The same by handle, so it's also none if that came from another heap.
pub spec fn SecretHeap.contents_of(self, handle: Handle) -> [u8]? {
  if @has(handle) { @contents(handle.id) } else { none }
}

// How many more times a live value may be lent, or none if there's no limit.
pub spec fn SecretHeap.uses_of(self, handle: Handle) -> Int? { @uses_left.get(handle.id) }

spec fn SecretHeap.is_due(self, id: Id<Value>, now: Instant) -> Bool {
  @deadlines.of(id) is some(deadline) and now >= deadline
}

spec fn SecretHeap.has_due(self, now: Instant) -> Bool {
  any id: Id<Value> { @is_due(id, now) }
}

// The value that a call which begins now would find.
spec fn SecretHeap.value_at(self, handle: Handle, now: Instant) -> read Value? {
  if @is_due(handle.id, now) { none } else { @value_of(handle) }
}

pub spec fn SecretHeap.has_at(self, handle: Handle, now: Instant) -> Bool {
  @value_at(handle, now) is not none
}

// The bytes that a call which begins now would find.
pub spec fn SecretHeap.contents_at(self, handle: Handle, now: Instant) -> [u8]? {
  if @is_due(handle.id, now) { none } else { @contents_of(handle) }
}

// In a tidy heap, none of a value's bytes are left once it's gone.
spec fn SecretHeap.is_gone(self, id: Id<Value>) -> Bool {
  not @values.has(id) and @deadlines.of(id) is none and not @uses_left.has(id)
}

spec fn SecretHeap.is_blank(self, start: Int, end: Int) -> Bool {
  every at, byte in @vault.memory.bytes {
    if start <= at < end { byte == 0 }
  }
}

spec fn SecretHeap.has_last_use(self, handles: [Handle]) -> Bool {
  any handle in handles { @uses_left.get(handle.id) == 1 }
}

spec fn is_named(handles: [Handle], id: Id<Value>) -> Bool {
  any handle in handles { handle.id == id }
}

spec fn is_zeros(bytes: [u8]) -> Bool {
  every byte in bytes { byte == 0 }
}
