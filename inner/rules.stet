// Defines the terms of the heap's claims. None of this is compiled.

part of secretheap

// What holds between calls.

// The audit's meters have counted each opening that the memory system has, and no others.
spec fn SecretHeap.is_metered(self) -> Bool {
  @meters.page_count() == @vault.memory.pages.size and every number, page in @vault.memory.pages {
    @meters.openings_of(number) == page.times_opened
  }
}

// Each value has a place of its own, and every byte that isn't part of a value is zero.
spec fn SecretHeap.is_tidy(self) -> Bool {
  @are_places_taken() and @are_places_apart() and @is_blank_outside_values()
}

spec fn SecretHeap.is_blank_outside_values(self) -> Bool {
  every at, byte in @vault.memory.bytes {
    byte == 0 or any id: Id<Value> {
      @values.get(id) is some(value) and value.span.start <= at < value.span.start + value.size
    }
  }
}

spec fn SecretHeap.are_places_apart(self) -> Bool {
  every a: Id<Value> {
    every b: Id<Value> {
      if a != b and @values.get(a) is some(one) and @values.get(b) is some(other) {
        one.span.end <= other.span.start or other.span.end <= one.span.start
      }
    }
  }
}

// The bitmap refuses to mark a byte twice, so this is what keeps a new place off the others.
spec fn SecretHeap.are_places_taken(self) -> Bool {
  @layout.occupancy.free_in_page.size == @vault.memory.pages.size and every id: Id<Value> {
    if @values.get(id) is some(value) {
      value.span.end <= @vault.memory.bytes.size
        and every at in value.span.start..value.span.end { @layout.occupancy.is_taken(at) }
    }
  }
}

// What the calls promise.

// The value that a handle refers to, or none if that has been freed or belongs to another heap.
spec fn SecretHeap.value_of(self, handle: Handle) -> read Value? {
  if handle.heap == @identity { @values.get(handle.id) } else { none }
}

spec fn SecretHeap.has(self, handle: Handle) -> Bool { @value_of(handle) is not none }

// A value's bytes, or none if it has been freed.
spec fn SecretHeap.contents(self, id: Id<Value>) -> [u8]? {
  value = try @values.get(id)
  if value.span.end > @vault.memory.bytes.size { return none }
  @vault.memory.bytes[value.span.start..value.span.start + value.size]
}

// The same by handle, so it's also none if that came from another heap.
pub spec fn SecretHeap.contents_of(self, handle: Handle) -> [u8]? {
  if @has(handle) { @contents(handle.id) } else { none }
}

// Whether there are the same values as before, with the same bytes, apart from one.
spec fn SecretHeap.has_contents_of(self, before: SecretHeap, except: Id<Value>?) -> Bool {
  every id: Id<Value> { id == except or @contents(id) == before.contents(id) }
}

// Whether there's a new value with these bytes, and the others are as they were before.
spec fn SecretHeap.has_added(self, before: SecretHeap, handle: Handle, bytes: [u8]) -> Bool {
  not before.values.has(handle.id)
    and @contents_of(handle) == bytes
    and @has_contents_of(before, except: handle.id)
}

// Whether the value is what it was before, cut short or padded with zeros to this size.
spec fn SecretHeap.was_resized(self, before: SecretHeap, id: Id<Value>, size: Int) -> Bool {
  @contents(id) is some(bytes)
    and before.contents(id) is some(was)
    and bytes.size == size
    and every at, byte in bytes {
      byte == if at < was.size { was[at] } else { 0 }
    }
}

spec fn SecretHeap.is_blank(self, start: Int, end: Int) -> Bool {
  every at, byte in @vault.memory.bytes {
    if start <= at < end { byte == 0 }
  }
}

// Whether these values' pages were opened once since `before`, with this access, and no others. If
// the heap didn't have one of the values, it's whether none was opened.
spec fn SecretHeap.accessed_only(
  self,
  before: SecretHeap,
  handles: [Handle],
  access: Access,
) -> Bool {
  if every handle in handles { before.has(handle) } {
    @vault.opened_only(
      before.vault,
      handles.filter_map(handle => before.values.get(handle.id)?.span),
      access,
    )
  } else {
    identical(@vault, before.vault)
  }
}

// What their helpers promise.

// Whether the same values are at the same places as before, with the same sizes, apart from one.
spec fn SecretHeap.has_places_of(self, before: SecretHeap, except: Id<Value>?) -> Bool {
  every id: Id<Value> {
    @values.has(id) == before.values.has(id)
      and if id != except
          and @values.get(id) is some(value)
          and before.values.get(id) is some(was) {
            value.span == was.span and value.size == was.size
          }
  }
}

// Whether this value is now at this span, and has the size that it had before.
spec fn SecretHeap.has_put(self, before: SecretHeap, id: Id<Value>, span: Span) -> Bool {
  @values.get(id) is some(value)
    and before.values.get(id) is some(was)
    and value.span == span
    and value.size == was.size
}

// Whether there are the same values as before, with the same sizes, wherever they are now.
spec fn SecretHeap.has_sizes_of(self, before: SecretHeap) -> Bool {
  every id: Id<Value> {
    @values.has(id) == before.values.has(id)
      and if @values.get(id) is some(value) and before.values.get(id) is some(was) {
        value.span.size() == was.span.size() and value.size == was.size
      }
  }
}

// Whether each byte is either zero or what it was before.
spec fn SecretHeap.has_only_wiped(self, before: SecretHeap) -> Bool {
  was = before.vault.memory.bytes
  @vault.memory.bytes.size == was.size
    and every at, byte in @vault.memory.bytes { byte == 0 or byte == was[at] }
}
