// Defines the terms of the heap's claims. None of this is compiled.

part of secretheap

// What holds between calls.

// The audit's meters have counted each opening that the memory system has, and no others.
spec fn SecretHeap.is_metered(self) -> Bool {
  @meters.page_count() == @vault.memory.pages.size and every number, page in @vault.memory.pages {
    @meters.openings_of(number) == page.times_opened
  }
}

// Each value has a place of its own, and every byte that isn't part of a value is zero.
pub spec fn SecretHeap.is_tidy(self) -> Bool {
  @are_places_taken() and @are_places_apart() and @is_blank_outside_values()
}

spec fn SecretHeap.is_blank_outside_values(self) -> Bool {
  every at, byte in @vault.memory.bytes {
    byte == 0 or any id: Id<Value> {
      @values.get(id) is some(value) and value.span.start <= at < value.span.start + value.size
    }
  }
}

spec fn SecretHeap.are_places_apart(self) -> Bool {
  every a: Id<Value> {
    every b: Id<Value> {
      if a != b and @values.get(a) is some(one) and @values.get(b) is some(other) {
        one.span.end <= other.span.start or other.span.end <= one.span.start
      }
    }
  }
}

// The bitmap refuses to mark a byte twice, so this is what keeps a new place off the others.
spec fn SecretHeap.are_places_taken(self) -> Bool {
  @layout.occupancy.free_in_page.size == @vault.memory.pages.size and every id: Id<Value> {
    if @values.get(id) is some(value) {
      value.span.end <= @vault.memory.bytes.size
        and every at in value.span.start..value.span.end { @layout.occupancy.is_taken(at) }
    }
  }
}

spec fn SecretHeap.has_no_stray_limits(self) -> Bool {
  every id: Id<Value> { @values.has(id) or @is_gone(id) }
}

// What the calls promise.

// The value that a handle refers to, or none if that has been freed or belongs to another heap.
spec fn SecretHeap.value_of(self, handle: Handle) -> read Value? {
  if handle.heap == @identity { @values.get(handle.id) } else { none }
}

spec fn SecretHeap.has(self, handle: Handle) -> Bool { @value_of(handle) is not none }

// A value's bytes, or none if it has been freed.
spec fn SecretHeap.contents(self, id: Id<Value>) -> [u8]? {
  value = try @values.get(id)
  if value.span.end > @vault.memory.bytes.size { return none }
  @vault.memory.bytes[value.span.start..value.span.start + value.size]
}

// The same by handle, so it's also none if that came from another heap.
pub spec fn SecretHeap.contents_of(self, handle: Handle) -> [u8]? {
  if @has(handle) { @contents(handle.id) } else { none }
}

// Whether there are the same values as before, with the same bytes, apart from one.
spec fn SecretHeap.has_contents_of(self, before: SecretHeap, except: Id<Value>?) -> Bool {
  every id: Id<Value> { id == except or @contents(id) == before.contents(id) }
}

// Whether there's a new value with these bytes, and the others are as they were before.
spec fn SecretHeap.has_added(self, before: SecretHeap, handle: Handle, bytes: [u8]) -> Bool {
  not before.values.has(handle.id)
    and @contents_of(handle) == bytes
    and @has_contents_of(before, except: handle.id)
}

// Whether each handle has a value of its own, whose bytes are the secret at the same position.
spec fn SecretHeap.holds_each(self, handles: [Handle], secrets: [List<u8>]) -> Bool {
  handles.size <= secrets.size and every at, handle in handles {
    @contents_of(handle) == secrets[at][..]
      and every earlier in 0..at { handles[earlier].id != handle.id }
  }
}

// Whether these values are new, and the others were only swept, or moved to make room.
spec fn SecretHeap.has_made_only(self, before: SecretHeap, handles: [Handle]) -> Bool {
  every id: Id<Value> {
    if is_named(handles, id) {
      not before.values.has(id) or before.is_due(id, @began_at)
    } else {
      @was_swept_or_moved(before, id)
    }
  }
}

// Whether the value has the limits that it had, and in a tidy heap the bytes, wherever it is now.
spec fn SecretHeap.keeps_value(self, before: SecretHeap, id: Id<Value>) -> Bool {
  @values.has(id) == before.values.has(id)
    and @keeps_limits(before, id)
    and @keeps_bytes(before, id)
}

spec fn is_zeros(bytes: [u8]) -> Bool {
  every byte in bytes { byte == 0 }
}

// Whether the value is what it was before, cut short or padded with zeros to this size.
spec fn SecretHeap.was_resized(self, before: SecretHeap, id: Id<Value>, size: Int) -> Bool {
  @contents(id) is some(bytes)
    and before.contents(id) is some(was)
    and bytes.size == size
    and every at, byte in bytes {
      byte == if at < was.size { was[at] } else { 0 }
    }
}

spec fn SecretHeap.is_blank(self, start: Int, end: Int) -> Bool {
  every at, byte in @vault.memory.bytes {
    if start <= at < end { byte == 0 }
  }
}

// Whether these values' pages were opened once since `before`, with this access, and no others. If
// the heap didn't have one of the values, it's whether none was opened.
spec fn SecretHeap.accessed_only(
  self,
  before: SecretHeap,
  handles: [Handle],
  access: Access,
) -> Bool {
  if every handle in handles { before.has(handle) } {
    @vault.opened_only(
      before.vault,
      handles.filter_map(handle => before.values.get(handle.id)?.span),
      access,
    )
  } else {
    identical(@vault, before.vault)
  }
}

spec fn shows_ended(report: [AuditEntry], handle: Handle) -> Bool {
  any entry in report { entry.handle == handle and entry.is_freed }
}

// What the calls promise about limits.

// Whether `began_at` is this call's one reading of the time. With no deadline, it may have none.
spec fn SecretHeap.was_timed(self, before: SecretHeap, lifetime: Duration?) -> Bool {
  current_instant.calls.size <= 1
    and ((any current_instant returned now { now == @began_at })
      or (lifetime is none and every id: Id<Value> { before.deadlines.of(id) is none }))
}

spec fn are_positive(lifetime: Duration?, uses: Int?) -> Bool {
  (if lifetime is some(length) { length > 0s }) and (if uses is some(count) { count > 0 })
}

// Whether the value has these limits, with its lifetime counted from the start of the call.
spec fn SecretHeap.has_limits(self, handle: Handle, lifetime: Duration?, uses: Int?) -> Bool {
  @uses_left.get(handle.id) == uses
    and if lifetime is some(length) {
      @deadlines.of(handle.id) == @began_at + length.micros()
    } else {
      @deadlines.of(handle.id) is none
    }
}

spec fn SecretHeap.is_due(self, id: Id<Value>, now: Instant) -> Bool {
  @deadlines.of(id) is some(deadline) and now >= deadline
}

spec fn SecretHeap.has_due(self, now: Instant) -> Bool {
  any id: Id<Value> { @is_due(id, now) }
}

spec fn SecretHeap.has_last_use(self, handles: [Handle]) -> Bool {
  any handle in handles { @uses_left.get(handle.id) == 1 }
}

spec fn SecretHeap.has_to_wipe(self, lent: [Handle], now: Instant) -> Bool {
  @has_due(now) or @has_last_use(lent)
}

// The value that a call which begins now would find.
spec fn SecretHeap.value_at(self, handle: Handle, now: Instant) -> read Value? {
  if @is_due(handle.id, now) { none } else { @value_of(handle) }
}

pub spec fn SecretHeap.has_at(self, handle: Handle, now: Instant) -> Bool {
  @value_at(handle, now) is not none
}

// The bytes that a call which begins now would find.
pub spec fn SecretHeap.contents_at(self, handle: Handle, now: Instant) -> [u8]? {
  if @is_due(handle.id, now) { none } else { @contents_of(handle) }
}

// How many more times a live value may be lent, or none if there's no limit.
pub spec fn SecretHeap.uses_of(self, handle: Handle) -> Int? { @uses_left.get(handle.id) }

// In a tidy heap, none of a value's bytes are left once it's gone.
spec fn SecretHeap.is_gone(self, id: Id<Value>) -> Bool {
  not @values.has(id) and @deadlines.of(id) is none and not @uses_left.has(id)
}

spec fn SecretHeap.keeps_limits(self, before: SecretHeap, id: Id<Value>) -> Bool {
  @deadlines.of(id) == before.deadlines.of(id) and @uses_left.get(id) == before.uses_left.get(id)
}

// Only a tidy heap promises this, since values might overlap in any other.
spec fn SecretHeap.keeps_bytes(self, before: SecretHeap, id: Id<Value>) -> Bool {
  if before.is_tidy() { @contents(id) == before.contents(id) }
}

spec fn SecretHeap.has_place_of(self, before: SecretHeap, id: Id<Value>) -> Bool {
  @values.has(id) == before.values.has(id)
    and if @values.get(id) is some(value) and before.values.get(id) is some(was) {
      value.span == was.span and value.size == was.size and value.group == was.group
    }
}

spec fn SecretHeap.is_untouched(self, before: SecretHeap, id: Id<Value>) -> Bool {
  @keeps_value(before, id) and @has_place_of(before, id)
}

// Whether the value is gone if it was due as the call began, and untouched if it wasn't.
spec fn SecretHeap.was_swept(self, before: SecretHeap, id: Id<Value>) -> Bool {
  if before.is_due(id, @began_at) { @is_gone(id) } else { @is_untouched(before, id) }
}

spec fn SecretHeap.has_swept_values(self, before: SecretHeap) -> Bool {
  every id: Id<Value> { @was_swept(before, id) }
}

// Like `was_swept`, for a call that may move the value to make room for another.
spec fn SecretHeap.was_swept_or_moved(self, before: SecretHeap, id: Id<Value>) -> Bool {
  if before.is_due(id, @began_at) { @is_gone(id) } else { @keeps_value(before, id) }
}

// Whether the call only wiped what was due, and changed nothing at all if nothing was.
spec fn SecretHeap.has_only_swept(self, before: SecretHeap) -> Bool {
  @has_swept_values(before) and (before.has_due(@began_at) or @is_unchanged(before))
}

// Whether the call changed no byte or lock and opened no page, other than to wipe what was due.
spec fn SecretHeap.has_vault_of_sweep(self, before: SecretHeap) -> Bool {
  if before.has_due(@began_at) {
    any SecretHeap.expire(swept) returned _ { identical(@vault, swept.vault) }
  } else {
    identical(@vault, before.vault)
  }
}

spec fn SecretHeap.is_unchanged(self, before: SecretHeap) -> Bool {
  identical(self, SecretHeap { ..before, began_at: @began_at })
}

// Whether an access swept, and then, unless it was refused, took one use from each of its values.
spec fn SecretHeap.has_lent(
  self,
  before: SecretHeap,
  handles: [Handle],
  edited: Id<Value>?,
) -> Bool {
  is_granted = every handle in handles { before.has_at(handle, @began_at) }
  every id: Id<Value> {
    if is_granted and is_named(handles, id) {
      @has_taken_use(before, id, is_edited: id == edited)
    } else {
      @was_swept(before, id)
    }
  }
}

spec fn is_named(handles: [Handle], id: Id<Value>) -> Bool {
  any handle in handles { handle.id == id }
}

// What their helpers promise.

// Whether each rule that holds between calls still does, if it did before.
spec fn SecretHeap.stays_sound(self, before: SecretHeap) -> Bool {
  (if before.is_metered() { @is_metered() })
    and (if before.is_tidy() { @is_tidy() })
    and (if before.has_no_stray_limits() { @has_no_stray_limits() })
}

// Whether the value is gone if that was its last use, and otherwise has one less, if they're
// limited. The rest of it is untouched, apart from the bytes of one that was edited.
spec fn SecretHeap.has_taken_use(self, before: SecretHeap, id: Id<Value>, is_edited: Bool) -> Bool {
  if before.uses_left.get(id) == 1 { return @is_gone(id) }

  @deadlines.of(id) == before.deadlines.of(id)
    and @has_place_of(before, id)
    and (is_edited or @keeps_bytes(before, id))
    and if before.uses_left.get(id) is some(count) {
      @uses_left.get(id) == count - 1
    } else {
      not @uses_left.has(id)
    }
}

// Whether there are the same values as before, and all but one have the places that they had.
spec fn SecretHeap.has_places_of(self, before: SecretHeap, except: Id<Value>?) -> Bool {
  every id: Id<Value> {
    if id == except { @values.has(id) == before.values.has(id) } else { @has_place_of(before, id) }
  }
}

// Whether this value is now at this span, and has the size that it had before.
spec fn SecretHeap.has_put(self, before: SecretHeap, id: Id<Value>, span: Span) -> Bool {
  @values.get(id) is some(value)
    and before.values.get(id) is some(was)
    and value.span == span
    and value.size == was.size
}

// Whether there are the same values as before, with the same sizes, wherever they are now.
spec fn SecretHeap.has_sizes_of(self, before: SecretHeap) -> Bool {
  every id: Id<Value> {
    @values.has(id) == before.values.has(id)
      and if @values.get(id) is some(value) and before.values.get(id) is some(was) {
        value.span.size() == was.span.size() and value.size == was.size
      }
  }
}

// Whether each byte is either zero or what it was before.
spec fn SecretHeap.has_only_wiped(self, before: SecretHeap) -> Bool {
  was = before.vault.memory.bytes
  @vault.memory.bytes.size == was.size
    and every at, byte in @vault.memory.bytes { byte == 0 or byte == was[at] }
}
