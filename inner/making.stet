// Makes new values.

part of secretheap

// Makes a value of zeros, with limits that have been checked. If this fails, nothing has changed.
fn SecretHeap.make_value(
  edit self,
  size: Size,
  group: Group,
  label: Str,
  deadline: Instant?,
  uses: Int?,
) -> Handle fails HeapError {
  claim @stays_sound(old self) and not (fails :limit_not_positive)
  claim if fails { identical(self, SecretHeap { ..old self, layout: @layout }) }
  claim if succeeds {
    @value_of(result)?.size == size and not (old @values).has(result.id)
  }

  claim if succeeds and (old self).is_tidy() { @contents_of(result) == repeated_byte(0, size) }

  claim if succeeds {
    every id: Id<Value> { id == result.id or @keeps_value(old self, id) }
  }

  claim if succeeds and (old self).has_no_stray_limits() {
    @deadlines.of(result.id) == deadline and @uses_left.get(result.id) == uses
  }

  needed = footprint(size)
  if needed > @free_bytes() { fail HeapError.allowance_used_up }
  place = place_new(edit @layout, needed, group, @vault.memory) else fail HeapError.lock_refused
  span = @prepare(place, needed)
  prove if (old self).is_tidy() { @is_tidy() and @has_contents_of(old self, except: none) }
  handle = @add_value(span, size, group, label)
  if deadline is some(instant) { @deadlines.set(handle.id, instant) }
  if uses is some(count) { @uses_left[handle.id] = count }
  handle
}

// Moves a secret into a new value of the same size.
fn SecretHeap.fill_from(edit self, handle: Handle, edit source: [u8]) fails HeapError {
  proved require @has(handle)

  claim succeeds and is_zeros(source) and @stays_sound(old self)
  claim @keeps_places(old self, except: none)
  claim if (old self).is_tidy() {
    @contents_of(handle) == old source and @has_contents_of(old self, except: handle.id)
  }

  // `write` would take a use, and could find that a very short lifetime is already over.
  @lend_to_edit(handle, (edit bytes) => bytes.copy_from(source))
  wipe_bytes(edit source)
}

// The span is outside every value, so the new one starts as zeros with no page opened.
fn SecretHeap.add_value(edit self, span: Span, size: Size, group: Group, label: Str) -> Handle {
  claim @stays_sound(old self) and not (old @values).has(result.id)
  claim if (old self).is_tidy() {
    @contents_of(result) == repeated_byte(0, size) and @has_contents_of(old self, except: result.id)
  }

  serial = @made_count
  @made_count += 1
  id = @values.add(Value { span, size, group, label, serial })
  @move_in(id, span)

  // The span was free, so it's clear of every other value.
  prove if (old self).is_tidy() {
    every other: Id<Value> {
      if (old @values).get(other) is some(value) {
        first = max(span.start, value.span.start)
        if first < value.span.end {
          (old @layout).occupancy.is_taken(first) and first >= span.end
        }
      }
    }
  }

  Handle { heap: @identity, id, serial }
}
