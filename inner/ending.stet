// Ends values, and wipes what they leave. However one ends, it goes the same way.

part of secretheap

// Begins a call that makes values. It sweeps, refuses a limit of zero or less, and returns their
// deadline if they have a lifetime.
fn SecretHeap.sweep_and_check_limits(edit self, lifetime: Duration?, uses: Int?) -> Instant?
    fails HeapError {
  var deadline: Instant? = none
  if lifetime is some(length) { deadline = @sweep_and_check_lifetime(length) } else { @sweep() }
  if uses is some(count) and count <= 0 { fail HeapError.limit_not_positive }
  deadline
}

// Sweeps, refuses a lifetime of zero or less, and returns its deadline. One reading of the clock
// serves for both the sweep and the deadline.
fn SecretHeap.sweep_and_check_lifetime(edit self, lifetime: Duration) -> Instant fails HeapError {
  now = current_instant()
  _ = @expire(now)
  if lifetime <= 0s { fail HeapError.limit_not_positive }
  now + lifetime.micros()
}

fn SecretHeap.expire(edit self, now: Instant) -> Size {
  claim @stays_sound(old self) and @began_at == now
  claim @has_only_swept(old self)
  claim result == old @values.size() - @values.size()

  @began_at = proof_only(now)
  var count = 0
  while @deadlines.first() is some((deadline, id)) and deadline <= now {
    invariant @stays_sound(old self) and count == old @values.size() - @values.size()
    invariant (old self).has_due(now) or @is_unchanged(old self)
    invariant every other: Id<Value> {
      @is_untouched(old self, other) or ((old self).is_due(other, now) and @is_gone(other))
    }

    @end_value(id, :expired((now - deadline) * 1us))
    count += 1
  }

  count
}

// Takes one use from each value, however often it's named, and ends those that have no more.
fn SecretHeap.take_uses(edit self, lent: [Handle]) {
  claim @stays_sound(old self)
  claim every id: Id<Value> {
    if is_named(lent, id) {
      @has_taken_use(old self, id, is_edited: false)
    } else {
      @is_untouched(old self, id)
    }
  }

  claim if not (old self).has_last_use(lent) { identical(@vault, old @vault) }

  if @uses_left.is_empty() { return }
  var taken = Set<Id<Value>>()
  for done, Handle { id, .. } in lent {
    invariant @stays_sound(old self)
    invariant (old self).has_last_use(lent) or identical(@vault, old @vault)
    invariant every other: Id<Value> {
      if taken.has(other) {
        @has_taken_use(old self, other, is_edited: false)
      } else {
        @is_untouched(old self, other)
      }
    }

    invariant every other: Id<Value> {
      taken.has(other) == (is_named(lent[..done], other) and (old @uses_left).has(other))
    }

    left = @uses_left.get(id) else continue
    if not taken.add(id) { continue }
    if left > 1 { @uses_left[id] = left - 1 } else { @end_value(id, :used_up) }
  }
}

fn SecretHeap.free_each(edit self, ids: [Id<Value>]) -> Size {
  claim @stays_sound(old self)
  claim every id: Id<Value> {
    if ids.has(id) { @is_gone(id) } else { @is_untouched(old self, id) }
  }

  for done, id in ids {
    invariant @stays_sound(old self)
    invariant every other: Id<Value> {
      if ids[..done].has(other) { @is_gone(other) } else { @is_untouched(old self, other) }
    }

    @end_value(id, :freed)
  }

  ids.size
}

// Wipes the value, and unlocks any page that's left empty.
fn SecretHeap.end_value(edit self, id: Id<Value>, ending: Ending) {
  claim @stays_sound(old self) and @is_gone(id) and @values.size() == old @values.size() - 1
  claim (old @values).get(id) is some(value) and @is_blank(value.span.start, value.span.end)
  claim every other: Id<Value> { other == id or @is_untouched(old self, other) }

  span = @values.at(id).span
  @wipe(span)
  @freed.push(@audit_entry(id, ending))
  @move_out(id)
  _ = @values.remove(id)
  @deadlines.remove(id)
  @uses_left.swap_remove(id)
  prove if (old self).is_tidy() { @is_tidy() and @has_contents_of(old self, except: id) }
  @give_back_empty_pages(span)
}

fn SecretHeap.wipe(edit self, span: Span) {
  claim if (old self).is_metered() { @is_metered() }
  claim @vault.has_wiped(old @vault, span) and @keeps_places(old self, except: none)

  @opening([span], [], (edit vault) => vault.wipe(span))
}

fn SecretHeap.give_back_empty_pages(edit self, vacated: Span) {
  claim @stays_sound(old self)
  claim if (old self).is_tidy() { @has_contents_of(old self, except: none) }
  claim @keeps_places(old self, except: none) and @has_only_wiped(old self)

  for page in vacated.first_page()..=vacated.last_page() { @give_back_if_empty(page) }
}

// No value is on the page, so opening it exposes none, but the meters count every opening.
fn SecretHeap.give_back_if_empty(edit self, page: Size) {
  claim @stays_sound(old self)
  claim if (old self).is_tidy() { @has_contents_of(old self, except: none) }
  claim @keeps_places(old self, except: none) and @has_only_wiped(old self)

  if not @layout.occupancy.is_page_empty(page) { return }
  @opening([Span.of_page(page)], [], (edit vault) => vault.give_back(page))
}
