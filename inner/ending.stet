// Ends values. However one ends, it goes the same way.

part of secretheap

// Wipes the values that are due, and returns how many there were. Every call that makes, accesses,
// resizes, renews or frees values begins with this, so only an idle program needs to call it.
pub fn SecretHeap.sweep(edit self) -> ignorable Size uses Clock {
  claim @was_timed(old self, none)
  claim @has_only_swept(old self)
  claim result == old @values.size() - @values.size()

  // Reading the clock would be a large part of a short call's time.
  if @deadlines.first() is none { 0 } else { @expire(current_instant()) }
}

// How long until a sweep has something to wipe, or none if no value has a deadline.
pub fn SecretHeap.time_to_next_deadline(self) -> Duration? uses Clock {
  (deadline, _) = try @deadlines.first()
  max(deadline - current_instant(), 0) * 1us
}

// Frees every value, as at shutdown, and returns how many there were. The heap stays usable.
pub fn SecretHeap.free_all(edit self) -> Size uses Clock {
  claim @was_timed(old self, none)
  claim every id: Id<Value> { not @values.has(id) }

  @sweep()
  @free_each(@values.ids().sorted_by(id => @values.at(id).span.start))
}

// Frees a group's values, as at checkout, and returns how many there were.
pub fn SecretHeap.free_group(edit self, group: Group) -> Size uses Clock {
  claim @was_timed(old self, none)
  claim every id: Id<Value> {
    @was_swept(old self, id) or ((old @values).get(id)?.group == group and @is_gone(id))
  }

  @sweep()
  ids = @layout.starts_of(group).map(start => @starting_at[start / grain])
  if ids.any(id => @values.at(id).group != group) {
    panic("the layout named another group's value")
  }

  @free_each(ids)
}

// Begins a call that makes values, and returns their deadline if they have a lifetime.
fn SecretHeap.sweep_and_check_limits(edit self, lifetime: Duration?, uses: Int?) -> Instant?
    fails HeapError {
  var deadline: Instant? = none
  if lifetime is some(length) { deadline = @sweep_and_start(length) } else { @sweep() }
  if uses is some(count) and count <= 0 { fail HeapError.limit_not_positive }
  deadline
}

// Sweeps, and returns the deadline of a lifetime that starts at the same instant.
fn SecretHeap.sweep_and_start(edit self, lifetime: Duration) -> Instant fails HeapError {
  now = current_instant()
  _ = @expire(now)
  if lifetime <= 0s { fail HeapError.limit_not_positive }
  now + lifetime.micros()
}

fn SecretHeap.expire(edit self, now: Instant) -> Size {
  claim @stays_sound(old self) and @began_at == now
  claim @has_only_swept(old self)
  claim result == old @values.size() - @values.size()

  @began_at = proof_only(now)
  var count = 0
  while @deadlines.first() is some((deadline, id)) and deadline <= now {
    invariant @stays_sound(old self) and count == old @values.size() - @values.size()
    invariant (old self).has_due(now) or @is_unchanged(old self)
    invariant every other: Id<Value> {
      @is_untouched(old self, other) or ((old self).is_due(other, now) and @is_gone(other))
    }

    @end_value(id, :expired((now - deadline) * 1us))
    count += 1
  }

  count
}

// Takes one use from each value, however often it's named, and ends those that have no more.
fn SecretHeap.take_uses(edit self, lent: [Handle]) {
  claim @stays_sound(old self)
  claim every id: Id<Value> { @has_counted_use(old self, id, is_named(lent, id)) }
  claim if not (old self).has_last_use(lent) { identical(@vault, old @vault) }

  if @uses_left.is_empty() { return }
  var taken = Set<Id<Value>>()
  for done, Handle { id, .. } in lent {
    invariant @stays_sound(old self)
    invariant (old self).has_last_use(lent) or identical(@vault, old @vault)
    invariant every other: Id<Value> { @has_counted_use(old self, other, taken.has(other)) }
    invariant every other: Id<Value> {
      taken.has(other) == (is_named(lent[..done], other) and (old @uses_left).has(other))
    }

    left = @uses_left.get(id) else continue
    if not taken.add(id) { continue }
    if left > 1 { @uses_left[id] = left - 1 } else { @end_value(id, :used_up) }
  }
}

fn SecretHeap.free_each(edit self, ids: [Id<Value>]) -> Size {
  claim @stays_sound(old self)
  claim every id: Id<Value> {
    if ids.has(id) { @is_gone(id) } else { @is_untouched(old self, id) }
  }

  for done, id in ids {
    invariant @stays_sound(old self)
    invariant every other: Id<Value> {
      if ids[..done].has(other) { @is_gone(other) } else { @is_untouched(old self, other) }
    }

    @end_value(id, :freed)
  }

  ids.size
}

// Wipes the value, and unlocks any page that's left empty.
fn SecretHeap.end_value(edit self, id: Id<Value>, ending: Ending) {
  claim @stays_sound(old self) and @is_gone(id) and @values.size() == old @values.size() - 1
  claim (old @values).get(id) is some(value) and @is_blank(value.span.start, value.span.end)
  claim every other: Id<Value> { other == id or @is_untouched(old self, other) }

  span = @values.at(id).span
  @wipe(span)
  @freed.push(@audit_entry(id, ending))
  @move_out(id)
  _ = @values.remove(id)
  @deadlines.remove(id)
  @uses_left.swap_remove(id)
  prove if (old self).is_tidy() { @is_tidy() and @has_contents_of(old self, except: id) }
  @give_back_empty_pages(span)
}
