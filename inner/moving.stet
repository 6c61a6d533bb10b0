// Moves and resizes values within the region.

part of secretheap

fn SecretHeap.shrink(edit self, id: Id<Value>, size: Size) {
  proved require @values.get(id) is some(value) and size < value.size

  claim @stays_sound(old self)
  claim if (old self).is_tidy() { @has_contents_of(old self, except: id) }
  claim if (old self).is_tidy() { @was_resized(old self, id, size) }
  claim (old @values).get(id) is some(value) and @is_blank(value.span.start + size, value.span.end)

  span = @values.at(id).span
  @wipe(Span { start: span.start + size, end: span.end })
  @values.at(id).size = size
  prove if (old self).is_tidy() {
    @is_tidy() and @has_contents_of(old self, except: id) and @was_resized(old self, id, size)
  }

  @relocate(id, Span(span.start, footprint(size)))
  @give_back_empty_pages(span)
}

// Lengthens a value's span. The region has to have enough free bytes for the difference.
fn SecretHeap.grow(edit self, id: Id<Value>, needed: Size) fails HeapError {
  proved require @values.get(id) is some(value) and needed > value.span.size()

  claim @stays_sound(old self)
  claim if (old self).is_tidy() { @has_contents_of(old self, except: none) }
  claim if fails {
    identical(@vault, old @vault) and identical(@values, old @values)
  }

  Value { span, group, .. } = @values.at(id)

  // Staying put opens no page. But spilling onto another one would expose it at each access.
  in_place = Span(span.start, needed)
  if in_place.last_page() == span.last_page()
      and @layout.occupancy.next_taken(span.end, in_place.end) == in_place.end {
    @relocate(id, in_place)
    return
  }

  match place_growing(edit @layout, span, needed, group, @vault.memory) {
    none => fail HeapError.lock_refused

    // If the run has the value in it, only the growth needs a gap.
    some(:run(pages)) if pages.overlaps(span) => {
      gap = @open_gap(span.end, needed - span.size(), limit: pages.end)
      @relocate(id, Span { start: gap.start - span.size(), end: gap.end })
    }
    some(place) => {
      target = @prepare(place, needed)
      @relocate(id, Span(target.start, needed))
      @give_back_empty_pages(span)
    }
  }
}

// Returns a gap of `size` bytes at this place, on pages that are ready for a secret.
fn SecretHeap.prepare(edit self, place: Place, size: Size) -> Span fails HeapError {
  match place {
    :gap(span) => if @vault.guard(span) { span } else { fail HeapError.lock_refused }
    :run(pages) => {
      occupancy = @layout.occupancy
      at = occupancy.find_gap(size, pages)?.start else occupancy.next_free(pages.start, pages.end)
      @open_gap(at, size, limit: pages.end)
    }
  }
}

// Slides the values around `at` aside until there's a gap of `size` bytes between those that were
// before it and those that were after. There have to be that many bytes free below `limit`, and
// `at` can't be inside a value. If this fails, nothing has moved.
fn SecretHeap.open_gap(edit self, at: Size, size: Size, limit: Size) -> Span fails HeapError {
  claim @stays_sound(old self)
  claim if (old self).is_tidy() { @has_contents_of(old self, except: none) }
  claim if fails { fails :lock_refused and identical(self, old self) }
  claim @has_sizes_of(old self)

  // The window ends up full, so each of its pages is needed and none is left to give back.
  window = @layout.occupancy.window_with_room(at, size, limit)
  if not @vault.guard(window) { fail HeapError.lock_refused }

  var start = window.start, end = window.end
  for id in @values_between(window.start, at) {
    target = Span(start, @values.at(id).span.size())
    @relocate(id, target)
    start = target.end
  }

  for id in reverse @values_between(at, window.end) {
    length = @values.at(id).span.size()
    end -= length
    @relocate(id, Span(end, length))
  }

  Span { start, end }
}

// The values that start between two addresses, in order.
fn SecretHeap.values_between(self, start: Size, end: Size) -> List<Id<Value>> {
  var ids = List<Id<Value>>(), at = @layout.occupancy.next_taken(start, end)
  while at < end {
    id = @starting_at[at / grain]
    ids.push(id)
    at = @layout.occupancy.next_taken(@values.at(id).span.end, end)
  }

  ids
}

// Gives a value a new span, whose pages are guarded. If that starts elsewhere, the bytes move and
// their old place is wiped, so it can't be any shorter.
fn SecretHeap.relocate(edit self, id: Id<Value>, target: Span) {
  proved require @values.get(id) is some(value)
    and (target.start == value.span.start or target.size() >= value.span.size())

  claim @stays_sound(old self)
  claim if (old self).is_tidy() { @has_contents_of(old self, except: none) }
  claim @keeps_places(old self, except: id) and @has_put(old self, id, target)

  source = @values.at(id).span
  if source == target { return }
  if source.start != target.start { @move_bytes(source, Span(target.start, source.size())) }
  @move_out(id)
  @move_in(id, target)
  prove if (old self).is_tidy() { @are_places_taken() }
  prove if (old self).is_tidy() { @are_places_apart() }
  prove if (old self).is_tidy() { @is_blank_outside_values() }
  prove if (old self).is_tidy() { @contents(id) == (old self).contents(id) }
}

fn SecretHeap.move_bytes(edit self, source: Span, target: Span) {
  claim if (old self).is_metered() { @is_metered() }
  claim @vault.has_moved(old @vault, source, target) and @keeps_places(old self, except: none)

  @opening([source, target], [], (edit vault) => vault.move(source, target))
}

// Records that a value is now at this span. Its bytes are the caller's job, as in `move_out`.
fn SecretHeap.move_in(edit self, id: Id<Value>, span: Span) {
  claim if (old self).is_metered() { @is_metered() }
  claim identical(@vault, old @vault) and @keeps_places(old self, except: id)
  claim @has_put(old self, id, span)
  claim @layout.occupancy.has_marked(old @layout.occupancy, span, is_taken: true)

  edit value = @values.at(id)
  value.span = span
  value.meter_offset = value.meter_offset.minus(@meters.reading(span))
  @meters.watch(span)
  @layout.add(span, value.group)
  @starting_at[span.start / grain] = id
}

fn SecretHeap.move_out(edit self, id: Id<Value>) {
  claim if (old self).is_metered() { @is_metered() }
  claim identical(@vault, old @vault) and @keeps_places(old self, except: none)
  claim (old @values).get(id) is some(value)
    and @layout.occupancy.has_marked(old @layout.occupancy, value.span, is_taken: false)

  edit value = @values.at(id)
  value.meter_offset = value.meter_offset.plus(@meters.reading(value.span))
  @meters.stop_watching(value.span)
  @layout.remove(value.span, value.group)
}
