const page_count = 2
const grain_count = page_count * page_size / grain

type Grain = Int where 0 <= it < grain_count
type Length = Int where 1 <= it <= 150

// Each step flips a run of grains that are all free or all taken.
test "it agrees with a list of flags" (steps: List<(Grain, Length)>, wanted: Length, from: Grain) {
  var occupancy = Occupancy(page_count), is_taken = List.filled(grain_count, false)
  for (first, length) in steps {
    was_taken = is_taken[first]
    var end = first
    while end < min(first + length, grain_count) and is_taken[end] == was_taken {
      is_taken[end] = not was_taken
      end += 1
    }

    span = Span { start: first * grain, end: end * grain }
    if was_taken { occupancy.mark_free(span) } else { occupancy.mark_taken(span) }
  }

  free_in_page = is_taken.chunks(page_size / grain).map(page => page.count(x => not x) * grain)
  expect occupancy.free_in_page == free_in_page and occupancy.free_bytes == free_in_page.sum()
  for page, free in free_in_page { expect occupancy.is_page_empty(page) == (free == page_size) }
  for page, flags in is_taken.chunks(page_size / grain).list() {
    expect occupancy.longest_gap(page) == flags.split_where(x => x).map(it => it.size * grain).max()
  }

  if not is_taken[from] {
    grains_per_page = page_size / grain
    var first = from, end = from + 1
    while first % grains_per_page > 0 and not is_taken[first - 1] { first -= 1 }
    while end % grains_per_page > 0 and not is_taken[end] { end += 1 }
    expect occupancy.gap_at(from * grain) == (end - first) * grain
  }

  var expected: Span? = none
  for first in reverse from..grain_count - wanted + 1 {
    if not is_taken[first..first + wanted].has(true) {
      expected = Span(first * grain, wanted * grain)
    }
  }

  area = Span { start: from * grain, end: grain_count * grain }
  expect occupancy.find_gap(wanted * grain, area) == expected
}

test "a gap may end exactly where its area does, and no later" {
  var occupancy = Occupancy(2)
  occupancy.mark_taken(Span(0, page_size - 16))
  expect occupancy.find_gap(16, Span.of_page(0)) == Span(page_size - 16, 16)
  expect occupancy.find_gap(24, Span.of_page(0)) is none
}

test "a window takes free bytes from ahead, and then from behind" {
  var occupancy = Occupancy(1)
  occupancy.mark_taken(Span.of_page(0))
  for start in [0, 80, 800, 1600] { occupancy.mark_free(Span(start, 16)) }
  expect occupancy.window_with_room(400, 24, page_size) == Span { start: 400, end: 1608 }
  expect occupancy.window_with_room(400, 40, page_size) == Span { start: 88, end: 1616 }
  expect occupancy.window_with_room(page_size, 64, page_size) == Span.of_page(0)
  expect occupancy.window_with_room(400, 24, limit: 1000) == Span { start: 88, end: 816 }
}
