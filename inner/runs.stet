// Chooses the pages in which values slide to make a gap. Sliding exposes them, and can push one
// onto the next page, so it's kept to as few pages as possible.

import ./span { Span, page_size }

// Describes one page, or several together.
pub data Tally {
  free_bytes: Int = 0,
  unlocked_pages: Int = 0,
  pages_with_strangers: Int = 0,  // Those that other groups use.
  pages_with_group: Int = 0,      // Those that the value's own group uses.
}

fn Tally.plus(self, other: Tally) -> Tally {
  Tally {
    free_bytes: @free_bytes + other.free_bytes,
    unlocked_pages: @unlocked_pages + other.unlocked_pages,
    pages_with_strangers: @pages_with_strangers + other.pages_with_strangers,
    pages_with_group: @pages_with_group + other.pages_with_group,
  }
}

fn Tally.minus(self, other: Tally) -> Tally {
  Tally {
    free_bytes: @free_bytes - other.free_bytes,
    unlocked_pages: @unlocked_pages - other.unlocked_pages,
    pages_with_strangers: @pages_with_strangers - other.pages_with_strangers,
    pages_with_group: @pages_with_group - other.pages_with_group,
  }
}

// The best run of whole pages that has `size` free bytes, or none if each needs too many locks.
// A growing value's `old_place` counts as free, and the run has either all of it or none.
pub fn best_run(
  page_count: Size,
  size: Size,
  spare_locks: Size,
  old_place: Span?,
  tally_of: fn(Size) -> Tally,
) -> Span? {
  var before_page: List<Tally> = [Tally {}]
  before_page.reserve(page_count)
  for page in 0..page_count { before_page.push(before_page[page].plus(tally_of(page))) }

  // A longer run is never better, so only the shortest that ends at each page is tried.
  var best: Span? = none, least_cost = (0, 0, false, 0), first = 0
  for end in 1..=page_count {
    if before_page[end].free_bytes - before_page[first].free_bytes < size { continue }
    while before_page[end].free_bytes - before_page[first + 1].free_bytes >= size { first += 1 }
    var run = Span { start: first * page_size, end: end * page_size }
    if old_place is some(place) and run.overlaps(place) { run = run.with_pages_of(place) }

    tally = before_page[run.last_page() + 1].minus(before_page[run.first_page()])
    cost = (tally.pages_with_strangers, run.size(), tally.pages_with_group == 0, -tally.free_bytes)
    if tally.unlocked_pages <= spare_locks and (best is none or cost < least_cost) {
      best = run
      least_cost = cost
    }
  }

  best
}
