// Finds a gap for a value without searching every page. It has to be told of each change to the
// occupancy.

import bitset { BitSet }
import ./occupancy { Occupancy }
import ./page_ranking { PageRanking }
import ./span { Span, page_size }

pub type GapFinder {
  pub readonly empty_pages: BitSet,

  // A page's gap limit may be too high, until a search there fails and measures its longest gap.
  // That saves later searches, and changes none of their answers. An empty page's limit is 0.
  ranking: PageRanking,
}

pub fn GapFinder.new(page_count: Size) -> GapFinder {
  GapFinder { empty_pages: BitSet().complement(page_count), ranking: PageRanking(page_count) }
}

// Call this once `occupancy` has the span as taken.
pub fn GapFinder.note_taken(edit self, occupancy: Occupancy, span: Span) {
  for page in span.first_page()..=span.last_page() {
    was_empty = @empty_pages.remove(page)
    gap_limit = if was_empty { page_size } else { @ranking.gap_limit(page) }
    @ranking.set(page, occupancy.free_in_page[page], gap_limit)
  }
}

// Call this once `occupancy` has the span as free.
pub fn GapFinder.note_freed(edit self, occupancy: Occupancy, span: Span) {
  for page in span.first_page()..=span.last_page() {
    var gap_limit = 0
    if occupancy.is_page_empty(page) {
      @empty_pages.add(page)
    } else {
      gap_limit = max(@ranking.gap_limit(page), occupancy.gap_at(max(span.start, page * page_size)))
    }

    @ranking.set(page, occupancy.free_in_page[page], gap_limit)
  }
}

// A quick test to make before `on_page`. It's false if the page is empty, or has been ruled out.
pub fn GapFinder.may_fit(self, page: Size, size: Size) -> Bool { @ranking.may_fit(page, size) }

// The first gap on a page that's in use. A search that fails lowers the page's gap limit below
// `size`, which rules the page out for that size until a value leaves it.
pub fn GapFinder.on_page(edit self, occupancy: Occupancy, page: Size, size: Size) -> Span? {
  gap = occupancy.find_gap(size, Span.of_page(page))
  if gap is none {
    @ranking.set(page, occupancy.free_in_page[page], occupancy.longest_gap(page))
  }

  gap
}

// A gap on the page with the most free bytes, of those in use that have one.
pub fn GapFinder.on_roomiest_page(edit self, occupancy: Occupancy, size: Size) -> Span? {
  // This ends, since `on_page` rules out each page where it finds no gap, and so none comes twice.
  while @ranking.roomiest(size) is some(page) {
    if @on_page(occupancy, page, size) is some(gap) { return gap }
  }

  none
}

// The first span that starts a page, and touches only empty ones.
pub fn GapFinder.on_empty_pages(self, size: Size) -> Span? {
  var first = try @empty_pages.first_from(0), next = first + 1
  while (next - first) * page_size < size {
    page = try @empty_pages.first_from(next)
    if page != next { first = page }
    next = page + 1
  }

  Span(first * page_size, size)
}
