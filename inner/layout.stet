// Records where the values are, in three forms that it keeps in step. inner/placement.stet decides
// where they go.

import ./gaps { GapFinder }
import ./occupancy { Occupancy }
import ./shares { Group, Shares }
import ./span { Span }

pub type Layout {
  pub readonly occupancy: Occupancy,
  pub readonly shares: Shares,
  pub gaps: GapFinder,  // A search changes this, so it can't be readonly.
}

pub fn Layout.new(page_count: Size) -> Layout {
  Layout { occupancy: Occupancy(page_count), shares: Shares(), gaps: GapFinder(page_count) }
}

pub fn Layout.add(edit self, span: Span, group: Group) {
  claim @occupancy.has_marked(old @occupancy, span, is_taken: true)

  @occupancy.mark_taken(span)
  @shares.add(span, group)
  @gaps.note_taken(@occupancy, span)
}

pub fn Layout.remove(edit self, span: Span, group: Group) {
  claim @occupancy.has_marked(old @occupancy, span, is_taken: false)

  @occupancy.mark_free(span)
  @shares.remove(span, group)
  @gaps.note_freed(@occupancy, span)
}

// Frees a value's span, but leaves its group a share of each page. The value has to be added back.
// Returns the lowest page that this leaves empty.
pub fn Layout.lift(edit self, span: Span, group: Group) -> Size? {
  claim @occupancy.has_marked(old @occupancy, span, is_taken: false)

  @occupancy.mark_free(span)
  @shares.remove(span, group, keeps_pages: true)
  @gaps.note_freed(@occupancy, span)
  page = try @gaps.empty_pages.first_from(span.first_page())
  if page <= span.last_page() { page } else { none }
}
