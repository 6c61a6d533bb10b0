// Decides where values go. Opening a page exposes everything on it, so a page should hold values
// that are used together and no others.

import ./gaps { GapFinder }
import ./memory { Memory }
import ./occupancy { Occupancy }
import ./runs { Tally, best_run }
import ./shares { Group, Share, Shares }
import ./span { Span, page_size }

pub type Layout { pub readonly occupancy: Occupancy, pub readonly shares: Shares, gaps: GapFinder }

pub fn Layout.new(page_count: Size) -> Layout {
  Layout { occupancy: Occupancy(page_count), shares: Shares(), gaps: GapFinder(page_count) }
}

pub fn Layout.add(edit self, span: Span, group: Group) {
  claim @occupancy.has_marked(old @occupancy, span, is_taken: true)

  @occupancy.mark_taken(span)
  @gaps.note_taken(@occupancy, span)
  @shares.add(span, group)
}

pub fn Layout.remove(edit self, span: Span, group: Group) {
  claim @occupancy.has_marked(old @occupancy, span, is_taken: false)

  @occupancy.mark_free(span)
  @gaps.note_freed(@occupancy, span)
  @shares.remove(span, group)
}

// The best free span for a value, or none if others have to move first. `can_lock` says whether the
// system would lock one more page. A growing value has to have been removed from `old_place`, whose
// pages are still locked, and count as its group's.
pub fn Layout.choose(
  edit self,
  size: Size,
  group: Group,
  can_lock: Bool,
  old_place: Span? = none,
) -> Span? {
  claim identical(@occupancy, old @occupancy)
  claim if result is some(span) { span.size() == size }

  if size > page_size {
    return @gaps.on_empty_pages(size)
      else @gap_away_from_others(size, group)
      else @occupancy.find_gap(size, Span(0, @occupancy.region_size()))
  }

  if @gap_with_group(size, group, must_be_alone: true) is some(gap) { return gap }
  if old_place is some(place) and @empty_page_in(place) is some(page) {
    return Span(page * page_size, size)
  }

  if can_lock and @gaps.on_empty_pages(size) is some(gap) { return gap }
  if @gap_on_shared_page(size, group, old_place) is some(gap) { return gap }

  // The roomiest page has the least to expose.
  @gaps.on_roomiest_page(@occupancy, size)
}

fn Layout.empty_page_in(self, span: Span) -> Size? {
  page = try @gaps.empty_pages.first_from(span.first_page())
  if page <= span.last_page() { page } else { none }
}

// The pages in which values should slide to make room for one of this size, or none if the system
// wouldn't lock any that have the room. `old_place` is as for `choose`.
pub fn Layout.where_to_slide(
  self,
  size: Size,
  group: Group,
  memory: Memory,
  old_place: Span? = none,
) -> Span? {
  var own_bytes = List.filled(memory.pages.size, 0)
  for share in @shares.of(group) { own_bytes[share.page] = share.bytes }

  best_run(memory.pages.size, size, memory.spare_locks(), old_place, page => Tally {
    free_bytes: @occupancy.free_in_page[page],
    unlocked_pages: Int(not memory.pages[page].is_locked),
    pages_with_strangers: Int(own_bytes[page] + @occupancy.free_in_page[page] < page_size),
    pages_with_group: Int(
      own_bytes[page] > 0 or (old_place is some(place) and place.overlaps(Span.of_page(page)))
    ),
  })
}

fn Layout.gap_with_group(edit self, size: Size, group: Group, must_be_alone: Bool) -> Span? {
  // Empty pages are used in order, so the last of a group's pages is the likeliest to have room.
  for share in reverse @shares.of(group) {
    if not @gaps.may_fit(share.page, size) { continue }
    if must_be_alone and not @is_alone(share) { continue }
    if @gaps.on_page(@occupancy, share.page, size) is some(gap) { return gap }
  }

  none
}

// The last of the group's pages that has a gap, counting those of `old_place` among them.
fn Layout.gap_on_shared_page(edit self, size: Size, group: Group, old_place: Span?) -> Span? {
  found = @gap_with_group(size, group, must_be_alone: false)
  place = old_place else return found
  for page in reverse place.first_page()..=place.last_page() {
    if found is some(gap) and gap.first_page() >= page { break }
    if @gaps.on_page(@occupancy, page, size) is some(gap) { return gap }
  }

  found
}

fn Layout.is_alone(self, share: Share) -> Bool {
  share.bytes + @occupancy.free_in_page[share.page] == page_size
}

// A gap that may cross pages, each of which is empty or used only by this group.
fn Layout.gap_away_from_others(self, size: Size, group: Group) -> Span? {
  shares = @shares.of(group)
  if shares.is_empty() { return none }
  var pages = copy @gaps.empty_pages, end = 0
  for share in shares {
    if @is_alone(share) { pages.add(share.page) }
  }

  loop {
    first = try pages.first_from(end)
    end = first + 1
    while pages.has(end) { end += 1 }
    run = Span { start: first * page_size, end: end * page_size }
    if @occupancy.find_gap(size, run) is some(gap) { return gap }
  }
}
