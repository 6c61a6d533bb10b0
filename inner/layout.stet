// Decides where values go. Opening a page exposes everything on it, so a page should hold values
// that are used together and no others.

import bitset { BitSet }
import ./memory { Memory }
import ./occupancy { Occupancy, grain }
import ./page_ranking { PageRanking }
import ./runs { Tally, best_run }
import ./span { Span, page_size }

// Names values that are used together, as a booking's number might.
pub type Group = distinct Int

// How much of one page a group's values take. `starts` has a bit for each of the page's grains,
// which is set if one of those values starts there.
type Share { page: Size, bytes: Size = 0, starts: [u64; 8] = [0; 8] }

fn Share.flip_start(edit self, address: Size) {
  bit = address % page_size / grain
  @starts[bit / 64] ^= u64(1) << (bit % 64)
}

pub type Layout {
  pub readonly occupancy: Occupancy,
  empty_pages: BitSet,

  // A page's gap limit may be too high, until a search there fails and measures its longest gap.
  // That saves later searches, and changes none of their answers. An empty page's limit is 0.
  ranking: PageRanking,
  shares: Map<Group, List<Share>>,  // Each list is sorted by page.
}

pub fn Layout.new(page_count: Size) -> Layout {
  Layout {
    occupancy: Occupancy(page_count),
    empty_pages: BitSet().complement(page_count),
    ranking: PageRanking(page_count),
    shares: Map(),
  }
}

pub fn Layout.add(edit self, span: Span, group: Group) {
  claim @occupancy.has_marked(old @occupancy, span, is_taken: true)

  @occupancy.mark_taken(span)
  edit shares = @shares.get_or_insert(group, [])
  for page in span.first_page()..=span.last_page() {
    free = @occupancy.free_in_page[page]
    was_empty = @empty_pages.remove(page)
    @ranking.set(
      page,
      free,
      gap_limit: if was_empty { page_size } else { @ranking.gap_limit(page) },
    )

    at = shares.partition_point(share => share.page < page)
    if shares.get(at)?.page != page { shares.insert(at, Share { page }) }
    if page == span.first_page() { shares[at].flip_start(span.start) }
    shares[at].bytes += span.size_in(page)
  }
}

pub fn Layout.remove(edit self, span: Span, group: Group) {
  claim @occupancy.has_marked(old @occupancy, span, is_taken: false)

  @occupancy.mark_free(span)
  edit shares = @shares.get(group) else panic("the span was added with this group")
  for page in span.first_page()..=span.last_page() {
    var gap_limit = 0
    if @occupancy.is_page_empty(page) {
      @empty_pages.add(page)
    } else {
      gap_limit =
        max(@ranking.gap_limit(page), @occupancy.gap_at(max(span.start, page * page_size)))
    }

    @ranking.set(page, @occupancy.free_in_page[page], gap_limit)

    at = shares.partition_point(share => share.page < page)
    if page == span.first_page() { shares[at].flip_start(span.start) }
    shares[at].bytes -= span.size_in(page)
    if shares[at].bytes == 0 { _ = shares.remove(at) }
  }

  if shares.is_empty() { _ = @shares.swap_remove(group) }
}

// The address of each of a group's values, in order.
pub fn Layout.starts_of(self, group: Group) -> List<Size> {
  shares = @shares.get(group) else return []
  shares.flat_map(share => {
    BitSet.of_words(copy share.starts[..]).list().map(bit => share.page * page_size + bit * grain)
  })
}

// The best free span for a value, or none if others have to move first. `can_lock` says whether the
// system would lock one more page. A growing value has to have been removed from `old_place`, whose
// pages are still locked, and count as its group's.
pub fn Layout.choose(
  edit self,
  size: Size,
  group: Group,
  can_lock: Bool,
  old_place: Span? = none,
) -> Span? {
  claim identical(@occupancy, old @occupancy)
  claim if result is some(span) { span.size() == size }

  if size > page_size {
    return @empty_run(size)
      else @gap_away_from_others(size, group)
      else @occupancy.find_gap(size, Span(0, @occupancy.region_size()))
  }

  if @gap_with_group(size, group, must_be_alone: true) is some(gap) { return gap }
  if old_place is some(place) and @empty_page_in(place) is some(page) {
    return Span(page * page_size, size)
  }

  if can_lock and @empty_run(size) is some(gap) { return gap }
  if @gap_on_shared_page(size, group, old_place) is some(gap) { return gap }

  // The roomiest page has the least to expose.
  loop {
    page = try @ranking.roomiest(size)
    if gap_in_page(@occupancy, edit @ranking, page, size) is some(gap) { return gap }
  }
}

fn Layout.empty_page_in(self, span: Span) -> Size? {
  page = try @empty_pages.first_from(span.first_page())
  if page <= span.last_page() { page } else { none }
}

// The pages in which values should slide to make room for one of this size, or none if the system
// wouldn't lock any that have the room. `old_place` is as for `choose`.
pub fn Layout.where_to_slide(
  self,
  size: Size,
  group: Group,
  memory: Memory,
  old_place: Span? = none,
) -> Span? {
  var own_bytes = List.filled(memory.pages.size, 0)
  if @shares.get(group) is some(shares) {
    for share in shares { own_bytes[share.page] = share.bytes }
  }

  best_run(memory.pages.size, size, memory.spare_locks(), old_place, page => Tally {
    free_bytes: @occupancy.free_in_page[page],
    unlocked_pages: Int(not memory.pages[page].is_locked),
    pages_with_strangers: Int(own_bytes[page] + @occupancy.free_in_page[page] < page_size),
    pages_with_group: Int(
      own_bytes[page] > 0 or (old_place is some(place) and place.overlaps(Span.of_page(page)))
    ),
  })
}

fn Layout.gap_with_group(edit self, size: Size, group: Group, must_be_alone: Bool) -> Span? {
  // Empty pages are used in order, so the last of a group's pages is the likeliest to have room.
  for share in reverse try @shares.get(group) {
    if not @ranking.may_fit(share.page, size) { continue }
    if must_be_alone and not @is_alone(share) { continue }
    if gap_in_page(@occupancy, edit @ranking, share.page, size) is some(gap) { return gap }
  }

  none
}

// The last of the group's pages that has a gap, counting those of `old_place` among them.
fn Layout.gap_on_shared_page(edit self, size: Size, group: Group, old_place: Span?) -> Span? {
  found = @gap_with_group(size, group, must_be_alone: false)
  place = old_place else return found
  for page in reverse place.first_page()..=place.last_page() {
    if found is some(gap) and gap.first_page() >= page { break }
    if gap_in_page(@occupancy, edit @ranking, page, size) is some(gap) { return gap }
  }

  found
}

fn Layout.is_alone(self, share: Share) -> Bool {
  share.bytes + @occupancy.free_in_page[share.page] == page_size
}

// A gap that may cross pages, each of which is empty or used only by this group.
fn Layout.gap_away_from_others(self, size: Size, group: Group) -> Span? {
  shares = try @shares.get(group)
  var pages = copy @empty_pages, end = 0
  for share in shares {
    if @is_alone(share) { pages.add(share.page) }
  }

  loop {
    first = try pages.first_from(end)
    end = first + 1
    while pages.has(end) { end += 1 }
    run = Span { start: first * page_size, end: end * page_size }
    if @occupancy.find_gap(size, run) is some(gap) { return gap }
  }
}

fn gap_in_page(occupancy: Occupancy, edit ranking: PageRanking, page: Size, size: Size) -> Span? {
  gap = occupancy.find_gap(size, Span.of_page(page))
  if gap is none {
    ranking.set(page, occupancy.free_in_page[page], occupancy.longest_gap(page))
  }

  gap
}

// A span that starts a page, and touches only empty ones.
fn Layout.empty_run(self, size: Size) -> Span? {
  var first = try @empty_pages.first_from(0), next = first + 1
  while (next - first) * page_size < size {
    page = try @empty_pages.first_from(next)
    if page != next { first = page }
    next = page + 1
  }

  Span(first * page_size, size)
}
