// Decides where values go, which is rule 7 in NOTES.md. Opening a page exposes everything on it, so
// a page should hold values that are used together and no others.

import ./layout { Layout }
import ./memory { Memory }
import ./runs { Tally, best_run }
import ./shares { Group }
import ./span { Span, page_size }

// Where a value should go. The system would lock all of its pages.
pub type Place =
  | gap(Span)  // It's free, and as long as the value.
  | run(Span)  // These pages have the room, once the values on them have slid.

type Request {
  size: Size,
  group: Group,
  spare_page: Size? = none,  // An empty page that's locked already.
  old_place: Span? = none,   // A run has to have all of this span, or none of it.
}

// The best place for a new value, or none if the system wouldn't lock any that has the room.
pub fn place_new(edit layout: Layout, size: Size, group: Group, memory: Memory) -> Place? {
  claim identical(layout.occupancy, old layout.occupancy)
  claim if result is some(:gap(span)) { span.size() == size }

  best_place(edit layout, Request { size, group }, memory)
}

// The same for a value that has outgrown `old_place`. It needn't fit twice, so it's lifted out of
// the layout while its place is chosen. Its pages still count as its group's, and are still locked.
pub fn place_growing(
  edit layout: Layout,
  old_place: Span,
  size: Size,
  group: Group,
  memory: Memory,
) -> Place? {
  claim layout.occupancy.has_marks_of(old layout.occupancy)
  claim if result is some(:gap(span)) { span.size() == size }

  spare_page = layout.lift(old_place, group)
  place = best_place(edit layout, Request { size, group, spare_page, old_place }, memory)
  layout.add(old_place, group)
  place
}

// Other values only move if there's no gap.
fn best_place(edit layout: Layout, request: Request, memory: Memory) -> Place? {
  gap = if request.size <= page_size {
    gap_within_page(edit layout, request, memory)
  } else {
    gap_across_pages(layout, request, memory)
  }

  if gap is some(span) { :gap(span) } else { :run(try run_to_slide_in(layout, request, memory)) }
}

// Of other groups' pages, the roomiest has the least to expose.
fn gap_within_page(edit layout: Layout, request: Request, memory: Memory) -> Span? {
  gap_with_group(edit layout, request, must_be_alone: true)
    else gap_on_empty_page(layout, request, memory)
    else gap_with_group(edit layout, request, must_be_alone: false)
    else layout.gaps.on_roomiest_page(layout.occupancy, request.size)
}

fn gap_with_group(edit layout: Layout, request: Request, must_be_alone: Bool) -> Span? {
  Request { size, group, .. } = request

  // Empty pages are used in order, so the last of a group's pages is the likeliest to have room.
  for share in reverse layout.shares.of(group) {
    if not layout.gaps.may_fit(share.page, size) { continue }
    if must_be_alone and has_strangers(layout, share.page, share.bytes) { continue }
    if layout.gaps.on_page(layout.occupancy, share.page, size) is some(gap) { return gap }
  }

  none
}

fn gap_on_empty_page(layout: Layout, request: Request, memory: Memory) -> Span? {
  if request.spare_page is some(page) { return Span(page * page_size, request.size) }
  if memory.spare_locks() > 0 { layout.gaps.on_empty_pages(request.size) } else { none }
}

// If the system wouldn't lock the best gap, this tries no other.
fn gap_across_pages(layout: Layout, request: Request, memory: Memory) -> Span? {
  best = layout.gaps.on_empty_pages(request.size)
    else gap_away_from_strangers(layout, request)
    else layout.occupancy.find_gap(request.size, Span(0, layout.occupancy.region_size()))

  if best is some(gap) and memory.locks_needed(gap) <= memory.spare_locks() { gap } else { none }
}

// A gap whose pages are each empty or used only by this group.
fn gap_away_from_strangers(layout: Layout, request: Request) -> Span? {
  shares = layout.shares.of(request.group)
  if shares.is_empty() { return none }  // The empty pages alone have been tried already.

  var pages = copy layout.gaps.empty_pages, end = 0
  for share in shares {
    if not has_strangers(layout, share.page, share.bytes) { pages.add(share.page) }
  }

  loop {
    first = try pages.first_from(end)
    end = first + 1
    while pages.has(end) { end += 1 }
    run = Span { start: first * page_size, end: end * page_size }
    if layout.occupancy.find_gap(request.size, run) is some(gap) { return gap }
  }
}

fn run_to_slide_in(layout: Layout, request: Request, memory: Memory) -> Span? {
  // This is none for a page that the group doesn't use.
  var own_bytes: List<Size?> = List.filled(memory.pages.size, none)
  for share in layout.shares.of(request.group) { own_bytes[share.page] = share.bytes }

  best_run(memory.pages.size, request.size, memory.spare_locks(), request.old_place, page => Tally {
    free_bytes: layout.occupancy.free_in_page[page],
    unlocked_pages: Int(not memory.pages[page].is_locked),
    pages_with_strangers: Int(has_strangers(layout, page, own_bytes[page] else 0)),
    pages_with_group: Int(own_bytes[page] is not none),
  })
}

// Whether other groups use a page, of which this one has `own_bytes`.
fn has_strangers(layout: Layout, page: Size, own_bytes: Size) -> Bool {
  own_bytes + layout.occupancy.free_in_page[page] < page_size
}
