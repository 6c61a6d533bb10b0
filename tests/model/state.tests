// A plain list of the heap's values, with what should have been opened and exposed, and the checks
// that a heap agrees with it.

import secretheap { AuditEntry, Ending, Exposure, Handle, SecretHeap }
import secretheap { address_of, has_open_page, is_page_locked, page_openings, raw_region }
import ./geometry { Area, Pages, page, page_count, space_for }
import ./places { Neighbor, Surroundings }
import ./steps { Guest }

pub data Stored {
  handle: Handle,
  bytes: List<u8>,
  guest: Guest,
  start: Int,
  uses_left: Int?,
  exposed: Exposure = Exposure {},
  accessed: Exposure = Exposure {},
  ending: Ending? = none,
}

// An audit, and the values that had ended when it was taken.
pub data Report { entries: List<AuditEntry>, ended: List<Handle> }

// Why pages are opened. In these tests, only a read takes any time.
pub type Opening = to_read(Duration) | to_write

fn Opening.time(self) -> Duration {
  if self is :to_read(time) { time } else { 0s }
}

pub data Model {
  live: List<Stored> = [],
  freed: List<Stored> = [],
  forgotten: List<Handle> = [],
  reports: List<Report> = [Report { entries: [], ended: [] }],
  lock_limit: Int = page_count,
  now: Duration = 0s,
  deadlines: List<(Handle, Duration)> = [],  // These are in the order that they were set.

  // How often each page should have been opened, and how often for writing.
  page_openings: List<(Int, Int)> = List.filled(page_count, (0, 0)),
}

pub fn Stored.area(self) -> Area { Area.of_value(@start, @bytes.size) }

pub fn Stored.pages(self) -> Pages { @area().pages() }

fn Stored.is_on(self, open: [Pages]) -> Bool { open.any(pages => @area().is_on(pages)) }

fn add_opening(edit exposure: Exposure, opening: Opening) {
  exposure.openings += 1
  exposure.time += opening.time()
}

fn Model.count_opening(edit self, open: [Pages], opening: Opening) {
  for number in 0..page_count {
    if open.any(pages => pages.has(number)) {
      @page_openings[number].0 += 1
      @page_openings[number].1 += Int(opening is :to_write)
    }
  }
}

pub fn Model.open(edit self, open: [Pages], opening: Opening) {
  @count_opening(open, opening)
  for edit value in @live {
    if value.is_on(open) { add_opening(edit value.exposed, opening) }
  }
}

pub fn Model.position_of(self, handle: Handle) -> Size {
  @live.find_where(value => value.handle == handle) else panic("it has ended already")
}

pub fn Model.access(edit self, handles: [Handle], opening: Opening) {
  positions = handles.map(handle => @position_of(handle))
  @open(positions.map(at => @live[at].pages()), opening)
  @now += opening.time()
  for at in Set.of(positions) { add_opening(edit @live[at].accessed, opening) }
}

// A read or a write, which takes a use, unlike the access that stores a value.
pub fn Model.lend(edit self, handles: [Handle], opening: Opening) {
  @access(handles, opening)
  for handle in Set.of(handles) {
    at = @position_of(handle)
    @live[at].uses_left = @live[at].uses_left.map(count => count - 1)
    if @live[at].uses_left == 0 { @end(handle, :used_up) }
  }
}

// Each move is an opening of the old and new pages. That gives an exact count for the values that
// stayed. For one that moved, the count depends on the order of the moves, so it only has limits.
// `written` is what the same request opened afterward, which the caller goes on to record.
pub fn Model.follow_moves(edit self, heap: SecretHeap, written: [Pages]) {
  var moves = List<[Pages; 2]>()
  for value in @live {
    start = address_of(heap, value.handle)
    if start != value.start {
      moves.push([value.pages(), Area.of_value(start, value.bytes.size).pages()])
    }
  }

  if moves.is_empty() { return }
  for move in moves { @count_opening(move, :to_write) }
  audit = heap.audit()
  for edit value in @live {
    start = address_of(heap, value.handle)
    if start == value.start {
      value.exposed.openings += moves.count(move => value.is_on(move))
    } else {
      entry = audit.first_where(it => it.handle == value.handle) else panic("it's not audited")
      value.start = start
      reported = entry.exposed.openings - Int(value.is_on(written))
      expect 1 <= reported - value.exposed.openings <= moves.size
      value.exposed.openings = reported
    }
  }
}

pub fn Model.used_pages(self) -> List<Bool> {
  List.filled_by(page_count, n => @live.any(value => value.is_on([Pages.only(n)])))
}

// A page is wiped as it's unlocked.
pub fn Model.unlock_emptied(edit self, was_used: [Bool]) {
  for n, is_used in @used_pages() {
    if was_used[n] and not is_used { @open([Pages.only(n)], :to_write) }
  }
}

pub fn Model.end(edit self, handle: Handle, ending: Ending) {
  at = @position_of(handle)
  was_used = @used_pages()
  @open([@live[at].pages()], :to_write)
  @freed.push(Stored { ..@live.remove(at), ending })
  @deadlines.retain(((other, _)) => other != handle)
  @unlock_emptied(was_used)
}

pub fn Model.set_deadline(edit self, handle: Handle, lifetime: Duration) {
  @deadlines.retain(((other, _)) => other != handle)
  @deadlines.push((handle, @now + lifetime))
}

pub fn Model.next_deadline(self) -> Duration? { @deadlines.map(it => max(it.1 - @now, 0s)).min() }

pub fn Model.expire(edit self) -> Size {
  due = @deadlines.filter(((_, deadline)) => deadline <= @now).sorted_by(it => it.1)
  for (handle, deadline) in due { @end(handle, :expired(@now - deadline)) }
  due.size
}

pub fn Model.free_where(edit self, is_chosen: fn(Stored) -> Bool) -> Size {
  _ = @expire()
  chosen = @live.filter(is_chosen).sorted_by(value => value.start)
  for value in chosen { @end(value.handle, :freed) }
  chosen.size
}

pub fn Model.room(self) -> Int {
  page_count * page - @live.sum(value => space_for(value.bytes.size))
}

pub fn Model.surroundings(self, guest: Guest, old_place: Area?) -> Surroundings {
  others = @live.filter(it => it.area() != old_place)
  Surroundings {
    neighbors: others.map(it => Neighbor { area: it.area(), is_stranger: it.guest != guest }),
    is_locked: @used_pages(),
    lock_limit: @lock_limit,
    old_place,
  }
}

// If there was a gap for a value, it went in one of the best, and no other value moved. If not,
// everything happened within one of the best runs of pages.
pub fn Model.check_place(self, heap: SecretHeap, handle: Handle, size: Size, around: Surroundings) {
  place = Area.of_value(address_of(heap, handle), size)
  moved = @live.filter(it => it.handle != handle and address_of(heap, it.handle) != it.start)
  best_gaps = around.best_gaps(place.size())
  if not best_gaps.is_empty() {
    expect best_gaps.any(gap => place.is_within(gap)) and moved.is_empty()
    return
  }

  // Under a lock limit, a larger value may take any gap.
  if size > page and @lock_limit < page_count and moved.is_empty() { return }

  var touched: List<Area> = [place]
  for value in moved {
    touched.push(value.area())
    touched.push(Stored { ..value, start: address_of(heap, value.handle) }.area())
  }

  expect around.best_runs(place.size()).any(run => touched.all(area => area.is_within(run)))
}

pub fn Model.region(self) -> List<u8> {
  var region = List.filled(page_count * page, u8(0))
  for value in @live {
    region[value.start..value.start + value.bytes.size].copy_from(value.bytes)
  }

  region
}

// The region holds each live value once and zeros elsewhere, and just the pages in use are locked.
pub fn Model.inspect(self, heap: SecretHeap) {
  is_used = @used_pages()
  var next_free = 0
  for value in @live.sorted_by(value => address_of(heap, value.handle)) {
    start = address_of(heap, value.handle)
    expect start == value.start
    expect start >= next_free and heap.size_of(value.handle) == value.bytes.size
    next_free = start + space_for(value.bytes.size)
  }

  expect raw_region(heap) == @region()[..]
  expect List.filled_by(page_count, n => is_page_locked(heap, n)) == is_used
  expect heap.free_bytes() == @room() and not has_open_page(heap)
  expect page_openings(heap) == @page_openings and heap.locked_pages() == is_used.count(x => x)

  blank = List.filled(is_used.count(x => not x) * page, u8(0))
  expect heap.swap_image() == blank and heap.crash_dump() == blank
  expect heap.time_to_next_deadline() == @next_deadline()
}

pub fn Model.check_audit(self, heap: SecretHeap) {
  audit = heap.audit()
  remembered = @freed.filter(value => not @forgotten.has(value.handle))
  for (values, is_freed) in [(@live[..], false), (remembered[..], true)] {
    reported = audit.filter(entry => entry.is_freed == is_freed)
    expect reported.size == values.size
    for value in values {
      entry = reported.first_where(it => it.handle == value.handle) else panic("it's not audited")
      expect entry.exposed == value.exposed and entry.accessed == value.accessed
      expect entry.group == value.guest.group() and entry.ending == value.ending
    }
  }
}
