// Runs the heap beside a plain list of byte strings, and inspects the whole region after each step.

import secretheap { AuditEntry, Ending, Exposure, Handle, HeapError, SecretHeap }
import secretheap {
  address_of, duplicate, has_open_page, is_page_locked, page_openings, raw_region,
}
import tasks
import ./model/geometry { Area, Pages, page, page_count, space_for }
import ./model/places { Neighbor, Surroundings }
import ./model/steps { Choice, Guest, Limits, Mix, Pause, Seconds, Step, random_steps }

data Stored {
  handle: Handle,
  bytes: List<u8>,
  guest: Guest,
  start: Int,
  uses_left: Int?,
  exposed: Exposure = Exposure {},
  accessed: Exposure = Exposure {},
  ending: Ending? = none,
}

// An audit, and the values that had ended when it was taken.
data Report { entries: List<AuditEntry>, ended: List<Handle> }

// Why pages are opened. In these tests, only a read takes any time.
type Opening = to_read(Duration) | to_write

fn Opening.time(self) -> Duration {
  if self is :to_read(time) { time } else { 0s }
}

type Model {
  live: List<Stored> = [],
  freed: List<Stored> = [],
  forgotten: List<Handle> = [],
  reports: List<Report> = [Report { entries: [], ended: [] }],
  lock_limit: Int = page_count,
  now: Duration = 0s,
  deadlines: List<(Handle, Duration)> = [],  // These are in the order that they were set.

  // How often each page should have been opened, and how often for writing.
  page_openings: List<(Int, Int)> = List.filled(page_count, (0, 0)),
}

// It has no zeros, so any byte that's left behind shows, and it isn't uniform, so a shift does.
fn secret_bytes(size: Size, salt: Int) -> List<u8> {
  pattern = List.filled_by(251, i => u8(1 + (i + salt) % 255))
  copy pattern.repeat(size / 251 + 1)[..size]
}

fn zeros_for(bytes: [u8]) -> List<u8> { List.filled(bytes.size, u8(0)) }

fn Stored.area(self) -> Area { Area.of_value(@start, @bytes.size) }

fn Stored.pages(self) -> Pages { @area().pages() }

fn Stored.is_on(self, open: [Pages]) -> Bool { open.any(pages => @area().is_on(pages)) }

fn add_opening(edit exposure: Exposure, opening: Opening) {
  exposure.openings += 1
  exposure.time += opening.time()
}

fn Model.count_opening(edit self, open: [Pages], opening: Opening) {
  for number in 0..page_count {
    if open.any(pages => pages.has(number)) {
      @page_openings[number].0 += 1
      @page_openings[number].1 += Int(opening is :to_write)
    }
  }
}

fn Model.open(edit self, open: [Pages], opening: Opening) {
  @count_opening(open, opening)
  for edit value in @live {
    if value.is_on(open) { add_opening(edit value.exposed, opening) }
  }
}

fn Model.position_of(self, handle: Handle) -> Size {
  @live.find_where(value => value.handle == handle) else panic("it has ended already")
}

fn Model.access(edit self, handles: [Handle], opening: Opening) {
  positions = handles.map(handle => @position_of(handle))
  @open(positions.map(at => @live[at].pages()), opening)
  @now += opening.time()
  for at in Set.of(positions) { add_opening(edit @live[at].accessed, opening) }
}

// A read or a write, which takes a use, unlike the access that stores a value.
fn Model.lend(edit self, handles: [Handle], opening: Opening) {
  @access(handles, opening)
  for handle in Set.of(handles) {
    at = @position_of(handle)
    @live[at].uses_left = @live[at].uses_left.map(count => count - 1)
    if @live[at].uses_left == 0 { @end(handle, :used_up) }
  }
}

// Each move is an opening of the old and new pages. That gives an exact count for the values that
// stayed. For one that moved, the count depends on the order of the moves, so it only has limits.
// `written` is what the same request opened afterward, which the caller goes on to record.
fn Model.follow_moves(edit self, heap: SecretHeap, written: [Pages]) {
  var moves = List<[Pages; 2]>()
  for value in @live {
    start = address_of(heap, value.handle)
    if start != value.start {
      moves.push([value.pages(), Area.of_value(start, value.bytes.size).pages()])
    }
  }

  if moves.is_empty() { return }
  for move in moves { @count_opening(move, :to_write) }
  audit = heap.audit()
  for edit value in @live {
    start = address_of(heap, value.handle)
    if start == value.start {
      value.exposed.openings += moves.count(move => value.is_on(move))
    } else {
      entry = audit.first_where(it => it.handle == value.handle) else panic("it's not audited")
      value.start = start
      reported = entry.exposed.openings - Int(value.is_on(written))
      expect 1 <= reported - value.exposed.openings <= moves.size
      value.exposed.openings = reported
    }
  }
}

fn Model.used_pages(self) -> List<Bool> {
  List.filled_by(page_count, n => @live.any(value => value.is_on([Pages.only(n)])))
}

// A page is wiped as it's unlocked.
fn Model.unlock_emptied(edit self, was_used: [Bool]) {
  for n, is_used in @used_pages() {
    if was_used[n] and not is_used { @open([Pages.only(n)], :to_write) }
  }
}

fn Model.end(edit self, handle: Handle, ending: Ending) {
  at = @position_of(handle)
  was_used = @used_pages()
  @open([@live[at].pages()], :to_write)
  @freed.push(Stored { ..@live.remove(at), ending })
  @deadlines.retain(((other, _)) => other != handle)
  @unlock_emptied(was_used)
}

fn Model.set_deadline(edit self, handle: Handle, lifetime: Duration) {
  @deadlines.retain(((other, _)) => other != handle)
  @deadlines.push((handle, @now + lifetime))
}

fn Model.next_deadline(self) -> Duration? { @deadlines.map(it => max(it.1 - @now, 0s)).min() }

fn Model.expire(edit self) -> Size {
  due = @deadlines.filter(((_, deadline)) => deadline <= @now).sorted_by(it => it.1)
  for (handle, deadline) in due { @end(handle, :expired(@now - deadline)) }
  due.size
}

fn Model.free_where(edit self, is_chosen: fn(Stored) -> Bool) -> Size {
  _ = @expire()
  chosen = @live.filter(is_chosen).sorted_by(value => value.start)
  for value in chosen { @end(value.handle, :freed) }
  chosen.size
}

fn Model.room(self) -> Int {
  page_count * page - @live.sum(value => space_for(value.bytes.size))
}

fn Model.pick(self, choice: Choice) -> Stored? {
  if @live.is_empty() { none } else { @live[Int(choice) % @live.size] }
}

fn Model.take_step(edit self, edit heap: SecretHeap, step: Step, salt: Int) {
  time = (salt + 1) * 1ms
  match step {
    :store(length, guest, limits) =>
      @store(edit heap, secret_bytes(length.bytes(), salt), guest, limits)
    :store_together(lengths, guest, limits) => {
      secrets = List.filled_by(lengths.size, at => secret_bytes(lengths[at].bytes(), salt + at))
      @store_together(edit heap, secrets, guest, limits)
    }
    :resize(choice, length) => @resize(edit heap, choice, length.bytes())
    :renew(choice, seconds) => @renew(edit heap, choice, seconds)
    :free(choice) => @free(edit heap, choice)
    :free_group(guest) => {
      expect heap.free_group(guest.group()) == @free_where(value => value.guest == guest)
    }
    :free_all => { expect heap.free_all() == @free_where(_ => true) }
    :overwrite(choice) => @overwrite(edit heap, choice, salt)
    :read(choice) => @read(edit heap, choice, time)
    :read_together(a, b) => @read_together(edit heap, [a, b], time)
    :wait(pause) => @wait(pause)
    :sweep => { expect heap.sweep() == @expire() }
    :limit_locks(limit) => {
      heap.set_lock_limit(limit)
      @lock_limit = limit
    }
    :report => @reports.push(Report { entries: heap.audit(), ended: @freed.map(it => it.handle) })
    :forget(choice) => @forget(edit heap, choice)
  }
}

fn refusal_of(call: fn() fails HeapError) -> HeapError? {
  call() catch refusal { return refusal }
  none
}

// Follows the start of a call that named these values, and says whether it found them all. It has
// to have failed with :already_freed exactly if one of them was due.
fn Model.finds(edit self, handles: [Handle], refusal: HeapError?) -> Bool {
  _ = @expire()
  are_live = handles.all(handle => @live.any(value => value.handle == handle))
  expect are_live == (refusal != :already_freed)
  are_live
}

// Makes a call that has no other reason to fail, and says whether it found these values.
fn Model.call_on(edit self, handles: [Handle], call: fn() fails HeapError) -> Bool {
  refusal = refusal_of(call)
  expect refusal is none | some(:already_freed)
  @finds(handles, refusal)
}

// Follows the start of a call that was given these limits, and says whether they're allowed. It has
// to have failed with :limit_not_positive exactly if they aren't.
fn Model.allows(edit self, limits: Limits, refusal: HeapError?) -> Bool {
  _ = @expire()
  expect limits.are_refused() == (refusal == :limit_not_positive)
  not limits.are_refused()
}

// Checks that a request for `extra` more bytes was granted exactly if they fit. Only a system that
// grants fewer locks than the allowance may refuse it otherwise.
fn Model.check_grant(self, heap: SecretHeap, extra: Int, refusal: HeapError?) {
  if refusal is none {
    locked_before = @used_pages().count(x => x)
    expect extra <= @room() and heap.locked_pages() <= max(locked_before, @lock_limit)
  } else {
    expect refusal == if extra > @room() { HeapError.allowance_used_up } else { :lock_refused }
    expect extra > @room() or @lock_limit < page_count
    expect raw_region(heap) == @region()[..]
  }
}

fn Model.store(edit self, edit heap: SecretHeap, bytes: [u8], guest: Guest, limits: Limits) {
  var source = copy bytes, made: Handle? = none
  refusal = refusal_of(() => {
    made = heap.store(edit source, guest.group(), "", limits.lifetime(), limits.uses)
  })

  expect source == if refusal is none { zeros_for(bytes) } else { copy bytes }
  if not @allows(limits, refusal) { return }

  @check_grant(heap, space_for(bytes.size), refusal)
  around = @surroundings(guest, old_place: none)
  handle = made else {
    expect not around.has_place_for(bytes.size)
    return
  }

  value = Stored { handle, bytes, guest, start: address_of(heap, handle), uses_left: limits.uses }
  @check_place(heap, handle, bytes.size, around)
  @follow_moves(heap, [value.pages()])
  @live.push(value)
  if limits.lifetime() is some(lifetime) { @set_deadline(handle, lifetime) }
  @access([handle], :to_write)
}

// The call has to do what storing them one by one does, or nothing if any of those is refused.
fn Model.store_together(
  edit self,
  edit heap: SecretHeap,
  secrets: List<List<u8>>,
  guest: Guest,
  limits: Limits,
) {
  var twin = duplicate(heap), sources = copy secrets, handles = List<Handle>()
  refusal = refusal_of(() => {
    handles = heap.store_together(edit sources, guest.group(), [], limits.lifetime(), limits.uses)
  })

  expect sources == if refusal is none { secrets.map(bytes => zeros_for(bytes)) } else { secrets }
  if not @allows(limits, refusal) { return }

  @check_grant(heap, secrets.sum(bytes => space_for(bytes.size)), refusal)
  var one_by_one = copy self
  for bytes in secrets { one_by_one.store(edit twin, bytes, guest, limits) }
  made = one_by_one.live[@live.size..].map(value => value.handle)
  expect (refusal is none) == (made.size == secrets.size)
  if refusal is none {
    expect handles == made
    self = one_by_one
  }
}

fn Model.resize(edit self, edit heap: SecretHeap, choice: Choice, size: Size) {
  Stored { handle, .. } = @pick(choice) else return
  refusal = refusal_of(() => heap.resize(handle, size))
  if not @finds([handle], refusal) { return }

  at = @position_of(handle)
  extra = space_for(size) - @live[at].area().size()
  @check_grant(heap, extra, refusal)
  around = @surroundings(@live[at].guest, old_place: @live[at].area())
  if refusal is not none {
    expect extra > 0 and not around.has_place_for(size)
    return
  }

  was_used = @used_pages()
  @check_place(heap, handle, size, around)
  @follow_moves(heap, [])
  if size < @live[at].bytes.size {
    tail = Area { start: @live[at].start + size, end: @live[at].area().end }
    @open([tail.pages()], :to_write)
  }

  @live[at].bytes.truncate(size)
  @live[at].bytes.grow_to(size, 0)
  @unlock_emptied(was_used)
}

fn Model.renew(edit self, edit heap: SecretHeap, choice: Choice, seconds: Seconds) {
  Stored { handle, .. } = @pick(choice) else return
  if seconds <= 0 {
    _ = @expire()
    expect heap.renew(handle, seconds * 1s) fails HeapError.limit_not_positive
  } else if @call_on([handle], () => heap.renew(handle, seconds * 1s)) {
    @set_deadline(handle, seconds * 1s)
  }
}

fn Model.free(edit self, edit heap: SecretHeap, choice: Choice) {
  Stored { handle, .. } = @pick(choice) else return
  if @call_on([handle], () => heap.free(handle)) { @end(handle, :freed) }
}

fn Model.overwrite(edit self, edit heap: SecretHeap, choice: Choice, salt: Int) {
  Stored { handle, bytes, .. } = @pick(choice) else return
  secret = secret_bytes(bytes.size, salt)
  if @call_on([handle], () => heap.write(handle, (edit lent) => lent.copy_from(secret))) {
    @live[@position_of(handle)].bytes = secret
    @lend([handle], :to_write)
  }
}

fn Model.read(edit self, edit heap: SecretHeap, choice: Choice, time: Duration) {
  Stored { handle, bytes, .. } = @pick(choice) else return
  is_found = @call_on([handle], () => {
    seen = heap.read(handle, lent => {
      _ = tasks.sleep(time)
      copy lent
    })

    expect seen == bytes
  })

  if is_found { @lend([handle], :to_read(time)) }
}

fn Model.read_together(edit self, edit heap: SecretHeap, choices: [Choice], time: Duration) {
  values = choices.filter_map(choice => @pick(choice))
  handles = values.map(value => value.handle)
  are_found = @call_on(handles, () => {
    seen = heap.read_together(handles, all => {
      _ = tasks.sleep(time)
      all.map(bytes => copy bytes)
    })

    expect seen == values.map(value => value.bytes)
  })

  if are_found { @lend(handles, :to_read(time)) }
}

fn Model.wait(edit self, pause: Pause) {
  time = match pause {
    :until_next_deadline => @next_deadline() else 0s
    :one_second => 1s
    :three_seconds => 3s
  }

  _ = tasks.sleep(time)
  @now += time
}

fn Model.forget(edit self, edit heap: SecretHeap, choice: Choice?) {
  // What's about to be dropped has to be right too.
  @check_audit(heap)
  if choice is some(n) {
    report = @reports[Int(n) % @reports.size]
    heap.forget_freed(report.entries)
    @forgotten.extend(report.ended)
  } else {
    heap.forget_freed()
    @forgotten = @freed.map(it => it.handle)
  }

  @check_audit(heap)
}

fn Model.surroundings(self, guest: Guest, old_place: Area?) -> Surroundings {
  others = @live.filter(it => it.area() != old_place)
  Surroundings {
    neighbors: others.map(it => Neighbor { area: it.area(), is_stranger: it.guest != guest }),
    is_locked: @used_pages(),
    lock_limit: @lock_limit,
    old_place,
  }
}

// If there was a gap for a value, it went in one of the best, and no other value moved. If not,
// everything happened within one of the best runs of pages.
fn Model.check_place(self, heap: SecretHeap, handle: Handle, size: Size, around: Surroundings) {
  place = Area.of_value(address_of(heap, handle), size)
  moved = @live.filter(it => it.handle != handle and address_of(heap, it.handle) != it.start)
  best_gaps = around.best_gaps(place.size())
  if not best_gaps.is_empty() {
    expect best_gaps.any(gap => place.is_within(gap)) and moved.is_empty()
    return
  }

  // Under a lock limit, a larger value may take any gap.
  if size > page and @lock_limit < page_count and moved.is_empty() { return }

  var touched: List<Area> = [place]
  for value in moved {
    touched.push(value.area())
    touched.push(Stored { ..value, start: address_of(heap, value.handle) }.area())
  }

  expect around.best_runs(place.size()).any(run => touched.all(area => area.is_within(run)))
}

fn Model.region(self) -> List<u8> {
  var region = List.filled(page_count * page, u8(0))
  for value in @live {
    region[value.start..value.start + value.bytes.size].copy_from(value.bytes)
  }

  region
}

// The region holds each live value once and zeros elsewhere, and just the pages in use are locked.
fn Model.inspect(self, heap: SecretHeap) {
  is_used = @used_pages()
  var next_free = 0
  for value in @live.sorted_by(value => address_of(heap, value.handle)) {
    start = address_of(heap, value.handle)
    expect start == value.start
    expect start >= next_free and heap.size_of(value.handle) == value.bytes.size
    next_free = start + space_for(value.bytes.size)
  }

  expect raw_region(heap) == @region()[..]
  expect List.filled_by(page_count, n => is_page_locked(heap, n)) == is_used
  expect heap.free_bytes() == @room() and not has_open_page(heap)
  expect page_openings(heap) == @page_openings and heap.locked_pages() == is_used.count(x => x)

  blank = List.filled(is_used.count(x => not x) * page, u8(0))
  expect heap.swap_image() == blank and heap.crash_dump() == blank
  expect heap.time_to_next_deadline() == @next_deadline()
}

fn Model.check_audit(self, heap: SecretHeap) {
  audit = heap.audit()
  remembered = @freed.filter(value => not @forgotten.has(value.handle))
  for (values, is_freed) in [(@live[..], false), (remembered[..], true)] {
    reported = audit.filter(entry => entry.is_freed == is_freed)
    expect reported.size == values.size
    for value in values {
      entry = reported.first_where(it => it.handle == value.handle) else panic("it's not audited")
      expect entry.exposed == value.exposed and entry.accessed == value.accessed
      expect entry.group == value.guest.group() and entry.ending == value.ending
    }
  }
}

fn run(steps: [Step]) {
  var heap = SecretHeap(page_count), model = Model {}
  for number, step in steps {
    model.take_step(edit heap, step, number)
    model.inspect(heap)
  }

  model.check_audit(heap)
  for value in model.freed {
    expect heap.size_of(value.handle) fails HeapError.already_freed
  }
}

test "the heap agrees with a plain list" (steps: List<Step>) { run(steps) }

// Generated lists are short, so each mix of steps gets long runs too.
fn run_long(mix: Mix, steps: Size) { run(random_steps(mix, steps, seed: each(1..=24))) }

test "the heap agrees with a plain list over a long, crowded run" { run_long(:crowded, steps: 400) }

test "the heap agrees with a plain list over a long run in which values end in every way" {
  run_long(:endings, steps: 400)
}

test "the heap agrees with a plain list over a long run of secrets that are stored together" {
  run_long(:check_ins, steps: 400)
}

test "the heap agrees with a plain list over a long run of reports and forgetting" {
  run_long(:reports, steps: 200)
}
