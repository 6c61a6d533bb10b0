// Runs the heap beside a plain list of byte strings, and inspects the whole region after each step.
// The list is in model/state.tests, and this file takes each step in both.

import secretheap { Handle, HeapError, SecretHeap, address_of, duplicate, raw_region }
import tasks
import ./model/geometry { Area, page_count, space_for }
import ./model/state { Model, Report, Stored }
import ./model/steps { Choice, Guest, Limits, Mix, Pause, Seconds, Step, random_steps }

fn run(steps: [Step]) {
  var heap = SecretHeap(page_count), model = Model {}
  for number, step in steps {
    model.take_step(edit heap, step, number)
    model.inspect(heap)
  }

  model.check_audit(heap)
  for value in model.freed {
    expect heap.size_of(value.handle) fails HeapError.already_freed
  }
}

test "the heap agrees with a plain list" (steps: List<Step>) { run(steps) }

// Generated lists are short, so each mix of steps gets long runs too.
fn run_long(mix: Mix, steps: Size) { run(random_steps(mix, steps, seed: each(1..=24))) }

test "the heap agrees with a plain list over a long, crowded run" { run_long(:crowded, steps: 400) }

test "the heap agrees with a plain list over a long run in which values end in every way" {
  run_long(:endings, steps: 400)
}

test "the heap agrees with a plain list over a long run of secrets that are stored together" {
  run_long(:check_ins, steps: 400)
}

test "the heap agrees with a plain list over a long run of reports and forgetting" {
  run_long(:reports, steps: 200)
}

fn Model.take_step(edit self, edit heap: SecretHeap, step: Step, salt: Int) {
  time = (salt + 1) * 1ms
  match step {
    :store(length, guest, limits) =>
      @store(edit heap, secret_bytes(length.bytes(), salt), guest, limits)
    :store_together(lengths, guest, limits) => {
      secrets = List.filled_by(lengths.size, at => secret_bytes(lengths[at].bytes(), salt + at))
      @store_together(edit heap, secrets, guest, limits)
    }
    :resize(choice, length) => @resize(edit heap, choice, length.bytes())
    :renew(choice, seconds) => @renew(edit heap, choice, seconds)
    :free(choice) => @free(edit heap, choice)
    :free_group(guest) => {
      expect heap.free_group(guest.group()) == @free_where(value => value.guest == guest)
    }
    :free_all => { expect heap.free_all() == @free_where(_ => true) }
    :overwrite(choice) => @overwrite(edit heap, choice, salt)
    :read(choice) => @read(edit heap, choice, time)
    :read_together(a, b) => @read_together(edit heap, [a, b], time)
    :wait(pause) => @wait(pause)
    :sweep => { expect heap.sweep() == @expire() }
    :limit_locks(limit) => {
      heap.set_lock_limit(limit)
      @lock_limit = limit
    }
    :report => @reports.push(Report { entries: heap.audit(), ended: @freed.map(it => it.handle) })
    :forget(choice) => @forget(edit heap, choice)
  }
}

fn Model.store(edit self, edit heap: SecretHeap, bytes: [u8], guest: Guest, limits: Limits) {
  var source = copy bytes, made: Handle? = none
  refusal = refusal_of(() => {
    made = heap.store(edit source, guest.group(), "", limits.lifetime(), limits.uses)
  })

  expect source == if refusal is none { zeros_for(bytes) } else { copy bytes }
  if not @allows(limits, refusal) { return }

  @check_grant(heap, space_for(bytes.size), refusal)
  around = @surroundings(guest, old_place: none)
  handle = made else {
    expect not around.has_place_for(bytes.size)
    return
  }

  value = Stored { handle, bytes, guest, start: address_of(heap, handle), uses_left: limits.uses }
  @check_place(heap, handle, bytes.size, around)
  @follow_moves(heap, [value.pages()])
  @live.push(value)
  if limits.lifetime() is some(lifetime) { @set_deadline(handle, lifetime) }
  @access([handle], :to_write)
}

// The call has to do what storing them one by one does, or nothing if any of those is refused.
fn Model.store_together(
  edit self,
  edit heap: SecretHeap,
  secrets: List<List<u8>>,
  guest: Guest,
  limits: Limits,
) {
  var twin = duplicate(heap), sources = copy secrets, handles = List<Handle>()
  refusal = refusal_of(() => {
    handles = heap.store_together(edit sources, guest.group(), [], limits.lifetime(), limits.uses)
  })

  expect sources == if refusal is none { secrets.map(bytes => zeros_for(bytes)) } else { secrets }
  if not @allows(limits, refusal) { return }

  @check_grant(heap, secrets.sum(bytes => space_for(bytes.size)), refusal)
  var one_by_one = copy self
  for bytes in secrets { one_by_one.store(edit twin, bytes, guest, limits) }
  made = one_by_one.live[@live.size..].map(value => value.handle)
  expect (refusal is none) == (made.size == secrets.size)
  if refusal is none {
    expect handles == made
    self = one_by_one
  }
}

fn Model.resize(edit self, edit heap: SecretHeap, choice: Choice, size: Size) {
  Stored { handle, .. } = @pick(choice) else return
  refusal = refusal_of(() => heap.resize(handle, size))
  if not @finds([handle], refusal) { return }

  at = @position_of(handle)
  extra = space_for(size) - @live[at].area().size()
  @check_grant(heap, extra, refusal)
  around = @surroundings(@live[at].guest, old_place: @live[at].area())
  if refusal is not none {
    expect extra > 0 and not around.has_place_for(size)
    return
  }

  was_used = @used_pages()
  @check_place(heap, handle, size, around)
  @follow_moves(heap, [])
  if size < @live[at].bytes.size {
    tail = Area { start: @live[at].start + size, end: @live[at].area().end }
    @open([tail.pages()], :to_write)
  }

  @live[at].bytes.truncate(size)
  @live[at].bytes.grow_to(size, 0)
  @unlock_emptied(was_used)
}

fn Model.renew(edit self, edit heap: SecretHeap, choice: Choice, seconds: Seconds) {
  Stored { handle, .. } = @pick(choice) else return
  if seconds <= 0 {
    _ = @expire()
    expect heap.renew(handle, seconds * 1s) fails HeapError.limit_not_positive
  } else if @call_on([handle], () => heap.renew(handle, seconds * 1s)) {
    @set_deadline(handle, seconds * 1s)
  }
}

fn Model.free(edit self, edit heap: SecretHeap, choice: Choice) {
  Stored { handle, .. } = @pick(choice) else return
  if @call_on([handle], () => heap.free(handle)) { @end(handle, :freed) }
}

fn Model.overwrite(edit self, edit heap: SecretHeap, choice: Choice, salt: Int) {
  Stored { handle, bytes, .. } = @pick(choice) else return
  secret = secret_bytes(bytes.size, salt)
  if @call_on([handle], () => heap.write(handle, (edit lent) => lent.copy_from(secret))) {
    @live[@position_of(handle)].bytes = secret
    @lend([handle], :to_write)
  }
}

fn Model.read(edit self, edit heap: SecretHeap, choice: Choice, time: Duration) {
  Stored { handle, bytes, .. } = @pick(choice) else return
  is_found = @call_on([handle], () => {
    seen = heap.read(handle, lent => {
      _ = tasks.sleep(time)
      copy lent
    })

    expect seen == bytes
  })

  if is_found { @lend([handle], :to_read(time)) }
}

fn Model.read_together(edit self, edit heap: SecretHeap, choices: [Choice], time: Duration) {
  values = choices.filter_map(choice => @pick(choice))
  handles = values.map(value => value.handle)
  are_found = @call_on(handles, () => {
    seen = heap.read_together(handles, all => {
      _ = tasks.sleep(time)
      all.map(bytes => copy bytes)
    })

    expect seen == values.map(value => value.bytes)
  })

  if are_found { @lend(handles, :to_read(time)) }
}

fn Model.wait(edit self, pause: Pause) {
  time = match pause {
    :until_next_deadline => @next_deadline() else 0s
    :one_second => 1s
    :three_seconds => 3s
  }

  _ = tasks.sleep(time)
  @now += time
}

fn Model.forget(edit self, edit heap: SecretHeap, choice: Choice?) {
  // What's about to be dropped has to be right too.
  @check_audit(heap)
  if choice is some(n) {
    report = @reports[Int(n) % @reports.size]
    heap.forget_freed(report.entries)
    @forgotten.extend(report.ended)
  } else {
    heap.forget_freed()
    @forgotten = @freed.map(it => it.handle)
  }

  @check_audit(heap)
}

fn refusal_of(call: fn() fails HeapError) -> HeapError? {
  call() catch refusal { return refusal }
  none
}

// Follows the start of a call that named these values, and says whether it found them all. It has
// to have failed with :already_freed exactly if one of them was due.
fn Model.finds(edit self, handles: [Handle], refusal: HeapError?) -> Bool {
  _ = @expire()
  are_live = handles.all(handle => @live.any(value => value.handle == handle))
  expect are_live == (refusal != :already_freed)
  are_live
}

// Makes a call that has no other reason to fail, and says whether it found these values.
fn Model.call_on(edit self, handles: [Handle], call: fn() fails HeapError) -> Bool {
  refusal = refusal_of(call)
  expect refusal is none | some(:already_freed)
  @finds(handles, refusal)
}

// Follows the start of a call that was given these limits, and says whether they're allowed. It has
// to have failed with :limit_not_positive exactly if they aren't.
fn Model.allows(edit self, limits: Limits, refusal: HeapError?) -> Bool {
  _ = @expire()
  expect limits.are_refused() == (refusal == :limit_not_positive)
  not limits.are_refused()
}

// Checks that a request for `extra` more bytes was granted exactly if they fit. Only a system that
// grants fewer locks than the allowance may refuse it otherwise.
fn Model.check_grant(self, heap: SecretHeap, extra: Int, refusal: HeapError?) {
  if refusal is none {
    locked_before = @used_pages().count(x => x)
    expect extra <= @room() and heap.locked_pages() <= max(locked_before, @lock_limit)
  } else {
    expect refusal == if extra > @room() { HeapError.allowance_used_up } else { :lock_refused }
    expect extra > @room() or @lock_limit < page_count
    expect raw_region(heap) == @region()[..]
  }
}

fn Model.pick(self, choice: Choice) -> Stored? {
  if @live.is_empty() { none } else { @live[Int(choice) % @live.size] }
}

// It has no zeros, so any byte that's left behind shows, and it isn't uniform, so a shift does.
fn secret_bytes(size: Size, salt: Int) -> List<u8> {
  pattern = List.filled_by(251, i => u8(1 + (i + salt) % 255))
  copy pattern.repeat(size / 251 + 1)[..size]
}

fn zeros_for(bytes: [u8]) -> List<u8> { List.filled(bytes.size, u8(0)) }
