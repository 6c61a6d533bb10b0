import secretheap { Group, HeapError, SecretHeap, address_of, page_size }
import ./helpers { ManualClock, contents, endings, exposed_openings, holds, keep }

with Clock = ManualClock {}

const longest = Duration.from_seconds(Int.max_value())

test "a value is due at its deadline exactly" {
  var heap = SecretHeap(2)
  code = keep(edit heap, "471108", lifetime: 60s)
  _ = keep(edit heap, "hunter22", group: 2)
  Clock.time = 60s - 1us
  expect holds(edit heap, code, "471108") and heap.time_to_next_deadline() == 1us

  Clock.time = 60s
  expect holds(edit heap, code, "471108") fails HeapError.already_freed
  expect heap.locked_pages() == 1 and heap.free_bytes() == 8184 and contents(heap) == "hunter22"
  expect heap.time_to_next_deadline() is none and endings(heap) == [:expired(0s), none]
}

test "a due value's room is available to the call that wipes it, even if that then fails" {
  var heap = SecretHeap(1)
  _ = keep(edit heap, "a".repeat(page_size), lifetime: 10s)
  Clock.time = 9s
  expect keep(edit heap, "12345678") fails HeapError.allowance_used_up
  Clock.time = 25s
  expect heap.free_bytes() == 0 and heap.time_to_next_deadline() == 0s

  if each(true, false) {
    _ = keep(edit heap, "b".repeat(page_size))
    expect endings(heap) == [:expired(15s), none] and contents(heap) == "b".repeat(page_size)
  } else {
    var source = List.filled(5000, u8('b'))
    expect heap.store(edit source, Group(1)) fails HeapError.allowance_used_up
    expect source == List.filled(5000, u8('b'))
    expect contents(heap) == "" and heap.locked_pages() == 0
  }
}

test "an access that began in time finishes, and reports wipe nothing" {
  var heap = SecretHeap(1)
  code = keep(edit heap, "471108", lifetime: 10s)
  Clock.time = 9s
  expect heap.read(code, bytes => {
    Clock.time += 5s
    bytes == "471108".bytes
  })

  expect endings(heap) == [none] and not heap.audit()[0].is_freed
  expect heap.size_of(code) == 6 and heap.locked_pages() == 1 and heap.free_bytes() == 4088
  expect heap.swap_image().is_empty() and heap.crash_dump().is_empty()
  expect heap.time_to_next_deadline() == 0s
  heap.forget_freed()
  heap.set_lock_limit(1)
  expect contents(heap) == "471108"

  expect heap.sweep() == 1 and endings(heap) == [:expired(4s)] and heap.audit()[0].is_freed
}

test "freeing a group or everything doesn't count the values that were due" {
  var heap = SecretHeap(1)
  _ = keep(edit heap, "aaaaaaaa", lifetime: 5s)
  for text in ["bbbbbbbb", "cccccccc"] { _ = keep(edit heap, text) }
  stranger = keep(edit heap, "dddddddd", group: 2)
  before = heap.audit()[3]
  Clock.time = 6s
  expect heap.free_group(Group(1)) == 2 and endings(heap) == [:expired(1s), :freed, :freed, none]

  after = heap.audit()[3]
  expect address_of(heap, stranger) == 24 and contents(heap) == "dddddddd"
  expect after.exposed.openings == before.exposed.openings + 3 and after.accessed == before.accessed
  expect heap.free_group(Group(1)) == 0 and heap.free_all() == 1 and heap.locked_pages() == 0

  _ = keep(edit heap, "eeeeeeee", lifetime: 1s)
  Clock.time = 7s
  expect heap.free_all() == 0 and contents(heap) == ""
}

test "a lifetime of zero or less is refused before any other error" {
  var heap = SecretHeap(1), source = List.filled(each(6, 5000), u8(7))
  size = source.size
  lifetime = each(0s, -1s, -longest)
  expect heap.store(edit source, Group(1), lifetime: lifetime) fails HeapError.limit_not_positive
  expect heap.allocate(size, Group(1), lifetime: lifetime) fails HeapError.limit_not_positive
  expect source == List.filled(size, u8(7)) and heap.audit().is_empty()
}

test "no lifetime is too long" {
  var heap = SecretHeap(1)
  Clock.time = 1s
  code = keep(edit heap, "471108", lifetime: longest)
  Clock.time += 365 * 24h
  expect holds(edit heap, code, "471108") and heap.time_to_next_deadline() == longest - 365 * 24h

  Clock.time = longest  // The clock stops at its latest time, which is before the deadline.
  expect holds(edit heap, code, "471108")
}

test "a lifetime counts from the start of the call, and may be over before that ends" {
  var heap = SecretHeap(1), typed = copy "471108".bytes
  _ = keep(edit heap, "earlier", lifetime: 1s)
  Clock.time = 1s
  Clock.tick = 1ms
  _ = heap.store(edit typed, Group(1), lifetime: 1us)
  expect typed.all(byte => byte == 0) and contents(heap) == "471108"

  Clock.time = 2s
  expect heap.sweep() == 1 and endings(heap) == [:expired(0s), :expired(1s - 1us)]
}

test "a call with another heap's handle still wipes what's due" {
  var heap = SecretHeap(1), other = SecretHeap(1)
  _ = keep(edit heap, "471108", lifetime: 1s)
  theirs = keep(edit other, "902210")
  Clock.time = 1s
  match each(0..6) {
    0 => {
      expect heap.read(theirs, _ => {}) fails HeapError.wrong_heap
    }
    1 => {
      expect heap.read_together([theirs], _ => {}) fails HeapError.wrong_heap
    }
    2 => {
      expect heap.write(theirs, (edit _) => {}) fails HeapError.wrong_heap
    }
    3 => { expect heap.resize(theirs, 0) fails HeapError.wrong_heap }
    4 => { expect heap.renew(theirs, 1s) fails HeapError.wrong_heap }
    else => { expect heap.free(theirs) fails HeapError.wrong_heap }
  }

  expect contents(heap) == ""
}

test "renewing opens no page, and resizing keeps the new deadline" {
  var heap = SecretHeap(2)
  code = keep(edit heap, "471108", lifetime: 60s)
  before = heap.audit()
  Clock.time = 50s
  heap.renew(code, 30s)
  expect heap.audit() == before
  heap.resize(code, 5000)
  Clock.time = 79s
  expect heap.sweep() == 0

  Clock.time = 80s
  expect heap.renew(code, 30s) fails HeapError.already_freed
  expect heap.locked_pages() == 0 and heap.sweep() == 0
}

test "a renewal replaces a longer lifetime, a shorter one or none" {
  var heap = SecretHeap(1)
  lifetimes: List<Duration?> = [longest, 2s, none]
  code = keep(edit heap, "471108", lifetime: lifetimes[each(0..3)])
  Clock.time = 1s
  heap.renew(code, 10s)
  Clock.time = 11s - 1us
  expect heap.sweep() == 0 and heap.time_to_next_deadline() == 1us
  Clock.time = 11s
  expect heap.sweep() == 1 and heap.time_to_next_deadline() is none
}

test "a renewal for zero or less is refused first, and only wipes what's due" {
  var heap = SecretHeap(1), other = SecretHeap(1)
  due = keep(edit heap, "471108", lifetime: 1s)
  live = keep(edit heap, "hunter22", lifetime: 3s)
  theirs = keep(edit other, "902210")
  Clock.time = 1s
  expect heap.renew([due, live, theirs][each(0..3)], each(0s, -1s)) fails :limit_not_positive
  expect contents(heap) == "hunter22" and heap.time_to_next_deadline() == 2s
}

test "due values are wiped by deadline, and then in the order that those were set" {
  var heap = SecretHeap(1)
  handles = [10s, 5s, 10s].map(lifetime => heap.allocate(8, Group(1), lifetime: lifetime))
  heap.renew(handles[0], 10s)
  Clock.time = 10s
  expect heap.sweep() == 3 and exposed_openings(heap) == [3, 1, 2]
  expect endings(heap) == [:expired(0s), :expired(5s), :expired(0s)]
}
