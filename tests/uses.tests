import secretheap { Exposure, Group, HeapError, SecretHeap, has_open_page }
import ./helpers { Interrupted, ManualClock, contents, endings, exposed_openings, holds, keep }

with Clock = ManualClock {}

test "each access that's granted takes one use, and the last one wipes the value" {
  var heap = SecretHeap(2)
  a = keep(edit heap, "aaaa", lifetime: 60s, uses: 2)
  b = keep(edit heap, "bbbb")
  c = keep(edit heap, "cccc")
  heap.free(c)
  expect heap.read_together([a, c], all => all.size) fails HeapError.already_freed
  expect heap.read_together([a, a, b], all => all.size) == 3 and contents(heap) == "aaaabbbb"

  expect heap.read(a, _ => { fail Interrupted {} }) fails Interrupted {}
  expect contents(heap) == "bbbb" and endings(heap) == [:used_up, none, :freed]
  expect heap.audit()[0].accessed.openings == 3 and holds(edit heap, b, "bbbb")
  expect holds(edit heap, a, "aaaa") fails HeapError.already_freed

  Clock.time = 60s
  expect heap.time_to_next_deadline() is none and heap.sweep() == 0
}

test "storing, resizing and renewing neither take a use nor add one" {
  var heap = SecretHeap(2)
  code = keep(edit heap, "471108", uses: 2)
  _ = keep(edit heap, "neighbor")
  expect holds(edit heap, code, "471108")
  heap.resize(code, 5000)
  heap.resize(code, 4)
  heap.renew(code, 1h)
  expect holds(edit heap, code, "4711") and contents(heap) == "neighbor"
}

test "a write's edits go too if it was the last use, in an opening of its own" {
  var heap = SecretHeap(1)
  code = heap.allocate(4, Group(1), uses: 1)
  _ = heap.allocate(4, Group(1))
  expect heap.write(code, (edit bytes) => {
    bytes.fill(7)
    Clock.time += 3ms
    fail Interrupted {}
  }) fails Interrupted {}

  expect contents(heap) == "" and not has_open_page(heap)
  expect heap.audit().all(entry => entry.exposed == Exposure { openings: 2, time: 3ms })
  expect heap.audit().map(entry => entry.accessed.openings) == [1, 0]
}

test "several values can be used up together, even if they're named twice" {
  var heap = SecretHeap(2)
  code = keep(edit heap, "4711", uses: 1)
  typed = keep(edit heap, "4711", group: 2, uses: 1)
  expect heap.read_together([code, typed, code], all => all[0] == all[1])
  expect endings(heap) == [:used_up, :used_up] and heap.locked_pages() == 0
}

test "the first limit that's reached ends the value" {
  var heap = SecretHeap(1)
  in_use = keep(edit heap, "471108", lifetime: 10s, uses: 1)
  unused = keep(edit heap, "902210", lifetime: 10s, uses: Int.max_value())
  Clock.time = 9s
  heap.read(in_use, _ => { Clock.time += 5s })
  expect endings(heap) == [:used_up, none]
  expect holds(edit heap, unused, "902210") fails HeapError.already_freed
  expect endings(heap) == [:used_up, :expired(4s)]
}

test "zero uses or less are refused before any other error, after wiping what's due" {
  var heap = SecretHeap(1), source = List.filled(each(6, 5000), u8(7))
  size = source.size
  count = each(0, -1, Int.min_value())
  _ = keep(edit heap, "471108", lifetime: 1s)
  Clock.time = 1s
  expect heap.store(edit source, Group(1), uses: count) fails HeapError.limit_not_positive
  expect source == List.filled(size, u8(7)) and contents(heap) == ""
  expect heap.allocate(size, Group(1), lifetime: 1h, uses: count) fails :limit_not_positive
}

test "a value doesn't inherit the limits of the one whose place it takes" {
  var heap = SecretHeap(1)
  heap.free(keep(edit heap, "471108", lifetime: 1s, uses: 1))
  code = keep(edit heap, "902210")
  Clock.time = 1s
  expect holds(edit heap, code, "902210") and holds(edit heap, code, "902210")
}

test "used-up values are wiped in the order that they were named" {
  var heap = SecretHeap(1)
  handles = List.filled_by(3, _ => heap.allocate(8, Group(1), uses: 1))
  heap.read_together([2, 0, 1, 2].map(at => handles[at]), _ => {})
  expect endings(heap) == [:used_up, :used_up, :used_up] and heap.locked_pages() == 0
  expect heap.audit().map(entry => entry.accessed.openings) == [1, 1, 1]
  expect exposed_openings(heap) == [3, 4, 2]
}

test "a write that fails keeps its edits, and takes a use" {
  var heap = SecretHeap(1)
  code = keep(edit heap, "4711", uses: 2)
  expect heap.write(code, (edit bytes) => {
    bytes[0] = '9'
    fail Interrupted {}
  }) fails Interrupted {}

  expect holds(edit heap, code, "9711") and endings(heap) == [:used_up]
  expect heap.audit()[0].accessed.openings == 3 and exposed_openings(heap) == [4]
}
