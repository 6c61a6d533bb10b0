import secretheap { Group, Handle, HeapError, SecretHeap, page_size }
import secretheap { page_openings, raw_region }
import ./helpers { ManualClock, contents, endings, exposed_openings, holds, keep, labels, page_of }

with Clock = ManualClock {}

fn secrets(texts: [Str]) -> List<List<u8>> { texts.map(text => copy text.bytes) }

// The first is all "a", the second all "b", and so on.
fn secrets_of_sizes(sizes: [Int]) -> List<List<u8>> {
  List.filled_by(sizes.size, at => List.filled(sizes[at], u8('a') + u8(at)))
}

fn expect_refusal(edit heap: SecretHeap, sizes: [Int], refusal: HeapError) {
  var sources = secrets_of_sizes(sizes)
  region = copy raw_region(heap)
  before = (heap.audit(), page_openings(heap), heap.locked_pages(), heap.free_bytes())
  expect heap.store_together(edit sources, Group(1), lifetime: 1s) fails refusal
  expect sources == secrets_of_sizes(sizes) and raw_region(heap) == region[..]
  expect (heap.audit(), page_openings(heap), heap.locked_pages(), heap.free_bytes()) == before
  expect heap.time_to_next_deadline() is none
}

test "a booking's secrets are stored in one call, which wipes each source" {
  texts = ["471108", "hunter22", "0042"]
  var heap = SecretHeap(2), sources = secrets(texts)
  handles = heap.store_together(edit sources, Group(1), ["door", "wifi", "safe"])
  expect sources == texts.map(text => List.filled(text.size, u8(0)))
  expect heap.locked_pages() == 1 and heap.free_bytes() == 8168
  expect labels(heap) == ["door", "wifi", "safe"]
  expect heap.audit().map(entry => entry.handle) == handles
  expect heap.audit().map(entry => entry.accessed.openings) == [1, 1, 1]
  expect exposed_openings(heap) == [3, 2, 1]
  for at, text in texts { expect holds(edit heap, handles[at], text) }
}

test "secrets that are stored together have one deadline, counted from the start of the call" {
  var heap = SecretHeap(1), sources = secrets(["471108", "hunter22", "0042"])
  Clock.tick = 1ms
  _ = heap.store_together(edit sources, Group(1), lifetime: 60s)
  Clock.tick = 0s
  Clock.time = 60s - 1us
  expect heap.sweep() == 0
  Clock.time = 60s
  expect heap.sweep() == 3 and endings(heap) == [:expired(0s), :expired(0s), :expired(0s)]
}

test "what comes due while secrets are being stored waits for the next call" {
  var heap = SecretHeap(1), sources = secrets(["aa", "bb", "cc"])
  _ = keep(edit heap, "earlier", lifetime: 1ms)
  Clock.tick = 1ms
  _ = heap.store_together(edit sources, Group(1), lifetime: 1us)
  expect contents(heap) == "earlieraabbcc" and heap.sweep() == 4
}

test "each of the secrets has the whole number of uses" {
  texts = ["471108", "0042"]
  var heap = SecretHeap(1), sources = secrets(texts)
  handles = heap.store_together(edit sources, Group(1), uses: 2)
  for at, text in texts {
    expect holds(edit heap, handles[at], text) and holds(edit heap, handles[at], text)
    expect holds(edit heap, handles[at], text) fails HeapError.already_freed
  }

  expect endings(heap) == [:used_up, :used_up] and heap.locked_pages() == 0
}

test "the secrets join their group's page, and expose no other group" {
  var heap = SecretHeap(3), sources = secrets_of_sizes([8, 8])
  code = keep(edit heap, "471108")
  _ = keep(edit heap, "902210", group: 2)
  stranger = heap.audit()[1]
  for handle in heap.store_together(edit sources, Group(1)) {
    expect page_of(heap, handle) == page_of(heap, code)
  }

  expect heap.locked_pages() == 2 and heap.audit()[1] == stranger
  expect heap.free_group(Group(1)) == 3
}

test "the secrets can have the room of a value that's due" {
  var heap = SecretHeap(1), sources = secrets_of_sizes([2048, 2048])
  _ = keep(edit heap, "x".repeat(4096), lifetime: 10s)
  Clock.time = 10s
  _ = heap.store_together(edit sources, Group(1))
  expect heap.free_bytes() == 0 and endings(heap) == [:expired(0s), none, none]
}

test "an empty list gives no handles and locks no page, but still wipes what's due" {
  var heap = SecretHeap(1), sources = secrets([])
  expect heap.store_together(edit sources, Group(1)).is_empty() and heap.locked_pages() == 0

  _ = keep(edit heap, "471108", lifetime: 1s)
  Clock.time = 1s
  heap.set_lock_limit(each(0, 1))
  expect heap.store_together(edit sources, Group(1)).is_empty() and contents(heap) == ""
}

test "a limit of zero or less is refused first, even with an empty list" {
  lists = [secrets([]), secrets(["471108", "0042"]), secrets_of_sizes([4096, 8])]
  given = lists[each(0..3)]
  var heap = SecretHeap(1), sources = copy given
  _ = keep(edit heap, "902210", lifetime: 1s)
  Clock.time = 1s
  limits: List<(Duration?, Int?)> = [(0s, none), (none, 0), (-1s, 1), (1s, -1)]
  (lifetime, uses) = limits[each(0..4)]
  expect heap.store_together(edit sources, Group(1), [], lifetime, uses) fails :limit_not_positive
  expect sources == given and endings(heap) == [:expired(0s)]
}

test "empty and large secrets are values of their own, and missing labels are empty" {
  var heap = SecretHeap(3), sources = secrets_of_sizes([0, 5000, 6])
  handles = heap.store_together(edit sources, Group(1), ["note"])
  expect handles.map(handle => heap.size_of(handle)) == [0, 5000, 6]
  expect labels(heap) == ["note", "", ""] and heap.free_bytes() == 7272
  heap.free(handles[1])
  expect holds(edit heap, handles[2], "cccccc") and holds(edit heap, handles[0], "")
}

test "spare labels are ignored, and one secret can be resized and renewed by itself" {
  var heap = SecretHeap(1), sources = secrets(["471108", "0042"])
  handles = heap.store_together(edit sources, Group(1), ["door", "safe", "spare"], lifetime: 1s)
  heap.resize(handles[0], 4)
  heap.renew(handles[0], 2s)
  Clock.time = 1s
  expect heap.sweep() == 1 and contents(heap) == "4711" and labels(heap) == ["door", "safe"]
}

test "if the allowance has room for only some of the secrets, nothing changes" {
  var heap = SecretHeap(1)
  _ = keep(edit heap, "471108")
  expect_refusal(edit heap, [8, 4081], :allowance_used_up)

  // These would fit, but for the rounding.
  expect_refusal(edit heap, [4088, 0], :allowance_used_up)
  expect_refusal(edit heap, [1, 1, 4073], :allowance_used_up)
}

test "if a lock limit leaves one of the secrets no place, nothing changes" {
  var heap = SecretHeap(2)
  heap.set_lock_limit(1)
  expect_refusal(edit heap, [6, 4096], :lock_refused)
  expect_refusal(edit heap, [5000, 5000], :allowance_used_up)

  var sources = secrets_of_sizes([6, 4088])
  expect heap.store_together(edit sources, Group(1)).size == 2
}

// Only pages 0 and 2 can be locked. Each has 24 bytes free, in gaps of 8 and 16.
fn heap_with_scattered_room() -> SecretHeap {
  var heap = SecretHeap(3)
  sizes = [8, 4072, 16, 4096, 8, 4072, 16]
  handles = sizes.map(size => keep(edit heap, "x".repeat(size), group: 2))
  for at in [0, 2, 3, 4, 6] { heap.free(handles[at]) }
  heap.set_lock_limit(2)
  heap
}

test "no value slides for the first secret, if a later one is refused a lock" {
  var heap = heap_with_scattered_room()
  expect_refusal(edit heap, [24, 24, 8], :lock_refused)

  // The pages that can be locked have enough bytes for these, but not next to each other.
  expect_refusal(edit heap, [16, 16, 16], :lock_refused)
  expect_refusal(edit heap, [8, 32], :lock_refused)
}

test "secrets that fit one by one under a lock limit are stored, even if values have to slide" {
  var heap = heap_with_scattered_room(), sources = secrets_of_sizes([24, 24])
  handles = heap.store_together(edit sources, Group(1))
  expect handles.map(handle => page_of(heap, handle)) == [0, 2]
  expect holds(edit heap, handles[0], "a".repeat(24))
  expect holds(edit heap, handles[1], "b".repeat(24))
}

test "a secret that takes the last lock can leave the next no place, and no other order is tried" {
  var heap = SecretHeap(3), sources = secrets_of_sizes([4096, 8])
  handles = [2, 3, 4].map(group => keep(edit heap, "902210", group))
  for at in [0, 1] { heap.free(handles[at]) }
  heap.set_lock_limit(2)
  expect_refusal(edit heap, [8, 4096], :lock_refused)
  expect heap.store_together(edit sources, Group(1)).size == 2
}

test "one spare lock isn't enough for a secret that needs two" {
  var heap = SecretHeap(4)
  handles = [4072, 4096, 4096, 4072].map(size => heap.allocate(size, Group(2)))
  for at in [1, 2] { heap.free(handles[at]) }
  heap.set_lock_limit(3)
  expect_refusal(edit heap, [4096 + 32], :lock_refused)
}

test "with one spare lock, just over a page of secrets only fits if the first joins its group" {
  var heap = SecretHeap(3), sources = secrets_of_sizes([1000, 4096])
  handles = [(8, 2), (8, 3), (3096, 1)].map(((size, group)) => heap.allocate(size, Group(group)))
  for at in [0, 1] { heap.free(handles[at]) }
  heap.set_lock_limit(2)
  expect heap.store_together(edit sources, Group(4)) fails :lock_refused
  expect sources == secrets_of_sizes([1000, 4096]) and heap.locked_pages() == 1

  stored = heap.store_together(edit sources, Group(1))
  expect stored.map(handle => page_of(heap, handle)) == [2, 0]
}

test "one spare lock is enough for a page of secrets, counted with their rounding" {
  var heap = SecretHeap(3), sources = secrets_of_sizes([1, 0, 2040, 2033])
  _ = heap.allocate(page_size, Group(each(1, 2)))
  heap.set_lock_limit(2)
  expect_refusal(edit heap, [1, 0, 2040, 2041], :lock_refused)
  expect heap.store_together(edit sources, Group(1)).size == 4 and heap.locked_pages() == 2
}
