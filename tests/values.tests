import secretheap { Group, Handle, HeapError, SecretHeap, page_size }
import secretheap { address_of, has_open_page, page_openings }
import ./helpers { Interrupted, bytes_present, holds, keep }

test "storing a secret wipes its source, and freeing it leaves nothing" {
  var heap = SecretHeap(2), typed = copy "4711".bytes
  code = heap.store(edit typed, Group(1))
  expect typed == [0, 0, 0, 0] and holds(edit heap, code, "4711") and heap.size_of(code) == 4
  expect bytes_present(heap) == 4 and heap.locked_pages() == 1
  expect not heap.swap_image().contains("4711") and not heap.crash_dump().contains("4711")

  heap.free(code)
  expect bytes_present(heap) == 0 and heap.locked_pages() == 0
}

test "a value is wiped even though its page stays in use" {
  var heap = SecretHeap(1)
  code = keep(edit heap, "4711")
  password = keep(edit heap, "swordfish")
  heap.free(code)
  expect bytes_present(heap) == 9 and holds(edit heap, password, "swordfish")
}

test "a freed value's handle doesn't open the value that takes its place" {
  var heap = SecretHeap(1)
  stale = keep(edit heap, "4711")
  heap.free(stale)
  fresh = keep(edit heap, "0815")
  expect holds(edit heap, stale, "0815") fails HeapError.already_freed
  expect heap.write(stale, (edit bytes) => bytes.fill(1)) fails HeapError.already_freed
  expect heap.resize(stale, 0) fails HeapError.already_freed
  expect heap.free(stale) fails HeapError.already_freed
  expect holds(edit heap, fresh, "0815")
}

test "a handle doesn't open a value in another heap" {
  var heap = SecretHeap(1), other = SecretHeap(1)
  stale = keep(edit heap, "4711")
  heap.free(stale)
  theirs = keep(edit other, "0815")
  expect holds(edit other, stale, "0815") fails HeapError.wrong_heap
  expect other.read_together([theirs, stale], both => both.size) fails HeapError.wrong_heap
  expect other.write(stale, (edit bytes) => bytes.fill(1)) fails HeapError.wrong_heap
  expect other.resize(stale, 0) fails HeapError.wrong_heap
  expect other.free(stale) fails HeapError.wrong_heap
  expect other.size_of(stale) fails HeapError.wrong_heap
  expect stale != theirs and holds(edit other, theirs, "0815")
}

test "a request beyond the allowance fails, and leaves its source alone" {
  var heap = SecretHeap(1), typed = copy "4711".bytes
  _ = heap.allocate(page_size, Group(1))
  expect heap.store(edit typed, Group(1)) fails HeapError.allowance_used_up
  expect typed == "4711".bytes and bytes_present(heap) == 0
}

test "absurd sizes and an empty allowance are refused" {
  var heap = SecretHeap(0)
  expect heap.allocate(each(0, 1, 1 << 56), Group(1)) fails HeapError.allowance_used_up
}

test "a refused lock fails the request, and no ordinary page is used" {
  var heap = SecretHeap(2)
  heap.set_lock_limit(0)
  expect keep(edit heap, "4711") fails HeapError.lock_refused
  expect bytes_present(heap) == 0 and heap.free_bytes() == 2 * page_size
}

test "an access passes on its closure's failure" {
  var heap = SecretHeap(1)
  code = keep(edit heap, "4711")
  expect heap.read(code, _ => { fail Interrupted {} }) fails Interrupted {}
  expect holds(edit heap, code, "4711")
}

test "scattered free bytes are joined, and the values that move leave no copies" {
  var heap = SecretHeap(1), kept = List<(Handle, Text)>(), dropped = List<Handle>()
  for room in 0..page_size / 16 {
    code = "code{room.zero_pad(4)}"
    kept.push((keep(edit heap, code), code))
    dropped.push(keep(edit heap, "obsolete"))
  }

  for handle in dropped { heap.free(handle) }
  large = heap.allocate(page_size / 2, Group(1))
  expect heap.free_bytes() == 0 and bytes_present(heap) == page_size / 2
  expect heap.read(large, bytes => bytes.all(byte => byte == 0))
  for (handle, code) in kept { expect holds(edit heap, handle, code) }
}

test "shrinking wipes the tail, which growing doesn't bring back" {
  var heap = SecretHeap(1)
  password = keep(edit heap, "swordfish")
  size = each(0, 5, 8)
  heap.resize(password, size)
  expect bytes_present(heap) == size
  heap.resize(password, 9)
  expect holds(edit heap, password, "swordfish".first_bytes(size) + "\0".repeat(9 - size))
}

test "shrinking unlocks the pages that a value no longer reaches" {
  var heap = SecretHeap(3)
  key = keep(edit heap, "k".repeat(3 * page_size))
  heap.resize(key, 10)
  expect heap.locked_pages() == 1 and bytes_present(heap) == 10
}

test "a value that outgrows its place moves, and leaves no copy" {
  var heap = SecretHeap(1)
  code = keep(edit heap, "4711")
  _ = heap.allocate(8, Group(1))
  heap.resize(code, 9)
  expect address_of(heap, code) == 16 and bytes_present(heap) == 4
  expect holds(edit heap, code, "4711\0\0\0\0\0")
}

test "a value can grow into the whole of the remaining allowance, and no further" {
  var heap = SecretHeap(2)
  first = keep(edit heap, "first")
  middle = keep(edit heap, "middle")
  last = keep(edit heap, "last", group: 2)
  expect heap.resize(middle, 2 * page_size - 15) fails HeapError.allowance_used_up
  expect heap.resize(middle, 1 << 56) fails HeapError.allowance_used_up
  heap.resize(middle, 2 * page_size - 16)
  expect holds(edit heap, first, "first")
    and holds(edit heap, last, "last")
    and bytes_present(heap) == 15
}

test "values can be compared in one access, unless one has been freed" {
  var heap = SecretHeap(2)
  code = keep(edit heap, "4711")
  typed = keep(edit heap, "4711", group: 2)
  expect heap.read_together([code, typed], both => both[0] == both[1])
  heap.free(typed)
  expect heap.read_together([code, typed], both => both.size) fails HeapError.already_freed
  expect not has_open_page(heap)
}

test "an allowance of 8 MiB can be filled, fragmented and refilled" {
  var heap = SecretHeap(2048)
  keys = List.filled_by(4096, n => keep(edit heap, "k".repeat(page_size / 2), group: n))
  for n in 0..keys.size by 2 { heap.free(keys[n]) }
  heap.resize(keys[2047], page_size / 2 + heap.free_bytes())
  expect heap.free_bytes() == 0 and bytes_present(heap) == 1024 * page_size
  for n in 1..keys.size by 2 { heap.free(keys[n]) }
  expect heap.locked_pages() == 0 and bytes_present(heap) == 0
}

test "an access opens only its values' pages, and only a write makes them writable" {
  var heap = SecretHeap(4)
  handles = [1, 2, 3, 4].map(group => heap.allocate(8, Group(group)))
  expect page_openings(heap) == [(0, 0), (0, 0), (0, 0), (0, 0)]
  heap.read(handles[1], _ => {})
  expect page_openings(heap) == [(0, 0), (1, 0), (0, 0), (0, 0)]
  heap.read_together([handles[0], handles[2], handles[0]], _ => {})
  expect page_openings(heap) == [(1, 0), (1, 0), (1, 0), (0, 0)]
  heap.write(handles[2], (edit _) => {})
  expect page_openings(heap) == [(1, 0), (1, 0), (2, 1), (0, 0)]
}
