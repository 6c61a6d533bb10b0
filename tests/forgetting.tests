import secretheap { Group, Handle, SecretHeap }
import ./helpers { ManualClock, endings, holds, labels }

with Clock = ManualClock {}

fn allocate_three(edit heap: SecretHeap) -> List<Handle> {
  ["a", "b", "c"].map(label => heap.allocate(8, Group(1), label))
}

test "a value that ends after a report is still in the next one, with all of its exposure" {
  var heap = SecretHeap(2), code = copy "471108".bytes, password = copy "hunter22".bytes
  door = heap.store(edit code, Group(1), "door", lifetime: 60s)
  wifi = heap.store(edit password, Group(2), "wifi")
  first = heap.audit()
  heap.read(door, _ => { Clock.time += 60s })
  expect holds(edit heap, wifi, "hunter22")

  heap.forget_freed(first)
  expect labels(heap) == ["door", "wifi"]
  second = heap.audit()
  expect second[0].ending == :expired(0s) and second[0].exposed.time == 60s

  heap.forget_freed(second)
  expect labels(heap) == ["wifi"]
}

test "a report that's repeated, empty or another heap's drops nothing more" {
  var heap = SecretHeap(1), other = SecretHeap(1)
  handles = allocate_three(edit heap)
  heap.free(handles[0])
  report = heap.audit()
  heap.free(handles[1])
  for _ in 0..2 {
    heap.forget_freed(report)
    expect labels(heap) == ["b", "c"]
  }

  heap.forget_freed([])
  expect labels(heap) == ["b", "c"]

  for handle in allocate_three(edit other) { other.free(handle) }
  heap.forget_freed(other.audit())
  expect labels(heap) == ["b", "c"]

  heap.forget_freed()
  expect labels(heap) == ["c"]
}

test "part of a report drops only its own entries, and forgetting wipes nothing that's due" {
  var heap = SecretHeap(2)
  a = heap.allocate(8, Group(1), "a")
  b = heap.allocate(8, Group(2), "b")
  _ = heap.allocate(8, Group(1), "c", lifetime: 5s)
  for handle in [b, a] { heap.free(handle) }
  Clock.time = 8s
  heap.forget_freed(heap.audit().filter(entry => entry.group == Group(1)))
  expect labels(heap) == ["b", "c"] and endings(heap) == [:freed, none]

  expect heap.read_together([], all => all.size) == 0
  expect endings(heap) == [:freed, :expired(3s)] and heap.locked_pages() == 0
}

test "forgetting with no report drops all the ended values, and keeps the rest in order" {
  var heap = SecretHeap(1)
  handles = List.filled_by(5, _ => heap.allocate(4, Group(1)))
  for n in [3, 0] { heap.free(handles[n]) }
  newest = heap.allocate(4, Group(1))
  heap.forget_freed()
  expect heap.audit().map(entry => entry.handle) == [handles[1], handles[2], handles[4], newest]
}

test "forgetting with no report drops a value that was exposed, and keeps its neighbor" {
  var heap = SecretHeap(1)
  handles = List.filled_by(2, _ => heap.allocate(4, Group(1)))
  for handle in handles {
    heap.read(handle, _ => { Clock.time += 1ms })
  }

  heap.free(handles[0])
  heap.forget_freed()
  expect heap.audit().map(entry => entry.handle) == [handles[1]]
}
