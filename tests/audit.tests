import secretheap { Exposure, Group, Handle, SecretHeap, page_size }
import tasks
import ./helpers { Interrupted, ManualClock }

fn hold_open(edit heap: SecretHeap, handles: [Handle], time: Duration) {
  heap.read_together(handles, _ => { _ = tasks.sleep(time) })
}

fn exposed_times(heap: SecretHeap) -> List<Duration> {
  heap.audit().map(entry => entry.exposed.time)
}

test "an access exposes the values on its page, and no others" {
  var heap = SecretHeap(2)
  code = heap.allocate(4, Group(1), "code")
  _ = heap.allocate(9, Group(1), "password")
  _ = heap.allocate(4, Group(2), "stranger")
  heap.read(code, _ => { _ = tasks.sleep(5ms) })
  _ = tasks.sleep(1h)

  once = Exposure { openings: 1, time: 5ms }
  expect heap.audit().map(entry => (entry.label, entry.exposed, entry.accessed)) == [
    ("code", once, once),
    ("password", once, Exposure {}),
    ("stranger", Exposure {}, Exposure {}),
  ]
}

test "an access that fails still counts" {
  var heap = SecretHeap(1)
  code = heap.allocate(4, Group(1))
  expect heap.write(code, (edit _) => {
    _ = tasks.sleep(3ms)
    fail Interrupted {}
  }) fails Interrupted {}

  once = Exposure { openings: 1, time: 3ms }
  expect heap.audit()[0].exposed == once and heap.audit()[0].accessed == once
}

test "a value isn't charged for what happened before it came or after it left" {
  var heap = SecretHeap(1)
  first = heap.allocate(4, Group(1))
  hold_open(edit heap, [first], 1ms)
  second = heap.allocate(4, Group(1))
  hold_open(edit heap, [first], 10ms)
  heap.free(first)
  hold_open(edit heap, [second], 100ms)
  expect exposed_times(heap) == [11ms, 110ms]
  expect heap.audit().map(entry => entry.is_freed) == [true, false]
}

test "a long value is exposed once by an access that opens both of its ends" {
  var heap = SecretHeap(3)
  before = heap.allocate(8, Group(1))
  long = heap.allocate(3 * page_size - 16, Group(1))
  after = heap.allocate(8, Group(1))
  hold_open(edit heap, [before, after, before], 1ms)
  hold_open(edit heap, [after], 10ms)
  hold_open(edit heap, [long], 100ms)
  expect exposed_times(heap) == [101ms, 111ms, 111ms]
  expect heap.audit().map(entry => entry.accessed.time) == [1ms, 100ms, 11ms]
}

// Time passes whenever it's read, so even the heap's own work takes some.
test "moving, shrinking and wiping a value count as exposure"
    with Clock = ManualClock { tick: 1us } {
  var heap = SecretHeap(1)
  code = heap.allocate(8, Group(1))
  _ = heap.allocate(8, Group(1))
  heap.resize(code, 16)
  heap.resize(code, 4)
  heap.free(code)
  for entry in heap.audit() {
    expect entry.exposed == Exposure { openings: 3, time: 3us } and entry.accessed == Exposure {}
  }
}

test "the audit lists values oldest first, whether or not they have ended" {
  var heap = SecretHeap(1)
  handles = List.filled_by(5, _ => heap.allocate(4, Group(1)))
  for n in [3, 0] { heap.free(handles[n]) }
  newest = heap.allocate(4, Group(1))
  expect heap.audit().map(entry => entry.handle) == handles + [newest]
}
