// What the plain tests share.

import secretheap { Ending, Group, Handle, SecretHeap, address_of, page_size, raw_region }

// A failure for a test's closure to fail with.
pub data Interrupted {}

// It starts at 0 s. It moves when a test sets `time`, and by `tick` after each reading.
pub shared type ManualClock { pub time: Duration = 0s, pub tick: Duration = 0s }

pub ManualClock is Clock {
  forward now, monotonic_micros

  fn monotonic(edit self) -> MonotonicTime {
    reading = MonotonicTime.distant_past() + 1000h + @time
    @time += @tick
    reading
  }
}

pub fn keep(
  edit heap: SecretHeap,
  text: Str,
  group: Int = 1,
  lifetime: Duration? = none,
  uses: Int? = none,
) -> Handle {
  var source = copy text.bytes
  heap.store(edit source, Group(group), "", lifetime, uses)
}

pub fn holds(edit heap: SecretHeap, handle: Handle, text: Str) -> Bool {
  heap.read(handle, bytes => bytes == text.bytes)
}

// All that's in the region, apart from zeros.
pub fn contents(heap: SecretHeap) -> Text {
  raw_region(heap).filter(byte => byte != 0).utf8_lossy()
}

pub fn bytes_present(heap: SecretHeap) -> Int { raw_region(heap).count(byte => byte != 0) }

// The page where the value starts.
pub fn page_of(heap: SecretHeap, handle: Handle) -> Int { address_of(heap, handle) / page_size }

pub fn labels(heap: SecretHeap) -> List<Text> { heap.audit().map(entry => entry.label) }

pub fn endings(heap: SecretHeap) -> List<Ending?> { heap.audit().map(entry => entry.ending) }

// How many openings each value in the audit was exposed in.
pub fn exposed_openings(heap: SecretHeap) -> List<Int> {
  heap.audit().map(entry => entry.exposed.openings)
}
