// Times the heap under a steady turnover of values of 4 to 64 bytes.

import random
import secretheap { Group, Handle, SecretHeap, footprint, page_size }

fn store_one(edit heap: SecretHeap, size: Size, group: Group) -> Handle {
  var buffer = [u8(7); 64]
  heap.store(edit buffer[..size], group)
}

fn nanoseconds_each<E>(work: fn() fails E) -> Int fails E {
  start = Clock.monotonic()
  var rounds = 0
  while Clock.monotonic() - start < 300ms {
    for _ in 0..100 { work() }
    rounds += 100
  }

  (Clock.monotonic() - start).micros() * 1000 / rounds
}

fn measure(pages: Size, percent_full: Int, values_per_group: Int) {
  var heap = SecretHeap(pages), rng = random.new(1), handles = List<Handle>(), made = 0
  reserve = max(pages * page_size * (100 - percent_full) / 100, footprint(64))
  while heap.free_bytes() > reserve {
    handles.push(store_one(edit heap, 4 + rng.below(61), Group(made / values_per_group)))
    made += 1
  }

  // Each round stores one value, and frees as many as it takes to keep the level.
  turnover = nanoseconds_each(() => {
    while heap.free_bytes() < reserve { heap.free(handles.swap_remove(rng.below(handles.size))) }
    handles.push(store_one(edit heap, 4 + rng.below(61), Group(made / values_per_group)))
    made += 1
    if made % 1000 == 0 { heap.forget_freed() }
  })

  read = nanoseconds_each(() => {
    handle = handles[rng.below(handles.size)]
    if heap.read(handle, bytes => bytes[0]) != 7 { panic("a value was damaged") }
  })

  audit_start = Clock.monotonic()
  audited = heap.audit().size
  Console.print(
    "{pages} pages, {percent_full}% full, groups of {values_per_group}: "
      + "store and free {turnover} ns, read {read} ns, "
      + "audit of {audited} in {Clock.monotonic() - audit_start}"
  )
}

// Linux has usually allowed a process either 16 locked pages or 2,048.
fn main() {
  for pages in [16, 2048] {
    for percent_full in [1, 50, 90, 99, 100] { measure(pages, percent_full, 3) }
    measure(pages, 90, 1_000_000)
  }
}
