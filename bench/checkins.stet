// Compares storing up to a page of secrets together with storing them one by one, in heaps of many
// shapes that have a lock to spare. test/scale.sh runs it, and it exits with 1 if that's much
// slower. scale.stet times such check-ins too, but only in two heaps, and would miss a slowdown
// that takes another shape.

import random
import secretheap { Group, SecretHeap, footprint, page_size }

data TooSlow { pages: Size, secrets: Size, together: Duration, one_by_one: Duration }

// Locks some of the pages, and leaves each full or nearly so.
fn crowded_heap(pages: Size, edit rng: random.Rng) -> SecretHeap {
  var heap = SecretHeap(pages)
  spare_locks = 1 + rng.below(3)
  for group in 0..rng.below(pages - spare_locks) {
    _ = heap.allocate(page_size - 8 * rng.below(2), Group(group))
  }

  heap.set_lock_limit(heap.locked_pages() + spare_locks)
  heap
}

fn sizes_within_page(edit rng: random.Rng) -> List<Size> {
  var sizes = List<Size>(), room = if rng.below(2) == 0 { page_size } else { 64 }
  largest = [8, 64, page_size][rng.below(3)]
  while room > 0 {
    size = rng.below(min(largest, room) + 1)
    sizes.push(size)
    room -= footprint(size)
  }

  sizes
}

// This is the quickest of many tries, which a busy machine hardly affects.
fn check_in_time(edit heap: SecretHeap, sizes: [Size], is_together: Bool) -> Duration {
  var quickest = 1h
  for _ in 0..50 {
    var secrets = sizes.map(size => List.filled(size, u8(7)))
    start = Clock.monotonic()
    handles = if is_together {
      heap.store_together(edit secrets, Group(-1))
    } else {
      List.filled_by(secrets.size, at => heap.store(edit secrets[at], Group(-1)))
    }

    quickest = min(quickest, Clock.monotonic() - start)
    for handle in handles {
      if heap.read(handle, bytes => bytes.any(byte => byte != 7)) { panic("a value was damaged") }
    }

    _ = heap.free_group(Group(-1))
  }

  quickest
}

fn main() {
  var rng = random.new(1)
  for pages in [4, 64, 2048, 16_384] {
    for _ in 0..5 {
      var heap = crowded_heap(pages, edit rng)
      for _ in 0..10 {
        sizes = sizes_within_page(edit rng)
        together = check_in_time(edit heap, sizes, is_together: true)
        one_by_one = check_in_time(edit heap, sizes, is_together: false)
        if together > one_by_one * 5 + 10us {
          fail TooSlow { pages, secrets: sizes.size, together, one_by_one }
        }
      }
    }
  }
}
