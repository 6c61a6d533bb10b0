// Times limits, checkouts, check-ins, placement and forgetting in a heap of 2,048 pages, mostly
// among 100,000 values. test/scale.sh runs it, and it exits with 1 if an answer is wrong or a part
// takes too long, which for most is two seconds.

import secretheap { Group, Handle, SecretHeap, page_size }

const value_count = 100_000

data Wrong { what: Text }

// The heap's clock only moves when it's told to, so that an hour takes no time.
shared type ManualClock { time: Duration = 0s }

ManualClock is Clock {
  forward now, monotonic_micros

  fn monotonic(self) -> MonotonicTime { MonotonicTime.distant_past() + @time }
}

fn check(is_right: Bool, what: Str) {
  if not is_right { fail Wrong { what } }
}

// Each value has an hour to live, and they're four to a group.
fn fill(edit heap: SecretHeap, uses: Int? = none) -> List<Handle> {
  List.filled_by(value_count, n => {
    var code = [u8(7); 8]
    heap.store(edit code, Group(n / 4), lifetime: 1h, uses: uses)
  })
}

fn read_check_out_and_expire(edit heap: SecretHeap) {
  var clock = ManualClock {}
  with Clock = edit clock {
    for handle in fill(edit heap) { check(heap.read(handle, code => code[7]) == 7, "a read") }
    for group in 0..1000 { check(heap.free_group(Group(group * 25)) == 4, "a checkout") }
  }

  clock.time = 1h
  with Clock = edit clock { check(heap.sweep() == 96_000, "the sweep") }
}

fn check_out_every_group(edit heap: SecretHeap) {
  _ = fill(edit heap)
  for group in 0..value_count / 4 { check(heap.free_group(Group(group)) == 4, "a checkout") }
}

fn renew_and_free_all(edit heap: SecretHeap) {
  handles = fill(edit heap)
  for round in 1..=5 {
    for n, handle in handles {
      heap.renew(handle, 1h + (n * round * 7919) % value_count * 1s)
    }
  }

  check(heap.free_all() == value_count, "freeing everything")
}

fn use_up_together(edit heap: SecretHeap) {
  handles = fill(edit heap, uses: 1)
  check(heap.read_together(handles + handles, all => all.size) == 2 * value_count, "the read")
}

fn check_in_and_expire(edit heap: SecretHeap, calls: Size, per_call: Size) {
  var clock = ManualClock {}
  with Clock = edit clock {
    for group in 0..calls {
      var codes = List.filled(per_call, List.filled(8, u8(7)))
      _ = heap.store_together(edit codes, Group(group), lifetime: 1h)
    }
  }

  clock.time = 1h
  with Clock = edit clock { check(heap.sweep() == calls * per_call, "the sweep") }
}

// Each check-in needs just one of the three spare locks. This holds a whole run of them to a fixed
// time, so it notices if they and plain stores slow down together, which checkins.stet can't.
fn check_in_near_lock_limit(edit heap: SecretHeap, full_pages: Size) {
  heap.set_lock_limit(full_pages + 3)
  for _ in 0..full_pages * page_size / 8 { _ = heap.allocate(8, Group(0)) }
  for group in 1..=25_000 {
    var codes = List.filled(4, List.filled(8, u8(7)))
    _ = heap.store_together(edit codes, Group(group))
    check(heap.free_group(Group(group)) == 4, "a checkout")
  }

  _ = heap.free_all()
}

// Every other page is half free, but only in gaps of 32 bytes. The rest have one gap of 1,024.
fn pass_over_roomy_pages(edit heap: SecretHeap) {
  var to_free = List<Handle>()
  for page in 0..heap.free_bytes() / page_size {
    sizes: List<Size> = if page % 2 == 0 { List.filled(page_size / 32, 32) } else { [1024, 3072] }
    for at, size in sizes {
      handle = heap.allocate(size, Group(page))
      if at % 2 == 0 { to_free.push(handle) }
    }
  }

  for handle in to_free { heap.free(handle) }
  for round in 0..250_000 {
    for size in [1024 - round % 100 * 8, 8] { heap.free(heap.allocate(size, Group(-1))) }
  }

  _ = heap.free_all()
}

fn report_and_forget(edit heap: SecretHeap) {
  _ = fill(edit heap)
  check(heap.free_all() == value_count, "freeing everything")
  heap.forget_freed(heap.audit())
  check(heap.audit().is_empty(), "the audit")
}

fn measure<E>(name: Str, work: fn(edit SecretHeap) fails E, limit: Duration = 2s) fails E | Wrong {
  start = Clock.monotonic()
  var heap = SecretHeap(2048)
  work(edit heap)
  time = Clock.monotonic() - start
  Console.print("{name}: {time}")
  check(heap.locked_pages() == 0, "the locks")
  check(time < limit, "the time")
}

fn main() {
  measure("read, check out and expire", (edit heap) => read_check_out_and_expire(edit heap))
  measure("check out every group", (edit heap) => check_out_every_group(edit heap))
  measure("renew five times and free all", (edit heap) => renew_and_free_all(edit heap))
  measure("use up in one read", (edit heap) => use_up_together(edit heap))
  measure("report and forget", (edit heap) => report_and_forget(edit heap), limit: 1s)
  measure("pass over roomy pages", (edit heap) => pass_over_roomy_pages(edit heap))
  measure("check in four at a time", (edit heap) => {
    check_in_and_expire(edit heap, calls: value_count / 4, per_call: 4)
  })

  // This has over ten times as many values as the others.
  measure("fill the heap in one call", (edit heap) => {
    check_in_and_expire(edit heap, calls: 1, per_call: heap.free_bytes() / 8)
  }, limit: 20s)

  measure("check in with just enough locks", (edit heap) => {
    heap.set_lock_limit((value_count * 8).ceil_div(page_size))
    check_in_and_expire(edit heap, calls: value_count / 4, per_call: 4)
  })

  for full_pages in [0, 196] {
    measure("check in near a lock limit, beside {full_pages} full pages", (edit heap) => {
      check_in_near_lock_limit(edit heap, full_pages)
    }, limit: 1s)
  }
}
