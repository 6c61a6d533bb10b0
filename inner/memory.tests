import sim
import tasks

fn memory_with_code() -> Memory {
  var memory = Memory(2)
  span = Span(page_size + 10, 4)
  memory.protect(span, :writable)
  memory.write(span, (edit bytes) => bytes.copy_from("4711"))
  memory.protect(span, :closed)
  memory
}

test "closing a page doesn't keep it out of swap space or dumps" {
  memory = memory_with_code()
  expect memory.swap_image().contains("4711") and memory.crash_dump().contains("4711")
}

test "swap space and dumps each have to be ruled out" {
  var memory = memory_with_code()
  expect memory.lock(Span.of_page(1))
  expect not memory.swap_image().contains("4711") and memory.crash_dump().contains("4711")
  memory.set_dumped(Span.of_page(1), false)
  expect not memory.crash_dump().contains("4711")
}

test "a page that's unlocked without wiping leaks" {
  var memory = memory_with_code()
  expect memory.lock(Span.of_page(1))
  memory.unlock(1)
  expect memory.swap_image().contains("4711") and memory.locked_count == 0
}

test "a lock that would pass the limit locks nothing" {
  var memory = Memory(3)
  memory.set_lock_limit(2)
  expect memory.lock(Span(0, 1))
  expect not memory.lock(Span(page_size, page_size + 1))
  expect memory.pages.map(page => page.is_locked) == [true, false, false]
  expect memory.lock(Span(0, 2 * page_size)) and memory.locked_count == 2

  memory.set_lock_limit(0)
  expect memory.lock(Span(0, 1))
}

test "protection covers whole pages, and only those that the span touches" {
  var memory = Memory(3)
  memory.protect(Span(page_size - 1, 2), :readable)
  expect memory.can_read(Span(0, 2 * page_size)) and not memory.can_write(Span(0, 1))
  expect not memory.can_read(Span(0, 2 * page_size + 1))
}

test "each opening of a page is counted once, however often it's asked for" {
  var memory = Memory(2)
  for access in [Access.readable, :readable, :closed, :readable, :writable, :writable, :closed] {
    memory.protect(Span(8, 8), access)
  }

  expect memory.pages.map(page => (page.times_opened, page.times_writable)) == [(2, 1), (0, 0)]
}

type Touch = view | write | zero | copy_from_it | copy_to_it

// The span runs from a writable page onto one with this access.
fn faults(touch: Touch, access: Access) -> Bool {
  tasks.isolated(() => {
    var memory = Memory(2)
    span = Span(page_size - 4, 8)
    memory.protect(Span.of_page(0), :writable)
    memory.protect(Span.of_page(1), access)
    match touch {
      :view => _ = memory.view(span)
      :write => memory.write(span, (edit _) => {})
      :zero => memory.zero(span)
      :copy_from_it => memory.copy_to(span, 0)
      :copy_to_it => memory.copy_to(Span(0, 8), span.start)
    }
  }) catch _ {
    return true
  }

  false
}

test "touching a closed page faults, and so does changing one that's only readable" {
  sim.allow_panics(2)
  touch = each(Touch.all)
  expect faults(touch, :closed) and not faults(touch, :writable)
  expect faults(touch, :readable) == (touch is :write | :zero | :copy_to_it)
}
