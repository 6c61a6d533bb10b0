// A simulated memory system, with the calls that a real one has for guarding pages.
//
// Like a real one, it protects nobody by itself: it lets a secret be written to an unlocked page,
// and unlocks a page without wiping it. Touching a closed page panics, as a real one would fault.

import ./span { Span, any_touches, page_size }
import ./wiping { wipe_bytes }

pub type Access = closed | readable | writable

pub data Page {
  is_locked: Bool = false,
  is_dumped: Bool = true,
  access: Access = :closed,

  // The system's own record of what was opened, which the heap's audit is checked against.
  times_opened: Int = 0,
  times_writable: Int = 0,
}

// It's unique so that no assignment can copy the bytes.
pub unique type Memory {
  pub readonly bytes: List<u8>,
  pub readonly pages: List<Page>,
  pub readonly locked_count: Size,
  pub readonly lock_limit: Size,
} where bytes.size == pages.size * page_size

// Every page starts out blank, closed and unlocked.
pub fn Memory.new(page_count: Size) -> Memory {
  Memory {
    bytes: List.filled(page_count * page_size, u8(0)),
    pages: List.filled(page_count, Page {}),
    locked_count: 0,
    lock_limit: page_count,
  }
}

// The same pages and locks, with none of the bytes.
pub fn Memory.blank_copy(self) -> Memory {
  Memory {
    bytes: List.filled(@bytes.size, u8(0)),
    pages: @pages,
    locked_count: @locked_count,
    lock_limit: @lock_limit,
  }
}

// Like setrlimit, this leaves pages locked that already are.
pub fn Memory.set_lock_limit(edit self, limit: Size) { @lock_limit = limit }

// How many more pages the system would lock.
pub fn Memory.spare_locks(self) -> Size { max(@lock_limit - @locked_count, 0) }

// How many of the span's pages aren't locked yet.
pub fn Memory.locks_needed(self, span: Span) -> Size {
  @pages[span.first_page()..span.last_page() + 1].count(page => not page.is_locked)
}

// Like mlock, this keeps the span's pages out of swap space. If that would pass the limit, it locks
// none of them and returns false.
pub fn Memory.lock(edit self, span: Span) -> Bool {
  needed = @locks_needed(span)
  if needed > @spare_locks() { return false }
  for page in span.first_page()..span.last_page() + 1 { @pages[page].is_locked = true }
  @locked_count += needed
  true
}

pub fn Memory.unlock(edit self, page: Size) {
  require @pages[page].is_locked

  @pages[page].is_locked = false
  @locked_count -= 1
}

// Like madvise, this says whether crash dumps include the span's pages. Locking alone doesn't keep
// a page out of them.
pub fn Memory.set_dumped(edit self, span: Span, is_dumped: Bool) {
  for page in span.first_page()..span.last_page() + 1 { @pages[page].is_dumped = is_dumped }
}

// Like mprotect, this applies to the whole of each page that the span touches.
pub fn Memory.protect(edit self, span: Span, access: Access) {
  claim @bytes == old @bytes and @pages.size == old @pages.size
  claim every number, page in old @pages {
    if span.touches(number) {
      is_protected(@pages[number], page, access)
    } else {
      @pages[number] == page
    }
  }

  for number in span.first_page()..span.last_page() + 1 {
    edit page = @pages[number]
    page.times_opened += Int(page.access == :closed and access != :closed)
    page.times_writable += Int(page.access != :writable and access == :writable)
    page.access = access
  }
}

pub fn Memory.protect_all(edit self, spans: [Span], access: Access) {
  claim @bytes == old @bytes and @pages.size == old @pages.size
  claim every number, page in old @pages {
    if any_touches(spans, number) {
      is_protected(@pages[number], page, access)
    } else {
      @pages[number] == page
    }
  }

  for span in spans { @protect(span, access) }
}

// Whether a page was given this access, which was counted, and nothing else changed.
spec fn is_protected(after: Page, before: Page, access: Access) -> Bool {
  after.access == access
    and after.is_locked == before.is_locked
    and after.is_dumped == before.is_dumped
    and after.times_opened
      == before.times_opened + Int(before.access == :closed and access != :closed)
    and after.times_writable
      == before.times_writable + Int(before.access != :writable and access == :writable)
}

pub fn Memory.can_read(self, span: Span) -> Bool {
  every page in span.first_page()..span.last_page() + 1 { @pages[page].access != :closed }
}

pub fn Memory.can_write(self, span: Span) -> Bool {
  every page in span.first_page()..span.last_page() + 1 { @pages[page].access == :writable }
}

// allow(slow-guard): this is the simulated fault check, which takes one step per page.
pub fn Memory.view(self, span: Span) -> [u8] {
  require @can_read(span)

  @bytes[span.start..span.end]
}

pub fn Memory.write<R: Owned, E>(edit self, span: Span, change: fn(edit [u8]) -> R fails E) -> R
    fails E {
  require @can_write(span)

  change(edit @bytes[span.start..span.end])
}

// allow(slow-guard): this is the simulated fault check, which takes one step per page.
pub fn Memory.zero(edit self, span: Span) {
  require @can_write(span)

  wipe_bytes(edit @bytes[span.start..span.end])
}

// Like memmove, this allows the two places to overlap.
// allow(slow-guard): this is the simulated fault check, which takes one step per page.
pub fn Memory.copy_to(edit self, source: Span, target: Size) {
  require @can_read(source), @can_write(Span(target, source.size()))

  @bytes.copy_items(source.start, target, source.size())
}

// What the system would write to swap space if it evicted all that it may.
pub fn Memory.swap_image(self) -> List<u8> { @image(page => not page.is_locked) }

// What the system would write to disk if the program crashed now.
pub fn Memory.crash_dump(self) -> List<u8> { @image(page => page.is_dumped) }

// The system reads a page even if it's closed to the program.
fn Memory.image(self, includes: fn(Page) -> Bool) -> List<u8> {
  var image = List<u8>()
  for number, page in @pages {
    if includes(page) {
      image.extend(@bytes[number * page_size..(number + 1) * page_size])
    }
  }

  image
}
