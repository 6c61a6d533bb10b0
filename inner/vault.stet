// The only code that touches the region's bytes. It knows nothing of values or placement, so no
// mistake in those can put a byte on an ordinary page or leave a page open.

import ./memory { Access, Memory }
import ./span { Span, any_touches, page_size }

pub unique type Vault { pub readonly memory: Memory }
  // Swap space and crash dumps can only get zeros.
  claim every at in 0..@memory.bytes.size {
    @memory.bytes[at] == 0 or is_guarded(@memory, at / page_size)
  }

  // No page is open between calls.
  claim every page in @memory.pages { page.access == :closed }

  // A page is blank at the moment that it's unlocked.
  claim every method {
    before Memory.unlock(memory, unlocked) {
      every at, byte in memory.bytes {
        if at / page_size == unlocked { byte == 0 }
      }
    }
  }

fn is_guarded(memory: Memory, page: Size) -> Bool {
  memory.pages[page].is_locked and not memory.pages[page].is_dumped
}

// Whether the pages of these spans were opened once since `before`, with this access, and no
// others.
pub spec fn Vault.opened_only(self, before: Vault, spans: [Span], access: Access) -> Bool {
  @memory.pages.size == before.memory.pages.size and every number, was in before.memory.pages {
    page = @memory.pages[number]
    openings = Int(any_touches(spans, number))
    page.times_opened == was.times_opened + openings
      and page.times_writable == was.times_writable + if access == :writable { openings } else { 0 }
  }
}

pub fn Vault.new(page_count: Size) -> Vault { Vault { memory: Memory(page_count) } }

pub fn Vault.blank_copy(self) -> Vault {
  claim every byte in result.memory.bytes { byte == 0 }

  Vault { memory: @memory.blank_copy() }
}

pub fn Vault.set_lock_limit(edit self, limit: Size) { @memory.set_lock_limit(limit) }

// Whether all of the span's pages are kept from both swap space and crash dumps.
pub fn Vault.guards(self, span: Span) -> Bool {
  every page in span.first_page()..span.last_page() + 1 { is_guarded(@memory, page) }
}

// Makes the span's pages fit to hold secrets. Returns false if the system refuses to lock them.
pub fn Vault.guard(edit self, span: Span) -> Bool {
  claim if result { @guards(span) } else { identical(self, old self) }
  claim @opened_only(old self, [], :closed)

  if not @memory.lock(span) { return false }
  @memory.set_dumped(span, false)
  true
}

// Wipes a page and returns its lock to the system. The page should be blank already, but its
// safety doesn't rest on that.
pub fn Vault.give_back(edit self, page: Size) {
  claim @opened_only(old self, [Span.of_page(page)], :writable)
  claim @has_wiped(old self, Span.of_page(page))

  span = Span.of_page(page)
  @wipe(span)
  @memory.set_dumped(span, true)
  @memory.unlock(page)
}

pub fn Vault.read<R: Owned, E>(edit self, span: Span, look: fn([u8]) -> R fails E) -> R fails E {
  claim @opened_only(old self, [span], :readable)

  @memory.protect(span, :readable)
  answer = look(@memory.view(span)) catch failure {
    @memory.protect(span, :closed)
    fail failure
  }

  @memory.protect(span, :closed)
  answer
}

pub fn Vault.read_all<R: Owned, E>(edit self, spans: [Span], look: fn([[u8]]) -> R fails E) -> R
    fails E {
  claim @opened_only(old self, spans, :readable)

  @memory.protect_all(spans, :readable)
  answer = look(spans.map(span => @memory.view(span))) catch failure {
    @memory.protect_all(spans, :closed)
    fail failure
  }

  @memory.protect_all(spans, :closed)
  answer
}

// allow(slow-guard): it takes one step per page, and is the last check before a secret is written.
pub fn Vault.write<R: Owned, E>(edit self, span: Span, change: fn(edit [u8]) -> R fails E) -> R
    fails E {
  require @guards(span)

  claim @opened_only(old self, [span], :writable)

  @memory.protect(span, :writable)
  answer = @memory.write(span, change) catch failure {
    @memory.protect(span, :closed)
    fail failure
  }

  @memory.protect(span, :closed)
  answer
}

pub fn Vault.wipe(edit self, span: Span) {
  claim @opened_only(old self, [span], :writable)
  claim @has_wiped(old self, span)

  @memory.protect(span, :writable)
  @memory.zero(span)
  @memory.protect(span, :closed)
}

// Moves bytes straight from one place to the other, with no buffer between. They may overlap.
// allow(slow-guard): as for `write`.
pub fn Vault.move(edit self, source: Span, target: Span) {
  require source.size() == target.size(), @guards(target)

  claim @opened_only(old self, [source, target], :writable)
  claim @has_moved(old self, source, target)

  @memory.protect(source, :writable)
  @memory.protect(target, :writable)
  @memory.copy_to(source, target.start)
  if target.start > source.start {
    @memory.zero(Span { start: source.start, end: min(source.end, target.start) })
  } else if target.start < source.start {
    @memory.zero(Span { start: max(source.start, target.end), end: source.end })
  }

  @memory.protect(source, :closed)
  @memory.protect(target, :closed)
}

// Whether the span is zeroed, and no other byte has changed.
pub spec fn Vault.has_wiped(self, before: Vault, span: Span) -> Bool {
  was = before.memory.bytes
  @memory.bytes.size == was.size and every at, byte in @memory.bytes {
    byte == if span.start <= at < span.end { 0 } else { was[at] }
  }
}

// Whether the bytes have arrived, what they left behind is zeroed, and nothing else has changed.
pub spec fn Vault.has_moved(self, before: Vault, source: Span, target: Span) -> Bool {
  was = before.memory.bytes
  @memory.bytes.size == was.size
    and source.end <= was.size
    and source.size() == target.size()
    and every at, byte in @memory.bytes {
      byte
        == if target.start <= at < target.end {
          was[at - target.start + source.start]
        } else if source.start <= at < source.end {
          0
        } else {
          was[at]
        }
    }
}
