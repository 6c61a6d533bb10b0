// Tracks which parts of the region are taken. It lives outside the region, so that every locked
// byte can hold a secret, and finding room opens no page.

import ./span { Span, page_size }

// Space is handed out in multiples of this many bytes, and every address and size here is one.
pub const grain = 8

const word_span = 64 * grain
const words_per_page = page_size / word_span

pub type Occupancy {
  words: List<u64>,  // There's a bit for each grain, which is set if it's taken.
  pub readonly free_in_page: List<Size>,
  pub readonly free_bytes: Size,
}
  claim @words.size * word_span == @free_in_page.size * page_size

pub spec fn Occupancy.is_taken(self, at: Int) -> Bool { has_bit(@words, at) }

spec fn has_bit(words: [u64], at: Int) -> Bool {
  0 <= at < words.size * word_span and ((words[at / word_span] >> (at / grain % 64)) & 1) == 1
}

// Whether the span was all free and is now all taken, or the reverse, and nothing else changed.
pub spec fn Occupancy.has_marked(self, before: Occupancy, span: Span, is_taken: Bool) -> Bool {
  @free_in_page.size == before.free_in_page.size
    and span.end <= @free_in_page.size * page_size
    and every at in 0..@free_in_page.size * page_size {
      if span.start <= at < span.end {
        @is_taken(at) == is_taken and before.is_taken(at) != is_taken
      } else {
        @is_taken(at) == before.is_taken(at)
      }
    }
}

// Whether the same bytes are taken as before.
pub spec fn Occupancy.has_marks_of(self, before: Occupancy) -> Bool {
  @free_in_page.size == before.free_in_page.size
    and every at in 0..@free_in_page.size * page_size { @is_taken(at) == before.is_taken(at) }
}

pub fn Occupancy.new(page_count: Size) -> Occupancy {
  Occupancy {
    words: List.filled(page_count * words_per_page, u64(0)),
    free_in_page: List.filled(page_count, page_size),
    free_bytes: page_count * page_size,
  }
}

pub fn Occupancy.region_size(self) -> Size { @free_in_page.size * page_size }

// An empty page gets wiped, so this asks the bitmap itself, and not the count that's kept beside
// it.
pub fn Occupancy.is_page_empty(self, page: Size) -> Bool {
  claim if result {
    every at in page * page_size..(page + 1) * page_size { not @is_taken(at) }
  }

  @words[page * words_per_page..(page + 1) * words_per_page].all(word => word == 0)
}

// Panics if any of the span is taken already, since two values would then share bytes.
pub fn Occupancy.mark_taken(edit self, span: Span) {
  claim @has_marked(old self, span, is_taken: true)

  @flip(span, was_taken: false)
  @free_bytes -= span.size()
  for page in span.first_page()..=span.last_page() { @free_in_page[page] -= span.size_in(page) }
}

pub fn Occupancy.mark_free(edit self, span: Span) {
  claim @has_marked(old self, span, is_taken: false)

  @flip(span, was_taken: true)
  @free_bytes += span.size()
  for page in span.first_page()..=span.last_page() { @free_in_page[page] += span.size_in(page) }
}

fn Occupancy.flip(edit self, span: Span, was_taken: Bool) {
  require span.start % grain == 0 and span.end % grain == 0

  claim @has_marked(old self, span, is_taken: not was_taken)

  for word in span.start / word_span..(span.end - 1) / word_span + 1 {
    invariant every at in 0..@words.size * word_span {
      if span.start <= at < span.end and at / word_span < word {
        has_bit(@words, at) != was_taken and has_bit(old @words, at) == was_taken
      } else {
        has_bit(@words, at) == has_bit(old @words, at)
      }
    }

    base = word * word_span
    mask = bit_range(max(span.start - base, 0) / grain, min(span.end - base, word_span) / grain)
    if (@words[word] & mask) != if was_taken { mask } else { 0 } { panic("two values overlap") }
    @words[word] ^= mask
  }
}

// A word with the bits from `low` up to but not including `high` set.
fn bit_range(low: Int, high: Int) -> u64 {
  require 0 <= low < high <= 64

  claim every bit in 0..64 { (((result >> bit) & 1) == 1) == (low <= bit < high) }

  (u64.max_value() <<% low) & (u64.max_value() >> (64 - high))
}

// The first free address at or after `from`, or `limit` if there's none before that.
pub fn Occupancy.next_free(self, from: Size, limit: Size) -> Size {
  @next_set_bit(from, limit, word => ~word)
}

// The first taken address at or after `from`, or `limit` if there's none before that.
pub fn Occupancy.next_taken(self, from: Size, limit: Size) -> Size {
  @next_set_bit(from, limit, word => word)
}

fn Occupancy.next_set_bit(self, from: Size, limit: Size, bits_of: fn(u64) -> u64) -> Size {
  var at = from
  while at < limit {
    bits = bits_of(@words[at / word_span]) >> (at / grain % 64)
    if bits != 0 { return min(at + bits.trailing_zeros() * grain, limit) }
    at = (at / word_span + 1) * word_span
  }

  limit
}

// The first free span of this size that lies wholly inside `area`.
pub fn Occupancy.find_gap(self, size: Size, area: Span) -> Span? {
  var at = @next_free(area.start, area.end)
  while at + size <= area.end {
    end = @next_taken(at, at + size)
    if end == at + size { return Span { start: at, end } }
    at = @next_free(end, area.end)
  }

  none
}

// The size of the free span that a free address is in, as far as that lies within its page.
pub fn Occupancy.gap_at(self, at: Size) -> Size {
  page = Span.of_page(at / page_size)
  var start = at
  while start > page.start {
    last = start - grain
    bits = @words[last / word_span] <<% (63 - last / grain % 64)
    if bits != 0 {
      start -= bits.leading_zeros() * grain
      break
    }

    start = last / word_span * word_span
  }

  @next_taken(at, page.end) - start
}

// The size of the longest free span within a page.
pub fn Occupancy.longest_gap(self, page: Size) -> Size {
  Span { start, end } = Span.of_page(page)
  var longest = 0, at = @next_free(start, end)
  while at + longest < end {
    taken = @next_taken(at, end)
    longest = max(longest, taken - at)
    at = @next_free(taken, end)
  }

  longest
}

// A span around `at` that has exactly `size` free bytes. It only reaches back from `at` if there
// are too few between there and `limit`.
pub fn Occupancy.window_with_room(self, at: Size, size: Size, limit: Size) -> Span {
  require 0 < size <= @free_bytes

  var start = at, end = at, missing = size
  while missing > 0 {
    gap = @next_free(end, limit)
    if gap == limit { break }
    end = @next_taken(gap, min(gap + missing, limit))
    missing -= end - gap
  }

  while missing > 0 {
    start -= grain
    if @next_free(start, start + grain) == start { missing -= grain }
  }

  Span { start, end }
}
