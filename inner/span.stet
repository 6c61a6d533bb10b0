// Addresses in the simulated region.

pub const page_size = 4096

// The addresses from `start` up to but not including `end`.
pub data Span { start: Size, end: Size } where start < end

pub fn Span.new(start: Size, size: Size) -> Span { Span { start, end: start + size } }

pub fn Span.of_page(page: Size) -> Span { Span(page * page_size, page_size) }

pub fn Span.size(self) -> Size { @end - @start }

pub fn Span.first_page(self) -> Size { @start / page_size }

pub fn Span.last_page(self) -> Size { (@end - 1) / page_size }

// How many of the span's bytes are on one of its pages.
pub fn Span.size_in(self, page: Size) -> Size {
  min(@end, (page + 1) * page_size) - max(@start, page * page_size)
}

pub fn Span.overlaps(self, other: Span) -> Bool { @start < other.end and other.start < @end }

// Widens the span until it has the whole of each page that `other` is on.
pub fn Span.with_pages_of(self, other: Span) -> Span {
  Span {
    start: min(@start, other.first_page() * page_size),
    end: max(@end, other.end.round_up(page_size)),
  }
}

// Whether any of the span's bytes are on this page.
pub spec fn Span.touches(self, page: Int) -> Bool {
  @start < (page + 1) * page_size and page * page_size < @end
}

pub spec fn any_touches(spans: [Span], page: Int) -> Bool {
  any span in spans { span.touches(page) }
}
