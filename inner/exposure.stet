// Measures how long each value's pages were open.
//
// A page can hold hundreds of values, so an opening isn't charged to each of them. It's added to
// the page's meter, and a value's exposure is how far that has advanced while the value was there.
// A value on several pages is exposed when any of them is open, so it gets a meter of its own.

import ./span { Span, any_touches }

// How many times something was readable, and for how long in all.
pub data Exposure { openings: Int = 0, time: Duration = 0s }

pub fn Exposure.plus(self, other: Exposure) -> Exposure {
  Exposure { openings: @openings + other.openings, time: @time + other.time }
}

pub fn Exposure.minus(self, other: Exposure) -> Exposure {
  Exposure { openings: @openings - other.openings, time: @time - other.time }
}

// One period in which some pages were open. No two overlap, and they're numbered from 1.
pub type Opening { number: Int, time: Duration }

pub type Meter { pub readonly total: Exposure = Exposure {}, last_opening: Int = 0 }

// An opening counts once, however many of its spans lead to this meter.
pub fn Meter.add(edit self, opening: Opening) {
  if opening.number == @last_opening { return }
  @last_opening = opening.number
  @total = @total.plus(Exposure { openings: 1, time: opening.time })
}

pub fn Meter.new() -> Meter { Meter {} }

// At most one value runs on from a page into the next, and at most one runs into it.
type PageMeters {
  inside: Meter = Meter {},
  running_on: Meter = Meter {},
  running_in_from: Size? = none,  // The page where that value starts.
}

pub type Meters { pages: List<PageMeters>, opening_count: Int }
  claim every page in @pages { page.inside.last_opening <= @opening_count }

pub spec fn Meters.page_count(self) -> Int { @pages.size }

// How many openings of this page have been recorded.
pub spec fn Meters.openings_of(self, page: Int) -> Int {
  if 0 <= page < @pages.size { @pages[page].inside.total.openings } else { 0 }
}

pub fn Meters.new(page_count: Size) -> Meters {
  Meters { pages: List.filled(page_count, PageMeters {}), opening_count: 0 }
}

// Records that the pages of these spans were open together.
pub fn Meters.record(edit self, spans: [Span], time: Duration) -> Opening {
  claim @page_count() == (old self).page_count()
  claim every page in 0..@page_count() {
    @openings_of(page) == (old self).openings_of(page) + Int(any_touches(spans, page))
  }

  @opening_count += 1
  opening = Opening { number: @opening_count, time }
  for done, span in spans {
    for page in span.first_page()..span.last_page() + 1 {
      invariant @has_counted(old self, spans[..done], span.first_page(), page)

      @pages[page].inside.add(opening)
      @pages[page].running_on.add(opening)
      if @pages[page].running_in_from is some(first) { @pages[first].running_on.add(opening) }
    }
  }

  opening
}

// Whether the latest opening has been added to the pages of these spans and those in `from..to`,
// and to no others.
spec fn Meters.has_counted(self, before: Meters, spans: [Span], from: Int, to: Int) -> Bool {
  @pages.size == before.pages.size
    and @opening_count == before.opening_count + 1
    and every number, page in @pages {
      was = before.pages[number].inside
      if any_touches(spans, number) or from <= number < to {
        page.inside.last_opening == @opening_count
          and page.inside.total.openings == was.total.openings + 1
      } else {
        page.inside == was
      }
    }
}

// Only the difference between two readings means anything, and only while the span is watched.
pub fn Meters.reading(self, span: Span) -> Exposure {
  meters = @pages[span.first_page()]
  if span.first_page() == span.last_page() { meters.inside.total } else { meters.running_on.total }
}

pub fn Meters.watch(edit self, span: Span) { @link_later_pages(span, span.first_page()) }

pub fn Meters.stop_watching(edit self, span: Span) { @link_later_pages(span, none) }

fn Meters.link_later_pages(edit self, span: Span, first: Size?) {
  for page in span.first_page() + 1..=span.last_page() { @pages[page].running_in_from = first }
}
