// The model's addresses and pages. It shares none of this with the heap, so that one slip can't
// change both.

pub const page = 4096
pub const page_count = 4

// The addresses from `start` up to but not including `end`.
pub data Area { start: Int, end: Int }

// The pages from `first` up to and including `last`.
pub data Pages { first: Int, last: Int }

// How much of the allowance a value of this size takes.
pub fn space_for(size: Int) -> Int {
  if size == 0 { 8 } else { (size + 7) / 8 * 8 }
}

// The area that a value of this size takes.
pub fn Area.of_value(start: Int, size: Int) -> Area { Area { start, end: start + space_for(size) } }

pub fn Area.size(self) -> Int { @end - @start }

pub fn Area.pages(self) -> Pages { Pages { first: @start / page, last: (@end - 1) / page } }

pub fn Area.overlaps(self, other: Area) -> Bool { @start < other.end and other.start < @end }

pub fn Area.is_within(self, outer: Area) -> Bool { outer.start <= @start and @end <= outer.end }

pub fn Area.is_on(self, pages: Pages) -> Bool { @overlaps(pages.area()) }

pub fn Pages.only(number: Int) -> Pages { Pages { first: number, last: number } }

pub fn Pages.has(self, number: Int) -> Bool { @first <= number <= @last }

pub fn Pages.area(self) -> Area { Area { start: @first * page, end: (@last + 1) * page } }
