import random
import ./occupancy { grain }

// A system that has locked the pages in use, and would lock either all of the rest or none.
fn Layout.memory(self, can_lock: Bool = true) -> Memory {
  var memory = Memory(@occupancy.free_in_page.size)
  for page, free_bytes in @occupancy.free_in_page {
    if free_bytes < page_size { expect memory.lock(Span.of_page(page)) }
  }

  if not can_lock { memory.set_lock_limit(memory.locked_count) }
  memory
}

// Adds a value in the gap that's chosen for it, if there is one, and returns its first page.
fn Layout.put(edit self, size: Size, group: Int, can_lock: Bool = true) -> Size? {
  memory = @memory(can_lock)
  some(:gap(span)) = place_new(edit self, size, Group(group), memory) else return none
  @add(span, Group(group))
  span.first_page()
}

test "each group gets a page of its own while there are some" {
  var layout = Layout(3)
  expect [7, 8, 7, 9, 8].map(group => layout.put(16, group)) == [0, 1, 0, 2, 1]
}

test "then a new group joins the roomiest page, and stays together there" {
  var layout = Layout(2)
  expect layout.put(800, 1) == 0 and layout.put(400, 2) == 1
  expect layout.put(800, 3) == 1 and layout.put(8, 3) == 1
  expect layout.put(8, 4) == 0
}

test "a group that had to share gets an empty page once there is one" {
  var layout = Layout(2)
  expect layout.put(800, 1) == 0 and layout.put(8, 2) == 1 and layout.put(8, 3) == 1
  layout.remove(Span(0, 800), Group(1))
  expect layout.put(8, 3) == 0 and layout.put(8, 3) == 0
}

test "a page in use is shared if no other can be locked" {
  var layout = Layout(2)
  expect layout.put(8, 1) == 0 and layout.put(8, 2, can_lock: false) == 0
}

test "a roomy page that's too fragmented is passed over, until it's freed up" {
  var layout = Layout(2)
  layout.add(Span(2048, 8), Group(1))
  layout.add(Span(1000, 8), Group(1))
  layout.add(Span(page_size, 1024), Group(2))
  expect layout.put(3000, 3) == 1 and layout.put(3000, 4) is none
  layout.remove(Span(2048, 8), Group(1))
  expect layout.put(3000, 4) == 0
}

test "a large value takes the first run of empty pages that's long enough" {
  var layout = Layout(5)
  layout.add(Span(page_size, 8), Group(1))
  expect layout.put(page_size + 8, 2) == 2
  expect layout.put(8, 2) == 3
}

test "a page that's passed over is still found for a value that just fits" {
  var layout = Layout(1)
  layout.add(Span(1000, 8), Group(1))
  expect layout.put(page_size - 1000, 2) is none
  expect layout.put(page_size - 1008, 2) == 0
}

test "a growing value's page ranks as it would if another of the group's values were on it" {
  var layout = Layout(2)
  for page in 0..2 { layout.add(Span(page * page_size, 8), Group(9)) }
  own = each(0, 1)
  layout.add(Span((1 - own) * page_size + 8, 8), Group(1))
  old_place = Span(own * page_size + 8, 8)
  layout.add(old_place, Group(1))
  memory = layout.memory()
  chosen = place_growing(edit layout, old_place, 16, Group(1), memory)
  expect chosen is some(:gap(span)) and span.first_page() == layout.put(16, 1)
}

test "a growing value that leaves two pages empty takes the lower, unless its group has a gap" {
  var layout = Layout(4)
  old_place = Span(3 * page_size - 8, 16)
  layout.add(old_place, Group(1))
  has_other_page = each(false, true)
  if has_other_page { layout.add(Span(page_size, 8), Group(1)) }
  memory = layout.memory(can_lock: each(false, true))
  start = if has_other_page { page_size + 8 } else { 2 * page_size }
  expect place_growing(edit layout, old_place, 24, Group(1), memory) == :gap(Span(start, 24))
}

// Each request is also put to a new layout that has the same values, and has been asked nothing.
test "a place depends only on the values that are there, and not on earlier requests" (seed: u8) {
  page_count = 6
  var layout = Layout(page_count), rng = random.new(seed), values = List<(Span, Group)>()
  for _ in 0..200 {
    if not values.is_empty() and rng.below(5) < 2 {
      (span, group) = values.swap_remove(rng.below(values.size))
      layout.remove(span, group)
      continue
    }

    var fresh = Layout(page_count)
    for (span, group) in values { fresh.add(span, group) }
    size = grain * (1 + rng.below([4, 128, 128, 600][rng.below(4)]))
    group = Group(rng.below(30))
    memory = layout.memory(can_lock: rng.below(2) == 0)
    chosen = place_new(edit layout, size, group, memory)
    expect chosen == place_new(edit fresh, size, group, memory)
    if chosen is some(:gap(span)) {
      layout.add(span, group)
      values.push((span, group))
    }
  }
}
