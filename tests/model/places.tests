// Says where a value may go (rule 7 in NOTES.md), by looking at where all the others are.

import ./geometry { Area, Pages, page, space_for }

pub data Neighbor { area: Area, is_stranger: Bool }

// Everything that decides where a value goes.
pub data Surroundings {
  neighbors: List<Neighbor>,
  is_locked: List<Bool>,
  lock_limit: Int,
  // Where the value is now, if it's being resized. It isn't one of the neighbors.
  old_place: Area?,
}

// The gaps of at least `space` bytes that are left in `whole` between the obstacles.
fn gaps(whole: Area, obstacles: [Area], space: Int) -> List<Area> {
  var found = List<Area>(), from = whole.start
  for obstacle in obstacles.filter(area => area.overlaps(whole)).sorted_by(area => area.start) {
    found.push(Area { start: from, end: obstacle.start })
    from = max(from, obstacle.end)
  }

  found.push(Area { start: from, end: whole.end })
  found.filter(gap => gap.size() >= space)
}

fn whole_pages(area: Area) -> Area { area.pages().area() }

// Whether a value of this size has a gap, or a run of pages to slide others in.
pub fn Surroundings.has_place_for(self, size: Int) -> Bool {
  not @best_gaps(space_for(size)).is_empty() or not @best_runs(space_for(size)).is_empty()
}

// The value has to go in one of these, and if there are none, others may slide to make room.
pub fn Surroundings.best_gaps(self, space: Int) -> List<Area> {
  if @resized_in_place(space) is some(area) { return [area] }
  by_rank = if space <= page { @gaps_in_pages(space) } else { @gaps_across_pages(space) }
  by_rank.first_where(found => not found.is_empty()) else []
}

// The area that a resized value takes if it has the room where it is, on the pages that it has.
fn Surroundings.resized_in_place(self, space: Int) -> Area? {
  place = try @old_place
  resized = Area { ..place, end: place.start + space }
  is_clear = not @neighbors.any(other => other.area.overlaps(resized))
  if is_clear and resized.is_within(whole_pages(place)) { resized } else { none }
}

// The gaps on pages that only the value's group uses, then on empty ones, then on those that its
// group shares, and then on the roomiest of the rest, or the lowest of those that tie.
fn Surroundings.gaps_in_pages(self, space: Int) -> List<List<Area>> {
  var by_rank = List.filled(4, List<Area>())
  for number, is_locked in @is_locked {
    if not is_locked and @is_locked.count(it => it) >= @lock_limit { continue }
    here = @neighbors.filter(neighbor => neighbor.area.is_on(Pages.only(number)))
    rank = if here.is_empty() {
      1
    } else if not @has_stranger(number) {
      0
    } else if @has_group(number) {
      2
    } else {
      3
    }

    by_rank[rank].extend(
      gaps(Pages.only(number).area(), here.map(neighbor => neighbor.area), space)
    )
  }

  roomiest = by_rank[3].map(whole_pages).min_by(area => (-@free_bytes(area), area.start))
  by_rank[3].retain(gap => whole_pages(gap) == roomiest)
  by_rank
}

// The gaps on empty pages, then on pages that no other group uses, and then on any. Nothing is
// promised if the system grants fewer locks than the allowance.
fn Surroundings.gaps_across_pages(self, space: Int) -> List<List<Area>> {
  if @lock_limit < @is_locked.size { return [] }
  region = Area { start: 0, end: @is_locked.size * page }
  [
    gaps(region, @neighbors.map(it => whole_pages(it.area)), space),
    gaps(
      region,
      @neighbors.map(it => if it.is_stranger { whole_pages(it.area) } else { it.area }),
      space,
    ),
    gaps(region, @neighbors.map(it => it.area), space),
  ]
}

// If there's no gap, values have to slide within one of these runs of pages. Of those that have
// the room and can be locked, they have the fewest pages that other groups use, and then the fewest
// pages. Next come those that the group uses, and then the roomiest. A run has all of a growing
// value's old place, or none of it.
pub fn Surroundings.best_runs(self, space: Int) -> List<Area> {
  var runs = List<((Int, Int, Bool, Int), Area)>()
  for first in 0..@is_locked.size {
    for last in first..@is_locked.size {
      run = Pages { first, last }.area()
      if @old_place is some(place) and place.overlaps(run) and not place.is_within(run) { continue }

      if @free_bytes(run) < space { continue }
      pages = List.filled_by(last + 1 - first, n => first + n)
      to_lock = pages.count(number => not @is_locked[number])
      if to_lock > 0 and @is_locked.count(it => it) + to_lock > @lock_limit { continue }
      with_strangers = pages.count(number => @has_stranger(number))
      is_new_to_group = not pages.any(number => @has_group(number))
      runs.push(((with_strangers, pages.size, is_new_to_group, -@free_bytes(run)), run))
    }
  }

  least = runs.map(((cost, _)) => cost).min()
  runs.filter(((cost, _)) => cost == least).map(((_, run)) => run)
}

fn Surroundings.has_stranger(self, number: Int) -> Bool {
  @neighbors.any(it => it.is_stranger and it.area.is_on(Pages.only(number)))
}

fn Surroundings.has_group(self, number: Int) -> Bool {
  @neighbors.any(it => not it.is_stranger and it.area.is_on(Pages.only(number)))
    or (@old_place is some(place) and place.is_on(Pages.only(number)))
}

fn Surroundings.free_bytes(self, area: Area) -> Int {
  gaps(area, @neighbors.map(it => it.area), 1).sum(gap => gap.size())
}
