// Keeps the deadlines of the values that have one, so that the earliest is found at once.

import idmap { Id }
import sorted { SortedMap }

// Microseconds since the monotonic clock's earliest time. A MonotonicTime wouldn't do, since adding
// a very long lifetime to one is clamped, which would bring the deadline forward.
pub type Instant = Int

pub fn current_instant() -> Instant uses Clock {
  (Clock.monotonic() - MonotonicTime.distant_past()).micros()
}

// A deadline, and how many were set before it, which breaks ties.
type Turn = (Instant, Int)

pub type Deadlines<T> { turns: Map<Id<T>, Turn>, queue: SortedMap<Turn, Id<T>>, set_count: Int }
  // The queue has each value's turn, and no others, so replaced deadlines don't pile up.
  claim @queue.is_valid()
  claim every id, turn in @turns { @queue.get(turn) == id and turn.1 < @set_count }
  claim every entry in @queue.entries() { @turns.get(entry.value) == entry.key }

pub spec fn Deadlines.of(self, id: Id<T>) -> Instant? { @turns.get(id).map(turn => turn.0) }

pub fn Deadlines.new() -> Deadlines<T> {
  claim every id: Id<T> { result.of(id) is none }

  Deadlines { turns: Map(), queue: SortedMap.new(), set_count: 0 }
}

// Replaces any deadline that the value had.
pub fn Deadlines.set(edit self, id: Id<T>, deadline: Instant) {
  claim every other: Id<T> {
    @of(other) == if other == id { deadline } else { (old self).of(other) }
  }

  @remove(id)
  turn = (deadline, @set_count)
  @set_count += 1
  @turns[id] = turn
  _ = @queue.put(turn, id)
}

pub fn Deadlines.remove(edit self, id: Id<T>) {
  claim every other: Id<T> {
    @of(other) == if other == id { none } else { (old self).of(other) }
  }

  if @turns.swap_remove(id) is some(turn) { _ = @queue.remove(turn) }
}

// The earliest deadline, and whose it is.
pub fn Deadlines.first(self) -> (Instant, Id<T>)? {
  claim if result is some((deadline, id)) { @of(id) == deadline }
  claim every id: Id<T> {
    if @of(id) is some(deadline) { result is some((earliest, _)) and earliest <= deadline }
  }

  entry = try @queue.first()
  (entry.key.0, entry.value)
}
