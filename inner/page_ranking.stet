// Finds the page with the most free bytes, of those that may have a gap of some size, without going
// through the others. Pages are put in queues by how long a gap they may have, and ranked in each.

import ./occupancy { grain }
import ./tournament { Tournament }
import ./span { page_size }

type Entry {
  free_bytes: Size = 0,
  gap_limit: Size = 0,  // None of the page's gaps is longer. A page with 0 is in no queue.
  position: Size = 0,   // Where the page is in its queue.
}

pub type PageRanking {
  entries: List<Entry>,

  // There's one for each gap limit. It's a binary heap of its pages' scores, with the highest
  // first. A score orders pages by their free bytes, and then puts the lower first, so no two are
  // equal.
  queues: List<List<Size>>,
  leaders: Tournament,  // This has each queue's highest score, or 0 if it's empty.
}

// No page has a gap until it's set.
pub fn PageRanking.new(page_count: Size) -> PageRanking {
  PageRanking {
    entries: List.filled(page_count, Entry {}),
    queues: List.filled(page_size / grain, List<Size>()),
    leaders: Tournament(page_size / grain),
  }
}

pub fn PageRanking.gap_limit(self, page: Size) -> Size { @entries[page].gap_limit }

pub fn PageRanking.may_fit(self, page: Size, size: Size) -> Bool {
  size <= min(@entries[page].gap_limit, @entries[page].free_bytes)
}

// Of the pages that may fit a value of up to a page, the lowest that has the most free bytes.
pub fn PageRanking.roomiest(self, size: Size) -> Size? {
  score = @leaders.highest_from(queue_for(size))
  if score == 0 { return none }
  page = page_of(score, @entries.size)
  if @may_fit(page, size) { page } else { none }
}

// This is quickest if the gap limit stays the same.
pub fn PageRanking.set(edit self, page: Size, free_bytes: Size, gap_limit: Size) {
  Entry { gap_limit: old_limit, position, .. } = @entries[page]
  @entries[page] = Entry { free_bytes, gap_limit, position }
  score = free_bytes * @entries.size + (@entries.size - 1 - page)
  if old_limit > 0 {
    queue = queue_for(old_limit)
    if gap_limit == old_limit {
      @queues[queue][position] = score
      @settle(queue, position)
      return
    }

    _ = @queues[queue].swap_remove(position)
    @settle(queue, position)
  }

  if gap_limit > 0 {
    queue = queue_for(gap_limit)
    @queues[queue].push(score)
    @settle(queue, @queues[queue].size - 1)
  }
}

fn queue_for(gap: Size) -> Size { gap / grain - 1 }

fn page_of(score: Size, page_count: Size) -> Size { page_count - 1 - score % page_count }

// Puts a queue back in order after a change at one position, which may now be past its end.
fn PageRanking.settle(edit self, queue: Size, position: Size) {
  edit scores = @queues[queue]
  if position < scores.size { sift(edit scores, edit @entries, position) }
  @leaders.set(queue, scores.first() else 0)
}

// Moves one score up or down a binary heap, to where it belongs.
fn sift(edit scores: [Size], edit entries: [Entry], position: Size) {
  score = scores[position]
  var at = position
  loop {
    var next = 2 * at + 1
    if at > 0 and scores[(at - 1) / 2] < score {
      next = (at - 1) / 2
    } else {
      if next + 1 < scores.size { next += Int(scores[next] < scores[next + 1]) }
      if next >= scores.size or scores[next] < score { break }
    }

    scores[at] = scores[next]
    entries[page_of(scores[at], entries.size)].position = at
    at = next
  }

  scores[at] = score
  entries[page_of(score, entries.size)].position = at
}
