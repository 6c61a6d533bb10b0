import random

// With so few sizes, pages often tie, and share a queue.
const sizes: List<Size> = [0, 8, 16, 1000, 2048, page_size - grain, page_size]

test "it agrees with a search of every page" (seed: u8) {
  page_count = each(1, 2, 5, 40)
  var ranking = PageRanking(page_count)
  var rng = random.new(seed)
  var pages = List.filled(page_count, (0, 0))
  for _ in 0..200 {
    page = rng.below(page_count)
    (free_bytes, gap_limit) = (sizes[rng.below(sizes.size)], sizes[rng.below(sizes.size)])
    ranking.set(page, free_bytes, gap_limit)
    pages[page] = (free_bytes, gap_limit)
    expect ranking.gap_limit(page) == gap_limit

    size = sizes[1 + rng.below(sizes.size - 1)]
    var expected: Size? = none
    for number, (free, limit) in pages {
      fits = free >= size and limit >= size
      expect ranking.may_fit(number, size) == fits
      if fits and not (expected is some(best) and pages[best].0 >= free) { expected = number }
    }

    expect ranking.roomiest(size) == expected
  }
}

test "with no pages, none is the roomiest" { expect PageRanking(0).roomiest(grain) is none }
