test "a search that fails rules its page out for that size, and not for one that fits" {
  var occupancy = Occupancy(1), gaps = GapFinder(1)
  occupancy.mark_taken(Span(1000, 8))
  gaps.note_taken(occupancy, Span(1000, 8))
  longest = page_size - 1008
  expect gaps.ranking.roomiest(longest + 8) == 0

  expect gaps.on_page(occupancy, 0, longest + 8) is none
  expect gaps.ranking.roomiest(longest + 8) is none
  expect gaps.on_roomiest_page(occupancy, longest) == Span(1008, longest)
}
