test "it agrees with a search of every score" (changes: List<(u8, u8)>) {
  page_count = each(1, 2, 5, 8)
  var ranking = Ranking(page_count), scores = List.filled(page_count, 0)
  for (choice, score) in changes {
    page = Int(choice) % page_count
    ranking.set(page, score)
    scores[page] = score
    highest = scores.max() else panic("there's a page")
    expect ranking.score(page) == score
    expect ranking.best(3) == if highest >= 3 { scores.find(highest) } else { none }
  }
}
