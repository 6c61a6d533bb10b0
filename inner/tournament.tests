test "it agrees with a search of every score" (changes: List<(u8, u8)>) {
  count = each(1, 2, 5, 8)
  var tournament = Tournament(count), scores = List.filled(count, 0)
  for (choice, score) in changes {
    position = Int(choice) % count
    tournament.set(position, score)
    scores[position] = score
    for first in 0..count {
      expect tournament.highest_from(first) == scores[first..].max()
    }
  }
}
