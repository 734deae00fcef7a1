// Offers each (sculpture, score) in turn, and returns those that are preserved.
fn preserved(offers: [(SculptureId, Int)]) -> List<(SculptureId, Int)> {
  var hall = Hall()
  for (sculpture, score) in offers {
    _ = hall.offer(Performance {
      sculpture,
      score,
      at: Moment.epoch(),
      heap: JunkHeap(),
      builders: [],
    })
  }

  hall.best.map(kept => (kept.sculpture, kept.score))
}

test "a sculpture keeps its best score, and a tie goes to the earlier one" {
  expect preserved([(1, 5), (1, 9), (1, 7), (2, 9), (3, 12)]) == [(3, 12), (1, 9), (2, 9)]
}

test "a full hall lets its last performance go only for a higher score" {
  full: List<(SculptureId, Int)> = List.filled_by(10, i => (i + 1, 50))
  expect preserved(full + [(11, 50)]) == full
  expect preserved(full + [(11, 51)]) == [(11, 51)] + full[..9]
  expect preserved(full + [(11, 51), (11, 60)]) == [(11, 60)] + full[..9]
}
