// Lemmas about the score.
part of dances

proof fn points_by_counting(outline: Set<Square>, pieces: [Piece], dark: Set<Square>) {
  require every square: Square { dark.has(square) == is_dark(square, pieces) }
  claim points(outline, pieces) == 2 * dark.keys().count(square => outline.has(square)) - dark.size

  sum_over_members(shadows.all_squares(), dark.keys(), square => if outline.has(square) {
    1
  } else {
    -1
  })

  prove points(outline, pieces) == shadows.all_squares().sum(square => if dark.keys().has(square) {
    if outline.has(square) { 1 } else { -1 }
  } else {
    0
  })

  gains_less_losses(dark.keys(), outline)
}

proof fn gains_less_losses(dark: [Square], outline: Set<Square>) {
  claim dark.sum(square => if outline.has(square) { 1 } else { -1 })
    == 2 * dark.count(square => outline.has(square)) - dark.size

  if dark.size > 0 { gains_less_losses(dark[..dark.size - 1], outline) }
}

proof fn only_a_match_is_perfect(outline: Set<Square>, pieces: [Piece]) {
  claim points(outline, pieces) <= outline.size
  claim (points(outline, pieces) == outline.size)
    == every square: Square { is_dark(square, pieces) == outline.has(square) }

  sum_over_members(shadows.all_squares(), outline.keys(), _ => 1)
  prove outline.size == shadows.all_squares().sum(square => if outline.has(square) { 1 } else { 0 })
}

// A sum over some of a list's items is a sum over the list, in which the others count for nothing.
proof fn sum_over_members(whole: [Square], members: [Square], worth: fn(Square) -> Int) {
  require whole.all_distinct(square => square), members.all_distinct(square => square)
  require every square in members { whole.has(square) }
  claim whole.sum(square => if members.has(square) { worth(square) } else { 0 })
    == members.sum(worth)

  if whole.last() is some(last) {
    rest = whole[..whole.size - 1]
    if members.find(last) is some(at) {
      sum_over_members(rest, members.without(at), worth)
    } else {
      sum_over_members(rest, members, worth)
    }
  }
}
