// Lemmas about the whole saved game.
part of state

// What an open, a put, a lift and a bow all keep to, when `player` makes one in that yard.
pub spec fn builds_fairly(
  before: State,
  after: State,
  player: Name,
  venue: Venue,
  now: Moment,
) -> Bool {
  wrongs_nobody(before, after, player, now)
    and brings_nobody_back(before, after, player, now)
    and changes_no_other_yard(before, after, venue)
    and has_same_guests(before, after)
    and keeps_the_records(before, after)
}

// Whether the yards, their numbers and the halls are just as they were.
pub spec fn has_same_records(before: State, after: State) -> Bool {
  identical(after, State { ..before, hands: after.hands, cart: after.cart, news: after.news })
}

// A move may change hands or post news before it saves its stage, and `midway` is the game at that
// point. This says that the records are kept from the move's start, and not just from there.
pub spec fn whole_move_keeps_the_records(midway: State, after: State) -> Bool {
  every start: State {
    if has_same_records(start, midway) { keeps_the_records(start, after) }
  }
}

// The records don't depend on hands, the cart or news. That takes a long search to find within a
// move's proof, so it's shown once here.
proof fn records_carry_over(midway: State, after: State) {
  require keeps_the_records(midway, after)
  claim whole_move_keeps_the_records(midway, after)
}

// Whether the piece with this number is in that yard, or in that player's hands.
pub spec fn State.is_within_reach(self, venue: Venue, player: Name, id: PieceId) -> Bool {
  @hand_of(player)?.id == id or any piece in @pieces_in(venue) { piece.id == id }
}

// A piece that only passes between one player and one yard can't turn up anywhere else.
pub proof fn passing_doubles_nothing(before: State, after: State, venue: Venue, player: Name) {
  require identical(after.cart, before.cart)
  require every other: Venue {
    other == venue or after.pieces_in(other) == before.pieces_in(other)
  }

  require every other: Name {
    other == player or after.hand_of(other) == before.hand_of(other)
  }

  require before.has_each_piece_once()
  require after.pieces_in(venue).all_distinct(piece => piece.id)
  require every piece in after.pieces_in(venue) {
    before.is_within_reach(venue, player, piece.id) and after.hand_of(player)?.id != piece.id
  }

  require if after.hand_of(player) is some(held) { before.is_within_reach(venue, player, held.id) }
  claim after.has_each_piece_once()
}
