// The commands that change the game. Each edits a draft of the State, which is discarded if the
// command is refused.
//
// `play` has the promises that cover all moves. Each move then has a section, which begins with the
// rest of its promises: exactly when it's accepted, and what it does. Any other claims in a section
// are only steps toward those of `play`.
import ./dances { Dance }
import ./junk { Kind, PieceId, Rotation }
import ./news
import ./pictures
import ./players { Name }
import ./protocol { Move, QuarterTurns, Target }
import ./refusal { Refusal }
import ./replies
import ./stage { Stage }
import ./state { State, changes_no_other_yard, has_same_guests, keeps_the_records, wrongs_nobody }
import ./venues { Venue }

// The only yard that a move may change: the player's own, or the one that they're in.
pub spec fn yard_concerned(move: Move, player: Name, venue: Venue) -> Venue {
  if move is :open(_) | :close | :invite(_) | :uninvite(_) { :hosted(player) } else { venue }
}

// Makes the move for a player who is in `venue`, and returns the reply. If a pick leaves the cart
// low, it brings a piece of `spare_kind`.
pub fn play(
  edit game: State,
  player: Name,
  venue: Venue,
  move: Move,
  now: Moment,
  spare_kind: Kind,
) -> Text {
  // Everyone else keeps what they hold, and their pieces in the yard if they're still building.
  // Nobody's yard is changed by a stranger.
  claim if succeeds { wrongs_nobody(old game, game, player, now) }

  // A move changes one yard at most.
  claim if succeeds {
    changes_no_other_yard(old game, game, yard_concerned(move, player, venue))
  }

  // Numbers and best performances stay right, and no piece ends up in two places.
  claim if succeeds { keeps_the_records(old game, game) }
  claim if succeeds and (old game).has_each_piece_once() { game.has_each_piece_once() }

  // Nobody else's move makes a player who is away count as building again.
  claim if succeeds { state.brings_nobody_back(old game, game, player, now) }

  // Only a pick takes from the cart.
  claim if move is not :pick(_) { identical(game.cart, old game.cart) }

  // Handling junk leaves the yard alone, and only a bow, an open or a close ends a sculpture.
  spec was = (old game).stage_of(venue)
  claim if move is :pick(_) | :rotate(_, _) | :toss { identical(game.stage_of(venue), was) }
  claim if move is not (:bow | :open(_) | :close) { game.stage_of(venue).id == was.id }

  // Only its own host's close removes a yard.
  claim every other: Venue {
    if succeeds and (old game).has_yard(other) and not game.has_yard(other) {
      move is :close and other == :hosted(player)
    }
  }

  // Only an invite, an uninvite or a close changes anyone's guests.
  claim if move is not (:invite(_) | :uninvite(_) | :close) { has_same_guests(old game, game) }

  // Each open, close, put, lift and bow is news in its yard, once, and no other move is.
  claim if succeeds {
    news.News.post.calls.size
      == if move is :open(_) | :close | :put(_) | :lift(_) | :bow { 1 } else { 0 }
  }

  claim before news.News.post(_, place, actor, _) {
    place == yard_concerned(move, player, venue) and actor == player
  }

  // Each move keeps the promises in its own section.
  claim match move {
    :pick(wanted) => pick_promises(old game, game, succeeds, player, wanted, spare_kind)
    :rotate(rotation, times) => rotate_promises(old game, game, succeeds, player, rotation, times)
    :toss => toss_promises(old game, game, succeeds, player)
    :put(target) => put_promises(old game, game, succeeds, player, venue, target, now)
    :lift(id) => lift_promises(old game, game, succeeds, player, venue, id, now)
    :bow => bow_promises(old game, game, succeeds, player, venue, now)
    :open(dance) => open_promises(old game, game, succeeds, player, dance)
    :close => close_promises(old game, game, succeeds, player, now)
    :invite(guest) => guest_promises(old game, game, succeeds, player, guest, is_invited: true)
    :uninvite(guest) => guest_promises(old game, game, succeeds, player, guest, is_invited: false)
  }

  match move {
    :pick(wanted) => pick(edit game, player, wanted, spare_kind)
    :rotate(rotation, times) => rotate(edit game, player, rotation, times)
    :toss => toss(edit game, player)
    :put(target) => put(edit game, player, venue, target, now)
    :lift(id) => lift(edit game, player, venue, id, now)
    :bow => bow(edit game, player, venue, now)
    :open(dance) => open(edit game, player, dance, now)
    :close => close(edit game, player, now)
    :invite(guest) => set_guest(edit game, player, guest, is_invited: true)
    :uninvite(guest) => set_guest(edit game, player, guest, is_invited: false)
  }
}

// ## Pick

spec fn pick_promises(
  before: State,
  after: State,
  is_accepted: Bool,
  player: Name,
  wanted: PieceId?,
  spare_kind: Kind,
) -> Bool {
  load = before.cart.load
  is_allowed =
    before.hand_of(player) is none and (wanted is none or load.any(piece => piece.id == wanted))
  if not is_accepted { return not is_allowed }

  held = after.hand_of(player) else return false
  is_the_one_wanted = match wanted {
    some(id) => held.id == id
    none => every piece in load { held.id <= piece.id }
  }

  // It leaves the rest of the cart alone, and brings a piece only if fewer than three are left.
  rest = load.filter(piece => piece.id != held.id)
  new_load = if rest.size < 3 { rest + [before.cart.next_piece(spare_kind)] } else { rest }

  is_allowed and load.has(held) and is_the_one_wanted and after.cart.load == new_load
}

fn pick(edit game: State, player: Name, wanted: PieceId?, spare_kind: Kind) -> Text {
  claim pick_promises(old game, game, succeeds, player, wanted, spare_kind)
  claim state.has_same_records(old game, game)
  claim if succeeds and (old game).has_each_piece_once() { game.has_each_piece_once() }

  piece = game.cart.hand_out(wanted else game.cart.lowest_id())
  game.pick_up(player, piece)
  game.cart.deliver_if_low(spare_kind)
  replies.holding(piece)
}

// ## Turn, tip and roll

spec fn rotate_promises(
  before: State,
  after: State,
  is_accepted: Bool,
  player: Name,
  rotation: Rotation,
  times: QuarterTurns,
) -> Bool {
  held = before.hand_of(player) else return not is_accepted
  is_accepted
    and after.hand_of(player) == match times {
      1 => held.rotated(rotation)
      2 => held.rotated(rotation).rotated(rotation)
      3 => held.rotated(rotation).rotated(rotation).rotated(rotation)
    }
}

fn rotate(edit game: State, player: Name, rotation: Rotation, times: QuarterTurns) -> Text {
  claim rotate_promises(old game, game, succeeds, player, rotation, times)
  claim state.has_same_records(old game, game)
  claim every other: Name {
    other == player or game.hand_of(other) == (old game).hand_of(other)
  }

  claim if succeeds and (old game).has_each_piece_once() { game.has_each_piece_once() }

  var piece = game.let_go(player)
  for _ in 0..times { piece = piece.rotated(rotation) }
  game.pick_up(player, piece)
  replies.holding(piece)
}

// ## Toss

spec fn toss_promises(before: State, after: State, is_accepted: Bool, player: Name) -> Bool {
  is_accepted == (before.hand_of(player) is not none) and after.hand_of(player) is none
}

fn toss(edit game: State, player: Name) -> Text {
  claim toss_promises(old game, game, succeeds, player)

  replies.ok([], "you toss {game.let_go(player).label()} over the fence")
}

// ## Put

spec fn put_promises(
  before: State,
  after: State,
  is_accepted: Bool,
  player: Name,
  venue: Venue,
  target: Target,
  now: Moment,
) -> Bool {
  (was, is_now) = (before.stage_of(venue), after.stage_of(venue))
  held = before.hand_of(player) else return not is_accepted
  if was.heap.position(held, player, target.spot, target.level) returns piece {
    is_accepted == (before.lets_build(venue, player) and was.heap.can_take(piece))
      and if is_accepted {
        after.hand_of(player) is none
          and is_now.heap.pieces == was.heap.pieces + [piece]
          and is_now.is_building(player, now)
          and is_now.is_free_in_half_an_hour(now)
      }
  } else {
    not is_accepted  // The piece would stick out.
  }
}

fn put(edit game: State, player: Name, venue: Venue, target: Target, now: Moment) -> Text {
  claim put_promises(old game, game, succeeds, player, venue, target, now)
  claim if succeeds { state.builds_fairly(old game, game, player, venue, now) }
  claim if succeeds and (old game).has_each_piece_once() { game.has_each_piece_once() }

  var current = game.stage_for_builder(venue, player)
  score_before = current.score()
  held = game.let_go(player)
  piece = current.heap.position(held, player, target.spot, target.level)
  current.put(piece, now)
  deed = "put {held.label()} at {piece.place_name()}"
  reply = finish_put_or_lift(edit game, player, venue, current, deed, score_before, now)
  prove if (old game).has_each_piece_once() { game.has_each_piece_once() } by {
    state.passing_doubles_nothing(old game, game, venue, player)
  }

  reply
}

// ## Lift

spec fn lift_promises(
  before: State,
  after: State,
  is_accepted: Bool,
  player: Name,
  venue: Venue,
  id: PieceId,
  now: Moment,
) -> Bool {
  (was, is_now) = (before.stage_of(venue), after.stage_of(venue))
  is_allowed = before.lets_build(venue, player)
    and before.hand_of(player) is none
    and was.allows_lift(id, player, now)
  if not is_accepted { return not is_allowed }

  lifted = was.heap.pieces.first_where(piece => piece.id == id) else return false

  // Nobody else's piece comes down, even if they're away, and the player's own only fall if they
  // couldn't stay.
  spares_the_rest = every piece in was.heap.pieces {
    piece.id == id
      or is_now.heap.pieces.has(piece)
      or (piece.builder == player and not is_now.heap.can_take(piece))
  }

  is_allowed
    and after.hand_of(player) == lifted.as_junk()
    and spares_the_rest
    and is_now.is_building(player, now)
    and is_now.is_free_in_half_an_hour(now)
}

fn lift(edit game: State, player: Name, venue: Venue, id: PieceId, now: Moment) -> Text {
  claim lift_promises(old game, game, succeeds, player, venue, id, now)
  claim if succeeds { state.builds_fairly(old game, game, player, venue, now) }
  claim if succeeds and (old game).has_each_piece_once() { game.has_each_piece_once() }

  var current = game.stage_for_builder(venue, player)
  score_before = current.score()
  lifted = current.lift(id, player, now)
  held = lifted.piece.as_junk()
  game.pick_up(player, held)

  var deed = "lifted {held.label()}"
  if not lifted.fallen.is_empty() {
    deed.add(", and lost {replies.count_of_pieces(lifted.fallen.size)} that it held up")
  }

  reply = finish_put_or_lift(edit game, player, venue, current, deed, score_before, now)
  prove if (old game).has_each_piece_once() { game.has_each_piece_once() } by {
    state.passing_doubles_nothing(old game, game, venue, player)
  }

  reply
}

// Saves `current` as the yard's stage, posts the deed with its change in score, and returns a reply
// that shows the walls.
fn finish_put_or_lift(
  edit game: State,
  player: Name,
  venue: Venue,
  take current: Stage,
  deed: Str,
  score_before: Int,
  now: Moment,
) -> Text {
  claim game.has_yard(venue) and identical(game.stage_of(venue), old current)
  claim changes_no_other_yard(old game, game, venue) and has_same_guests(old game, game)
  claim every other: Venue {
    other == venue or identical(game.stage_of(other), (old game).stage_of(other))
  }

  claim identical(game.cart, old game.cart)
    and every holder: Name { game.hand_of(holder) == (old game).hand_of(holder) }
  claim if (old game).can_go_on_to(venue, old current) {
    state.whole_move_keeps_the_records(old game, game)
  }

  outcome = "{deed}: {replies.signed(current.score() - score_before)}, {replies.points(current)}"
  game.news.post(venue, player, outcome)
  walls = pictures.walls(current.dance, current.heap.pieces)
  game.record_yard_move(venue, current, now)
  replies.ok(walls, "you {outcome}")
}

// ## Bow

spec fn bow_promises(
  before: State,
  after: State,
  is_accepted: Bool,
  player: Name,
  venue: Venue,
  now: Moment,
) -> Bool {
  (was, is_now) = (before.stage_of(venue), after.stage_of(venue))
  is_allowed = before.lets_build(venue, player) and not was.heap.pieces.is_empty()
  if not is_accepted { return not is_allowed and is_now.heap == was.heap }

  is_last_builder = every piece in was.heap.pieces {
    piece.builder == player or not was.is_building(piece.builder, now)
  }

  // A sweep brings the server's next number, and the dance after that yard's last.
  is_swept = is_now.heap.pieces.is_empty()
    and is_now.id == before.next_sculpture()
    and is_now.dance == was.dance.next()
  goes_on = is_now.heap == was.heap and is_now.id == was.id and is_now.dance == was.dance

  is_allowed
    and (if is_last_builder { is_swept } else { goes_on })
    and after.hand_of(player) == before.hand_of(player)
    and not is_now.is_building(player, now)
    and is_now.is_free_in_half_an_hour(now)
}

fn bow(edit game: State, player: Name, venue: Venue, now: Moment) -> Text {
  claim bow_promises(old game, game, succeeds, player, venue, now)
  claim if succeeds and (old game).has_each_piece_once() { game.has_each_piece_once() }
  claim if succeeds { state.builds_fairly(old game, game, player, venue, now) }

  var current = game.stage_for_builder(venue, player)
  sculpture = current.id
  has_ended = current.bow(player, now, game.next_sculpture())
  deed = if has_ended {
    "bowed, and the curtain fell on sculpture {sculpture}. Next is {current.dance.title}"
  } else {
    "bowed. Still building: {current.active_builders(now).join(", ")}"
  }

  game.news.post(venue, player, deed)
  game.record_yard_move(venue, current, now)
  replies.ok([], "you {deed}")
}

// ## Open

spec fn open_promises(
  before: State,
  after: State,
  is_accepted: Bool,
  host: Name,
  dance: Dance,
) -> Bool {
  own = Venue.hosted(host)
  is_allowed = before.pieces_in(own).is_empty()
  if not is_accepted { return not is_allowed }

  is_allowed
    and after.has_yard(own)
    and after.pieces_in(own).is_empty()
    and after.stage_of(own).id == before.next_sculpture()
    and after.stage_of(own).dance == dance
    and after.hand_of(host) == before.hand_of(host)
}

fn open(edit game: State, host: Name, dance: Dance, now: Moment) -> Text {
  claim open_promises(old game, game, succeeds, host, dance)
  claim if succeeds and (old game).has_each_piece_once() { game.has_each_piece_once() }
  claim if succeeds {
    state.builds_fairly(old game, game, host, :hosted(host), now)
  }

  venue = Venue.hosted(host)
  if game.has_pieces_in_yard(host) { fail Refusal.yard_not_empty }

  fresh = stage.begin(game.next_sculpture(), dance)
  game.record_yard_move(venue, fresh, now)
  game.news.post(venue, host, "began sculpture {fresh.id}, {dance.title}")
  replies.look(venue, fresh)
}

// ## Close

spec fn close_promises(
  before: State,
  after: State,
  is_accepted: Bool,
  host: Name,
  now: Moment,
) -> Bool {
  is_allowed = before.lets_close(host, now)
  if not is_accepted { return not is_allowed and identical(after, before) }

  forgets_just_its_guests = every other: Name, guest: Name {
    after.is_guest(other, guest) == (other != host and before.is_guest(other, guest))
  }

  is_allowed
    and not after.has_yard(:hosted(host))
    and forgets_just_its_guests
    and after.next_sculpture() == before.next_sculpture()
    and after.hand_of(host) == before.hand_of(host)
    and every dance: Dance { after.best_of(dance) == before.best_of(dance) }
}

fn close(edit game: State, host: Name, now: Moment) -> Text {
  claim close_promises(old game, game, succeeds, host, now)
  claim if succeeds { wrongs_nobody(old game, game, host, now) }
  claim if succeeds { state.brings_nobody_back(old game, game, host, now) }
  claim if succeeds { changes_no_other_yard(old game, game, :hosted(host)) }
  claim if succeeds { keeps_the_records(old game, game) }
  claim if succeeds and (old game).has_each_piece_once() { game.has_each_piece_once() }

  game.close_yard(host, now)
  game.news.post(:hosted(host), host, news.closing)
  replies.ok([], "you closed your yard")
}

// ## Invite and uninvite

spec fn guest_promises(
  before: State,
  after: State,
  is_accepted: Bool,
  host: Name,
  guest: Name,
  is_invited: Bool,
) -> Bool {
  adds_a_guest = is_invited and guest != host and not before.is_guest(host, guest)
  is_allowed = before.has_yard(:hosted(host))
    and before.has_account(guest)
    and (not adds_a_guest or before.guest_count(host) < 50)

  changes_just_that_guest = every player: Name {
    is_named = is_accepted and player == guest and guest != host
    after.is_guest(host, player)
      == if is_named { is_invited } else { before.is_guest(host, player) }
  }

  is_accepted == is_allowed
    and changes_just_that_guest
    and identical(after.stage_of(:hosted(host)), before.stage_of(:hosted(host)))
}

fn set_guest(edit game: State, host: Name, guest: Name, is_invited: Bool) -> Text {
  claim guest_promises(old game, game, succeeds, host, guest, is_invited)
  claim every venue: Venue { identical(game.stage_of(venue), (old game).stage_of(venue)) }
  claim keeps_the_records(old game, game)
  claim if succeeds and (old game).has_each_piece_once() { game.has_each_piece_once() }

  game.set_guest(host, guest, is_invited)
  replies.guest_list(game.guests_of(host))
}
