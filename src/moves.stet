// The commands that change the game. Each edits a draft of the State, which is discarded if the
// command is refused.
import ./dances { Dance }
import ./junk { Kind, PieceId, Rotation }
import ./news
import ./pictures
import ./players { Name }
import ./protocol { Move, QuarterTurns, Target }
import ./refusal { Refusal }
import ./stage { Stage }
import ./state { State, changes_no_other_yard, has_same_guests, keeps_the_records, wrongs_nobody }
import ./venues { Venue }
import ./views

// The only yard that a move may change: the player's own, or the one that they're in.
pub spec fn yard_concerned(move: Move, player: Name, venue: Venue) -> Venue {
  if move is :open(_) | :close | :invite(_) | :uninvite(_) { :hosted(player) } else { venue }
}

// Makes the move for a player who is in `venue`, and returns the reply. If a pick leaves the cart
// low, it brings a piece of `spare_kind`.
pub fn play(
  edit game: State,
  player: Name,
  venue: Venue,
  move: Move,
  now: Moment,
  spare_kind: Kind,
) -> Text {
  // Everyone else keeps what they hold, and their pieces in the yard if they're still building.
  // Nobody's yard is changed by a stranger.
  claim if succeeds { wrongs_nobody(old game, game, player, now) }

  claim if succeeds {
    changes_no_other_yard(old game, game, yard_concerned(move, player, venue))
  }

  claim if succeeds { keeps_the_records(old game, game) }
  claim if succeeds and (old game).has_each_piece_once() { game.has_each_piece_once() }

  spec was = (old game).stage_of(venue)
  spec may_build = (old game).lets_build(venue, player)
  spec held = (old game).hand_of(player)

  // A move is refused only by the rules of the game.
  claim match move {
    :pick(none) => succeeds == (held is none)
    :pick(some(id)) =>
      succeeds == (held is none and (old game.cart.load).any(piece => piece.id == id))
    :rotate(_, _) | :toss => succeeds == (held is not none)
    :put(target) => if held is some(in_hand) {
      if was.heap.position(in_hand, player, target.spot, target.level) returns piece {
        succeeds == (may_build and was.heap.can_take(piece))
      }
    } else {
      fails
    }
    :lift(id) => succeeds == (may_build and held is none and was.allows_lift(id, player, now))
    :bow => succeeds == (may_build and not was.heap.pieces.is_empty())
    :open(_) => succeeds == (old game).pieces_in(:hosted(player)).is_empty()
    :close => succeeds == (old game).lets_close(player, now)
    :invite(guest) => succeeds
      == ((old game).has_yard(:hosted(player))
        and (old game).has_account(guest)
        and (guest == player
          or (old game).is_guest(player, guest)
          or (old game).guest_count(player) < 50))
    :uninvite(guest) =>
      succeeds == ((old game).has_yard(:hosted(player)) and (old game).has_account(guest))
  }

  // It does what was asked.
  claim if succeeds {
    match move {
      :pick(wanted) => game.hand_of(player) is some(in_hand)
        and (old game.cart.load).has(in_hand)
        and match wanted {
          some(id) => in_hand.id == id
          none => every piece in old game.cart.load { in_hand.id <= piece.id }
        }
      :rotate(rotation, times) => held is some(in_hand)
        and game.hand_of(player) == match times {
          1 => in_hand.rotated(rotation)
          2 => in_hand.rotated(rotation).rotated(rotation)
          3 => in_hand.rotated(rotation).rotated(rotation).rotated(rotation)
        }
      :toss => game.hand_of(player) is none
      :put(target) => game.hand_of(player) is none
        and held is some(in_hand)
        and game.pieces_in(venue)
          == was.heap.pieces + [was.heap.position(in_hand, player, target.spot, target.level)]
      :lift(id) => was.heap.pieces.first_where(piece => piece.id == id) is some(piece)
        and game.hand_of(player) == piece.as_junk()
      :bow => game.hand_of(player) == held and not game.stage_of(venue).is_building(player, now)
      :open(dance) => game.hand_of(player) == held
        and game.has_yard(:hosted(player))
        and game.pieces_in(:hosted(player)).is_empty()
        and game.stage_of(:hosted(player)).id == (old game).next_sculpture()
        and game.stage_of(:hosted(player)).dance == dance
      :close => game.hand_of(player) == held
        and not game.has_yard(:hosted(player))
        and game.next_sculpture() == (old game).next_sculpture()
      :invite(guest) => guest == player or game.is_guest(player, guest)
      :uninvite(guest) => guest == player or not game.is_guest(player, guest)
    }
  }

  // A pick leaves the rest of the cart alone, and brings a piece only if fewer than three are left.
  claim if succeeds and move is :pick(_) and game.hand_of(player) is some(in_hand) {
    rest = (old game.cart.load).filter(piece => piece.id != in_hand.id)
    game.cart.load
      == if rest.size < 3 { rest + [(old game.cart).next_piece(spare_kind)] } else { rest }
  }

  // Only a pick takes from the cart, and only a bow, an open or a close ends a sculpture.
  claim if move is not :pick(_) { identical(game.cart, old game.cart) }
  claim if move is :pick(_) | :rotate(_, _) | :toss { identical(game.stage_of(venue), was) }
  claim if move is not (:bow | :open(_) | :close) { game.stage_of(venue).id == was.id }

  // A yard only goes when its own host closes it, and a refused close changes nothing.
  claim every other: Venue {
    if succeeds and (old game).has_yard(other) and not game.has_yard(other) {
      move is :close and other == :hosted(player)
    }
  }

  claim if move is :close and fails { identical(game, old game) }

  // A close leaves all that `best` and `replay` show.
  claim if move is :close {
    every dance: Dance { game.best_of(dance) == (old game).best_of(dance) }
  }

  // An invitation changes no sculpture and nobody else's welcome, a close forgets the yard's
  // guests, and no other move changes guests.
  claim if move is :invite(guest) | :uninvite(guest) {
    identical(game.stage_of(:hosted(player)), (old game).stage_of(:hosted(player)))
      and every other: Name {
        if other != guest or guest == player {
          game.is_guest(player, other) == (old game).is_guest(player, other)
        }
      }
  } else if move is :close and succeeds {
    every host: Name, guest: Name {
      game.is_guest(host, guest) == (host != player and (old game).is_guest(host, guest))
    }
  } else {
    has_same_guests(old game, game)
  }

  // A sweep brings the server's next number, and the dance after that yard's last.
  claim if succeeds and move is :bow {
    (game.stage_of(venue).id, game.stage_of(venue).dance)
      == if game.pieces_in(venue).is_empty() {
        ((old game).next_sculpture(), was.dance.next())
      } else {
        (was.id, was.dance)
      }
  }

  // A bow sweeps the yard whenever nobody else in it is still building.
  claim if succeeds and move is :bow {
    game.pieces_in(venue).is_empty() == every piece in was.heap.pieces {
      piece.builder == player or not was.is_building(piece.builder, now)
    }
  }

  // A lift brings down nobody else's piece, even if they're away.
  claim if succeeds and move is :lift(id) {
    every piece in was.heap.pieces {
      piece.id == id or piece.builder == player or game.pieces_in(venue).has(piece)
    }
  }

  // Even the player's own pieces only fall if they couldn't stay, and a bow takes all or nothing.
  claim if succeeds and move is :lift(id) {
    every piece in was.heap.pieces {
      piece.id == id
        or game.pieces_in(venue).has(piece)
        or not game.stage_of(venue).heap.can_take(piece)
    }
  }

  claim if move is :bow {
    game.pieces_in(venue).is_empty() or game.stage_of(venue).heap == was.heap
  }

  // Putting or lifting a piece counts as building.
  claim if succeeds and move is :put(_) | :lift(_) { game.stage_of(venue).is_building(player, now) }

  // Nobody else's move makes a player who is away count as building again.
  claim if succeeds { state.brings_nobody_back(old game, game, player, now) }

  // Nobody who has left can block the yard for long.
  claim if succeeds and move is :put(_) | :lift(_) | :bow {
    game.stage_of(venue).is_free_in_half_an_hour(now)
  }

  // Each open, close, put, lift and bow is news in its yard, once, and no other move is.
  claim if succeeds {
    news.News.post.calls.size
      == if move is :open(_) | :close | :put(_) | :lift(_) | :bow { 1 } else { 0 }
  }

  claim before news.News.post(_, place, actor, _) {
    place == yard_concerned(move, player, venue) and actor == player
  }

  match move {
    :pick(wanted) => pick(edit game, player, wanted else game.cart.lowest_id(), spare_kind)
    :rotate(rotation, times) => rotate(edit game, player, rotation, times)
    :toss => views.reply([], "you toss {game.let_go(player).label()} over the fence")
    :put(target) => put(edit game, player, venue, target, now)
    :lift(id) => lift(edit game, player, venue, id, now)
    :bow => bow(edit game, player, venue, now)
    :open(dance) => open(edit game, player, dance, now)
    :close => close(edit game, player, now)
    :invite(guest) => set_guest(edit game, player, guest, is_invited: true)
    :uninvite(guest) => set_guest(edit game, player, guest, is_invited: false)
  }
}

fn pick(edit game: State, player: Name, id: PieceId, spare_kind: Kind) -> Text {
  claim state.has_same_records(old game, game)
  claim if succeeds {
    rest = (old game.cart.load).filter(piece => piece.id != id)
    game.hand_of(player)?.id == id
      and game.cart.load
        == if rest.size < 3 { rest + [(old game.cart).next_piece(spare_kind)] } else { rest }
  }

  claim if succeeds and (old game).has_each_piece_once() { game.has_each_piece_once() }

  piece = game.cart.hand_out(id)
  game.pick_up(player, piece)
  game.cart.deliver_if_low(spare_kind)
  views.holding(piece)
}

fn rotate(edit game: State, player: Name, rotation: Rotation, times: QuarterTurns) -> Text {
  claim succeeds == ((old game).hand_of(player) is not none)
  claim state.has_same_records(old game, game)
  claim if (old game).hand_of(player) is some(in_hand) {
    game.hand_of(player) == match times {
      1 => in_hand.rotated(rotation)
      2 => in_hand.rotated(rotation).rotated(rotation)
      3 => in_hand.rotated(rotation).rotated(rotation).rotated(rotation)
    }
  }

  claim every other: Name {
    other == player or game.hand_of(other) == (old game).hand_of(other)
  }

  claim if succeeds and (old game).has_each_piece_once() { game.has_each_piece_once() }

  var piece = game.let_go(player)
  for _ in 0..times { piece = piece.rotated(rotation) }
  game.pick_up(player, piece)
  views.holding(piece)
}

fn put(edit game: State, player: Name, venue: Venue, target: Target, now: Moment) -> Text {
  claim if (old game).hand_of(player) is some(in_hand) {
    if (old game).stage_of(venue).heap
        .position(in_hand, player, target.spot, target.level) returns piece {
      succeeds
        == ((old game).lets_build(venue, player)
          and (old game).stage_of(venue).heap.can_take(piece))
    }
  } else {
    fails
  }

  claim if succeeds { state.builds_fairly(old game, game, player, venue, now) }
  claim if succeeds and (old game).has_each_piece_once() { game.has_each_piece_once() }

  var current = game.stage_for_builder(venue, player)
  score_before = current.score()
  held = game.let_go(player)
  piece = current.heap.position(held, player, target.spot, target.level)
  current.put(piece, now)
  deed = "put {held.label()} at {piece.place_name()}"
  spec between = game
  reply = conclude(edit game, player, venue, current, deed, score_before, now)
  proof state.records_carry_over(old game, between, game)
  prove if (old game).has_each_piece_once() { game.has_each_piece_once() } by {
    state.passing_doubles_nothing(old game, game, venue, player)
  }

  reply
}

fn lift(edit game: State, player: Name, venue: Venue, id: PieceId, now: Moment) -> Text {
  claim succeeds
    == ((old game).lets_build(venue, player)
      and (old game).hand_of(player) is none
      and (old game).stage_of(venue).allows_lift(id, player, now))
  claim if succeeds { state.builds_fairly(old game, game, player, venue, now) }
  claim if succeeds and (old game).has_each_piece_once() { game.has_each_piece_once() }
  claim if succeeds {
    (old game).pieces_in(venue).first_where(piece => piece.id == id) is some(piece)
      and game.hand_of(player) == piece.as_junk()
  }

  var current = game.stage_for_builder(venue, player)
  score_before = current.score()
  lifted = current.lift(id, player, now)
  held = lifted.piece.as_junk()
  game.pick_up(player, held)

  var deed = "lifted {held.label()}"
  if not lifted.fallen.is_empty() {
    deed.add(", and lost {views.count_of_pieces(lifted.fallen.size)} that it held up")
  }

  spec between = game
  reply = conclude(edit game, player, venue, current, deed, score_before, now)
  proof state.records_carry_over(old game, between, game)
  prove if (old game).has_each_piece_once() { game.has_each_piece_once() } by {
    state.passing_doubles_nothing(old game, game, venue, player)
  }

  reply
}

// Finishes a move that changed the yard's sculpture to `current`, and returns its reply.
fn conclude(
  edit game: State,
  player: Name,
  venue: Venue,
  take current: Stage,
  deed: Str,
  score_before: Int,
  now: Moment,
) -> Text {
  claim game.has_yard(venue) and identical(game.stage_of(venue), old current)
  claim changes_no_other_yard(old game, game, venue) and has_same_guests(old game, game)
  claim every other: Venue {
    other == venue or identical(game.stage_of(other), (old game).stage_of(other))
  }

  claim identical(game.cart, old game.cart)
    and every holder: Name { game.hand_of(holder) == (old game).hand_of(holder) }
  claim if (old game).can_go_on_to(venue, old current) { keeps_the_records(old game, game) }

  outcome = "{deed}: {views.signed(current.score() - score_before)}, {views.points(current)}"
  game.news.post(venue, player, outcome)
  walls = pictures.walls(current.dance, current.heap.pieces)
  spec between = game
  game.set_stage(venue, current, now)
  proof state.records_carry_over(old game, between, game)
  views.reply(walls, "you {outcome}")
}

fn bow(edit game: State, player: Name, venue: Venue, now: Moment) -> Text {
  claim if succeeds and (old game).has_each_piece_once() { game.has_each_piece_once() }
  claim if succeeds { state.builds_fairly(old game, game, player, venue, now) }

  var current = game.stage_for_builder(venue, player)
  sculpture = current.id
  has_ended = current.bow(player, now, game.next_sculpture())
  deed = if has_ended {
    "bowed, and the curtain fell on sculpture {sculpture}. Next is {current.dance.title}"
  } else {
    "bowed. Still building: {current.active_builders(now).join(", ")}"
  }

  game.news.post(venue, player, deed)
  spec between = game
  game.set_stage(venue, current, now)
  proof state.records_carry_over(old game, between, game)
  views.reply([], "you {deed}")
}

fn open(edit game: State, host: Name, dance: Dance, now: Moment) -> Text {
  claim if succeeds and (old game).has_each_piece_once() { game.has_each_piece_once() }
  claim if succeeds {
    state.builds_fairly(old game, game, host, :hosted(host), now)
  }

  venue = Venue.hosted(host)
  if game.has_pieces_in_yard(host) { fail Refusal.yard_not_empty }

  fresh = stage.begin(game.next_sculpture(), dance)
  game.set_stage(venue, fresh, now)
  game.news.post(venue, host, "began sculpture {fresh.id}, {dance.title}")
  views.look(venue, fresh)
}

fn close(edit game: State, host: Name, now: Moment) -> Text {
  claim succeeds == (old game).lets_close(host, now)
  claim if succeeds { wrongs_nobody(old game, game, host, now) }
  claim if succeeds { state.brings_nobody_back(old game, game, host, now) }
  claim if succeeds { changes_no_other_yard(old game, game, :hosted(host)) }
  claim if succeeds { keeps_the_records(old game, game) }
  claim if succeeds and (old game).has_each_piece_once() { game.has_each_piece_once() }
  claim if fails { has_same_guests(old game, game) }

  game.close_yard(host, now)
  game.news.post(:hosted(host), host, news.closing)
  views.reply([], "you closed your yard")
}

fn set_guest(edit game: State, host: Name, guest: Name, is_invited: Bool) -> Text {
  claim every venue: Venue { identical(game.stage_of(venue), (old game).stage_of(venue)) }
  claim keeps_the_records(old game, game)
  claim if succeeds and (old game).has_each_piece_once() { game.has_each_piece_once() }

  game.set_guest(host, guest, is_invited)
  views.guest_list(game.guests_of(host))
}
