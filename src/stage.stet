// The sculpture that's being built in one yard, and who may undo whose work on it.
import server/store
import ./dances { Dance }
import ./heaps { JunkHeap, Piece }
import ./junk { PieceId }
import ./players { Name }
import ./refusal { Refusal }

const away_after = 30m

pub type SculptureId = Int where it >= 1

pub type Stage {
  pub readonly id: SculptureId = 1,
  pub readonly dance: Dance = :disco,
  pub readonly heap: JunkHeap = JunkHeap(),
  last_moves: Map<Name, Moment> = Map(),  // When each last put or lifted a piece, until they bow.
}

pub Stage is store.Row

pub fn Stage.new() -> Stage { Stage {} }

pub fn begin(id: SculptureId, dance: Dance) -> Stage { Stage { id, dance } }

pub fn Stage.score(self) -> Int { @dance.score(@heap.pieces) }

pub fn Stage.is_building(self, player: Name, now: Moment) -> Bool {
  claim result == (@last_moves.get(player) is some(last) and now - last < 30m)

  last = @last_moves.get(player) else return false
  now - last < away_after
}

// Returns the players who have a piece in the yard and are still building.
pub fn Stage.active_builders(self, now: Moment) -> List<Name> {
  claim every piece in @heap.pieces {
    if @is_building(piece.builder, now) { result.has(piece.builder) }
  }

  claim every builder in result {
    @is_building(builder, now) and any piece in @heap.pieces { piece.builder == builder }
  }

  heaps.builders(@heap.pieces).filter(builder => @is_building(builder, now))
}

// Whether `player`'s move left alone everyone else who was building, and all of their pieces.
pub spec fn spares_others(was: Stage, is_now: Stage, player: Name?, now: Moment) -> Bool {
  every piece in was.heap.pieces {
    if piece.builder != player and was.is_building(piece.builder, now) {
      is_now.heap.pieces.has(piece)
        and was.last_moves.get(piece.builder) is some(last)
        and is_now.last_moves.get(piece.builder) is some(kept)
        and (kept == last or kept == min(last, now))
    }
  }
}

// Whether everyone but `player` who is building was building already.
pub spec fn brings_nobody_back(was: Stage, is_now: Stage, player: Name, now: Moment) -> Bool {
  every other: Name {
    if other != player and is_now.is_building(other, now) { was.is_building(other, now) }
  }
}

// Whether everyone will be away in half an hour unless they move again, whatever the clock said
// when they last did.
pub spec fn Stage.is_free_in_half_an_hour(self, now: Moment) -> Bool {
  every player: Name, later: Moment {
    if later - now >= 30m { not @is_building(player, later) }
  }
}

// Forgets those who are away. A move that's dated in the future, since the clock has been set back,
// counts from now.
fn bring_up_to_date(edit last_moves: Map<Name, Moment>, now: Moment) {
  claim every player: Name {
    if (old last_moves).get(player) is some(last) and now - last < 30m {
      last_moves.get(player) == min(last, now)
    } else {
      not last_moves.has(player)
    }
  }

  last_moves.retain((_, last) => now - last < away_after)
  for _, edit last in last_moves { last = min(last, now) }
}

fn note_move(edit last_moves: Map<Name, Moment>, player: Name, now: Moment) {
  bring_up_to_date(edit last_moves, now)
  last_moves[player] = now
}

pub fn Stage.put(edit self, piece: Piece, now: Moment) {
  claim spares_others(old self, self, piece.builder, now)
  claim brings_nobody_back(old self, self, piece.builder, now)
  claim if succeeds { @is_free_in_half_an_hour(now) }
  claim if succeeds {
    @heap.pieces.has(piece) and @last_moves.get(piece.builder) == now
  }

  // It's accepted exactly when the piece has room and support, and nothing else moves.
  claim succeeds == (old @heap).can_take(piece)
  claim if succeeds {
    @heap.pieces == old @heap.pieces + [piece]
  } else {
    identical(self, old self)
  }

  claim @id == old @id and @dance == old @dance

  @heap.place(piece)
  note_move(edit @last_moves, piece.builder, now)
}

pub data Lifted { piece: Piece, fallen: List<Piece> }

// Whether there's such a piece, it's the player's or its builder is away, and nobody else needs it.
pub spec fn Stage.allows_lift(self, id: PieceId, player: Name, now: Moment) -> Bool {
  at = @heap.pieces.find_where(piece => piece.id == id) else return false
  builder = @heap.pieces[at].builder
  (builder == player or not @is_building(builder, now)) and @heap.can_spare(at, player)
}

pub fn Stage.lift(edit self, id: PieceId, player: Name, now: Moment) -> Lifted {
  claim spares_others(old self, self, player, now)
  claim brings_nobody_back(old self, self, player, now)
  claim if succeeds { @is_free_in_half_an_hour(now) }
  claim if succeeds { @last_moves.get(player) == now }

  // Even a builder who is away loses only the piece that was asked for.
  claim every piece in old @heap.pieces {
    piece.id == id or piece.builder == player or @heap.pieces.has(piece)
  }

  claim succeeds == (old self).allows_lift(id, player, now)
  claim if fails { identical(self, old self) }
  claim @id == old @id and @dance == old @dance

  // Each piece is now either in the yard, fallen or lifted.
  claim if succeeds {
    result.piece.id == id
      and is_permutation(@heap.pieces + result.fallen + [result.piece], old @heap.pieces)
  }

  claim if succeeds {
    (old @heap.pieces).has(result.piece)
      and every piece in @heap.pieces { (old @heap.pieces).has(piece) }
  }

  claim if succeeds {
    (old @heap.pieces).first_where(piece => piece.id == id) == result.piece
  }

  claim if succeeds {
    every piece in result.fallen { not @heap.can_take(piece) }
  }

  // So the lifted piece isn't in the yard as well.
  claim if succeeds and (old @heap.pieces).all_distinct(piece => piece.id) {
    @heap.pieces.all_distinct(piece => piece.id) and every piece in @heap.pieces { piece.id != id }
  }

  at = @heap.pieces.find_where(piece => piece.id == id) else fail Refusal.not_in_yard(id)
  piece = @heap.pieces[at]
  if piece.builder != player and @is_building(piece.builder, now) {
    fail Refusal.not_yours(piece.builder)
  }

  fallen = @heap.remove(at, player)
  note_move(edit @last_moves, player, now)
  Lifted { piece, fallen }
}

// The player stops building. If nobody else is, the yard is swept for the next dance, whose
// sculpture is `next_id`, and this returns true.
pub fn Stage.bow(edit self, player: Name, now: Moment, next_id: SculptureId) -> Bool {
  claim spares_others(old self, self, player, now)
  claim brings_nobody_back(old self, self, player, now)
  claim if succeeds { @is_free_in_half_an_hour(now) }

  claim succeeds == not (old @heap.pieces).is_empty()
  claim if fails { identical(self, old self) } else { not @is_building(player, now) }

  // The yard is swept exactly when nobody else with a piece in it is still building.
  claim if succeeds {
    result == every piece in old @heap.pieces {
      piece.builder == player or not (old self).is_building(piece.builder, now)
    }
  }

  claim if succeeds and result {
    @heap.pieces.is_empty() and @id == next_id and @dance == (old @dance).next()
  } else {
    identical(@heap, old @heap) and @id == old @id and @dance == old @dance
  }

  // So of two players who bow at once, the second can't skip a dance.
  if @heap.pieces.is_empty() { fail Refusal.empty_yard }

  bring_up_to_date(edit @last_moves, now)
  @last_moves.swap_remove(player)
  if @heap.pieces.any(piece => @is_building(piece.builder, now)) { return false }
  self = begin(next_id, @dance.next())
  true
}
