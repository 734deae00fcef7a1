// What's true of the whole saved game. `State.rules` has it proved of every change.
part of state

// A piece is in one place at most: the cart, the yard or one player's hands.
pub spec fn State.has_each_piece_once(self) -> Bool {
  in_yard = @stage.heap.pieces
  in_yard.all_distinct(piece => piece.id)
    and every piece in in_yard { @cart.has_given_out(piece.id) }
    and every holder: Name {
      if @hands.row(holder) is some(held) {
        @cart.has_given_out(held.id)
          and every piece in in_yard { piece.id != held.id }
          and every other: Name { other == holder or @hands.row(other)?.id != held.id }
      }
    }
}

// There's junk for the next player, whatever the others have taken.
pub spec fn State.has_junk_to_pick(self) -> Bool { @cart.load.size >= 3 }

pub spec fn State.best_of(self, dance: Dance) -> [Performance] {
  if @halls.row(dance.name) is some(found) { found.best } else { [] }
}

// Each preserved performance is under the dance that it was built for, with the score that its
// shadows earn in that dance.
pub spec fn State.has_true_records(self) -> Bool {
  @stage.dance == stage.dance_of(@stage.id) and every dance: Dance {
    every kept in @best_of(dance) {
      kept.sculpture <= @stage.id
        and stage.dance_of(kept.sculpture) == dance
        and kept.score > 0
        and kept.score == dances.points(dance.outline(), kept.heap.pieces)
    }
  }
}

// The sculpture as it stands is preserved, if it has earned that.
pub spec fn State.has_judged_the_stage(self) -> Bool {
  score = dances.points(@stage.dance.outline(), @stage.heap.pieces)
  score <= 0 or hall.does_justice(@best_of(@stage.dance), @stage.id, score)
}

// A preserved performance only gives way to a better one, and a new one is the sculpture on stage.
pub spec fn keeps_the_best(before: State, after: State) -> Bool {
  every dance: Dance {
    hall.only_improves(before.best_of(dance), after.best_of(dance))
      and every kept in after.best_of(dance) {
        before.best_of(dance).has(kept)
          or (kept.sculpture == after.stage.id and kept.heap == after.stage.heap)
      }
  }
}

pub spec fn State.hand_of(self, player: Name) -> Junk? { @hands.row(player) }

// `Piece.as_junk` gives back just what was put down, provided that it was held by its handle.
pub spec fn State.holds_junk_by_handles(self) -> Bool {
  every piece in @cart.load { junk.starts_at_handle(piece.cubes) } and every holder: Name {
    if @hand_of(holder) is some(held) { junk.starts_at_handle(held.cubes) }
  }
}

// Whether a change left alone everyone but `mover`, the player whose move it was, if anyone's.
pub spec fn wrongs_nobody(before: State, after: State, mover: Name?, now: Moment) -> Bool {
  stage.spares_others(before.stage, after.stage, mover, now) and every other: Name {
    other == mover or after.hand_of(other) == before.hand_of(other)
  }
}

pub proof fn a_new_game_keeps_its_promises() {
  claim State.new().has_each_piece_once()
  claim State.new().has_junk_to_pick()
  claim State.new().holds_junk_by_handles()
  claim State.new().has_true_records()
  claim State.new().has_judged_the_stage()
}
