// What's promised of the whole saved game, and the terms that claims use to say it. Nothing here is
// proved just by being defined:
// - `State.rules` has the promises that don't depend on whose change it is proved of every change.
// - `wrongs_nobody` is claimed of each move by `talk.play`, and of each other change by `change`.
// - `changes_no_other_yard` and `brings_nobody_back` are claimed only of moves, by `moves.play`.
part of state

pub spec fn State.has_yard(self, venue: Venue) -> Bool {
  match venue {
    :common => true
    :hosted(host) => @hosted.row(host) is not none
  }
}

// A yard that hasn't been opened counts as empty.
const unopened = Stage()

pub spec fn State.stage_of(self, venue: Venue) -> Stage {
  opaque
  match venue {
    :common => @stage
    :hosted(host) => @hosted.row(host)?.stage else unopened
  }
}

pub spec fn State.is_guest(self, host: Name, player: Name) -> Bool {
  @hosted.row(host) is some(found) and found.guests.has(player)
}

pub spec fn State.guest_count(self, host: Name) -> Int { @hosted.row(host)?.guests.size else 0 }

pub spec fn State.lets_build(self, venue: Venue, player: Name) -> Bool {
  match venue {
    :common => true
    :hosted(host) => @has_yard(venue) and (player == host or @is_guest(host, player))
  }
}

// Whether they have a yard, and nobody else with a piece in it is still building.
pub spec fn State.lets_close(self, host: Name, now: Moment) -> Bool {
  own = @stage_of(:hosted(host))
  @has_yard(:hosted(host)) and every piece in own.heap.pieces {
    piece.builder == host or not own.is_building(piece.builder, now)
  }
}

pub spec fn State.pieces_in(self, venue: Venue) -> [Piece] { @stage_of(venue).heap.pieces }

// A piece is in one place at most: the cart, one yard or one player's hands.
pub spec fn State.has_each_piece_once(self) -> Bool {
  opaque
  (every venue: Venue {
    @pieces_in(venue).all_distinct(piece => piece.id) and every piece in @pieces_in(venue) {
      @cart.has_given_out(piece.id)
        and (every holder: Name { @hand_of(holder)?.id != piece.id })
        and every elsewhere: Venue {
          elsewhere == venue or every other in @pieces_in(elsewhere) { other.id != piece.id }
        }
    }
  })
    and every holder: Name {
      if @hand_of(holder) is some(held) {
        @cart.has_given_out(held.id)
          and every other: Name { other == holder or @hand_of(other)?.id != held.id }
      }
    }
}

// There's junk for the next player, whatever the others have taken.
pub spec fn State.has_junk_to_pick(self) -> Bool { @cart.load.size >= 3 }

// Each yard's sculpture has a number of its own, which the server has given out.
pub spec fn State.has_unique_numbers(self) -> Bool {
  every venue: Venue {
    if @has_yard(venue) {
      @stage_of(venue).id <= @latest_sculpture() and every other: Venue {
        if @has_yard(other) and other != venue { @stage_of(other).id != @stage_of(venue).id }
      }
    }
  }
}

// A yard either goes on with its sculpture, or has one whose number was never given out before.
pub spec fn reuses_no_number(before: State, after: State) -> Bool {
  after.latest_sculpture() >= before.latest_sculpture() and every venue: Venue {
    (was, is_now) = (before.stage_of(venue), after.stage_of(venue))
    if after.has_yard(venue) {
      is_now.id > before.latest_sculpture()
        or (before.has_yard(venue) and is_now.id == was.id and is_now.dance == was.dance)
    }
  }
}

pub spec fn State.best_of(self, dance: Dance) -> [Performance] {
  if @halls.row(dance.name) is some(found) { found.best } else { [] }
}

// Each preserved performance is under the dance that it was built for, with the score that its
// shadows earn in that dance.
pub spec fn State.has_true_records(self) -> Bool {
  every dance: Dance {
    every kept in @best_of(dance) {
      kept.sculpture <= @latest_sculpture()
        and kept.score > 0
        and kept.score == dances.points(dance.outline(), kept.heap.pieces)
        and (every venue: Venue {
          if @has_yard(venue) and @stage_of(venue).id == kept.sculpture {
            @stage_of(venue).dance == dance
          }
        })
        and every other: Dance {
          other == dance or every rival in @best_of(other) { rival.sculpture != kept.sculpture }
        }
    }
  }
}

// The sculpture as it stands is preserved, if it has earned that.
pub spec fn State.has_judged(self, current: Stage) -> Bool {
  score = dances.points(current.dance.outline(), current.heap.pieces)
  score <= 0 or hall.does_justice(@best_of(current.dance), current.id, score)
}

pub spec fn State.has_judged_every_stage(self) -> Bool {
  every venue: Venue {
    if @has_yard(venue) { @has_judged(@stage_of(venue)) }
  }
}

// A preserved performance only gives way to a better one, no name leaves a sculpture that keeps its
// place, and a new performance is a sculpture on stage.
pub spec fn keeps_the_best(before: State, after: State) -> Bool {
  every dance: Dance {
    hall.only_improves(before.best_of(dance), after.best_of(dance))
      and hall.drops_no_name(before.best_of(dance), after.best_of(dance))
      and every kept in after.best_of(dance) {
        before.best_of(dance).has(kept) or any venue: Venue {
          after.has_yard(venue)
            and kept.sculpture == after.stage_of(venue).id
            and kept.heap == after.stage_of(venue).heap
        }
      }
  }
}

// All that's promised of the sculptures' numbers and their best performances.
pub spec fn keeps_the_records(before: State, after: State) -> Bool {
  opaque
  reuses_no_number(before, after)
    and keeps_the_best(before, after)
    and (if before.has_unique_numbers() { after.has_unique_numbers() })
    and (if before.has_unique_numbers() and before.has_true_records() { after.has_true_records() })
    and (if before.has_judged_every_stage() { after.has_judged_every_stage() })
}

// Whether `next` is the yard's own sculpture, or a new one with the next number.
pub spec fn State.can_go_on_to(self, venue: Venue, next: Stage) -> Bool {
  was = @stage_of(venue)
  next.id == @latest_sculpture() + 1
    or (@has_yard(venue) and next.id == was.id and next.dance == was.dance)
}

pub spec fn State.hand_of(self, player: Name) -> Junk? { @hands.row(player) }

// `Piece.as_junk` gives back just what was put down, provided that it was held by its handle.
pub spec fn State.holds_junk_by_handles(self) -> Bool {
  every piece in @cart.load { junk.starts_at_handle(piece.cubes) } and every holder: Name {
    if @hand_of(holder) is some(held) { junk.starts_at_handle(held.cubes) }
  }
}

// Whether a change left every yard but this one just as it was.
pub spec fn changes_no_other_yard(before: State, after: State, venue: Venue) -> Bool {
  opaque
  (venue == :common or identical(after.stage, before.stage)) and every host: Name {
    venue == :hosted(host) or identical(after.hosted.row(host), before.hosted.row(host))
  }
}

// Only its host or a guest changes a hosted yard, and only its host closes it or changes who the
// guests are.
pub spec fn respects_hosts(before: State, after: State, mover: Name?) -> Bool {
  every host: Name {
    mover == host
      or identical(after.hosted.row(host), before.hosted.row(host))
      or (mover is some(guest)
        and before.is_guest(host, guest)
        and after.has_yard(:hosted(host))
        and has_same_guests(before, after))
  }
}

pub spec fn has_same_guests(before: State, after: State) -> Bool {
  opaque
  every host: Name, player: Name {
    after.is_guest(host, player) == before.is_guest(host, player)
  }
}

// Whether everyone but `mover` who is building in a yard was building there already.
pub spec fn brings_nobody_back(before: State, after: State, mover: Name, now: Moment) -> Bool {
  opaque
  every venue: Venue {
    stage.brings_nobody_back(before.stage_of(venue), after.stage_of(venue), mover, now)
  }
}

// Whether a change left alone everyone but `mover`, the player whose move it was, if anyone's.
pub spec fn wrongs_nobody(before: State, after: State, mover: Name?, now: Moment) -> Bool {
  opaque
  respects_hosts(before, after, mover)
    and (every venue: Venue {
      stage.spares_others(before.stage_of(venue), after.stage_of(venue), mover, now)
    })
    and every other: Name {
      other == mover or after.hand_of(other) == before.hand_of(other)
    }
}

pub proof fn a_new_game_keeps_its_promises() {
  claim State.new().has_each_piece_once()
  claim State.new().has_junk_to_pick()
  claim State.new().holds_junk_by_handles()
  claim State.new().has_unique_numbers()
  claim State.new().has_true_records()
  claim State.new().has_judged_every_stage()
}
