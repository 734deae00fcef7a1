// The saved data, and how it's changed.
part promises, proofs/state

import server/rules
import server/saved_state
import server/store
import ./cart { Cart }
import ./dances { Dance }
import ./hall { Hall, Performance }
import ./heaps { Piece }
import ./junk { Junk, PieceId }
import ./news { News }
import ./players { Account, Name }
import ./refusal { Refusal }
import ./stage { SculptureId, Stage }
import ./venues { HostedYard, Venue, YardIndexes }

const max_players = 100_000
const max_guests = 50

pub type State {
  accounts: store.Table<Name, Account> = store.Table(max_rows: max_players),
  hands: store.Table<Name, Junk> = store.Table(max_rows: max_players),
  pub cart: Cart = Cart(),
  stage: Stage = Stage(),  // The common yard's.
  hosted: store.Table<Name, HostedYard, store.InMemory, YardIndexes> =
    store.Table(max_rows: max_players),
  highest_id: SculptureId = 1,  // Read it through `latest_sculpture`.
  pub news: News = News(),
  halls: store.Table<Text, Hall> = store.Table(),  // By the name of the dance.
}

pub State is store.Tables

pub fn State.new() -> State { State {} }

pub State is saved_state.Stored {
  // This runs after every change, and nothing is saved if a guarded rule is broken.
  fn rules(before: State, after: State, edit tx: saved_state.Tx) {
    accounts_are_fixed = after.accounts.all_old_rows(before.accounts, _ => false)
    tx.guard_rule("a name never passes to someone else", accounts_are_fixed)

    // The rest never run. They're proved of every change that the program can make.
    if not tx.skips_proof {
      proved require if before.has_each_piece_once() { after.has_each_piece_once() }
      proved require if before.has_junk_to_pick() { after.has_junk_to_pick() }
      proved require if before.holds_junk_by_handles() { after.holds_junk_by_handles() }
      proved require keeps_the_records(before, after)
      proved require every id: PieceId {
        if before.cart.has_given_out(id) { after.cart.has_given_out(id) }
      }
    }
  }
}

pub const database = saved_state.Database<State>.new()

// Runs `apply` on a draft of the State, and waits until its edits are on disk. If it fails, they're
// discarded. This is for every change but a player's move, which `talk.play` makes.
pub inline fn change<T: Copy + Owned>(
  apply: pure fn(edit State, Moment) -> T fails Refusal uses nothing,
) -> T {
  claim saved_state.Database.change.calls.size <= 1

  database.change(rules.no_caller(), (game, tx) => {
    // This is proved of each `apply` in the program.
    claim if succeeds { wrongs_nobody(old game, game, none, (old tx).now) }

    apply(edit game, tx.now)
  })
}

// ## Accounts

pub fn State.has_account(self, name: Name) -> Bool { @accounts.has(name) }

pub fn State.password_hash_of(self, name: Name) -> Text? { @accounts.get(name)?.password_hash }

pub fn State.add_account(edit self, name: Name, account: Account) {
  if @accounts.has(name) { fail Refusal.name_taken }
  if @accounts.size() >= max_players { fail Refusal.too_many_players }
  @accounts.insert(name, account)
}

// ## Hands
// A player holds one piece at most, and keeps it between visits.

pub fn State.held_by(self, player: Name) -> Junk {
  @hands.get(player) else fail Refusal.hands_empty
}

pub fn State.pick_up(edit self, player: Name, piece: Junk) {
  if @hands.has(player) { fail Refusal.hands_full }
  @hands.insert(player, piece)
}

pub fn State.let_go(edit self, player: Name) -> Junk {
  claim succeeds == ((old self).hand_of(player) is not none)
  claim if succeeds { (old self).hand_of(player) == result }
  claim identical(self, State { ..old self, hands: @hands }) and @hand_of(player) is none
  claim every other: Name {
    other == player or @hand_of(other) == (old self).hand_of(other)
  }

  piece = @held_by(player)
  @hands.remove(player)
  piece
}

// ## Yards

pub fn State.stage_in(self, venue: Venue) -> Stage {
  claim succeeds == @has_yard(venue)
  claim if succeeds { identical(result, @stage_of(venue)) }

  match venue {
    :common => @stage
    :hosted(host) => @hosted.get(host)?.stage else fail Refusal.no_such_yard(host)
  }
}

// Returns the stage, for a player who wants to change it.
pub fn State.stage_for_builder(self, venue: Venue, player: Name) -> Stage {
  claim succeeds == @lets_build(venue, player)
  claim if succeeds { identical(result, @stage_of(venue)) }

  :hosted(host) = venue else return @stage
  found = @hosted.get(host) else fail Refusal.no_such_yard(host)
  if player != host and not found.guests.has(player) { fail Refusal.not_a_guest(host) }
  found.stage
}

pub fn State.has_pieces_in_yard(self, host: Name) -> Bool {
  claim result == not @pieces_in(:hosted(host)).is_empty()

  @hosted.get(host) is some(found) and not found.stage.heap.pieces.is_empty()
}

pub fn State.yard_count(self) -> Int { @hosted.size() + 1 }

// Returns the hosted yards with the latest open, put, lift or bow, latest first.
pub fn State.latest_yards(self, count: Size) -> List<(Name, HostedYard)> {
  @hosted.all_by(it => it.recency).reversed().limit(count).to_list()
}

// A game that was saved when there was one yard has no `highest_id`, and counted in that yard.
fn State.latest_sculpture(self) -> SculptureId { max(@highest_id, @stage.id) }

pub fn State.next_sculpture(self) -> SculptureId { @latest_sculpture() + 1 }

// Records an open, a put, a lift or a bow that has left a yard's stage as `current`. Besides saving
// that, it offers the sculpture to the best and counts its number as used. A hosted yard goes to
// the top of `yards`, and is created if its host had none.
pub fn State.record_yard_move(edit self, venue: Venue, take current: Stage, now: Moment) {
  claim @has_yard(venue) and identical(@stage_of(venue), old current)
  claim changes_no_other_yard(old self, self, venue) and has_same_guests(old self, self)
  claim every other: Venue {
    if other != venue {
      @has_yard(other) == (old self).has_yard(other)
        and identical(@stage_of(other), (old self).stage_of(other))
    }
  }

  claim @latest_sculpture() == max((old self).latest_sculpture(), (old current).id)
  claim identical(@hands, old @hands)
    and identical(@cart, old @cart)
    and identical(@accounts, old @accounts)
  claim if (old self).can_go_on_to(venue, old current) { keeps_the_records(old self, self) }
  claim if keeps_the_records(old self, self) { whole_move_keeps_the_records(old self, self) } by {
    records_carry_over(old self, self)
  }

  @preserve_if_best(current, now)
  @highest_id = max(@latest_sculpture(), current.id)
  match venue {
    :common => @stage = current
    :hosted(host) => @save_as_latest_yard(host, current)
  }
}

fn State.save_as_latest_yard(edit self, host: Name, take current: Stage) {
  recency = (@latest_yards(1).first()?.1.recency else 0) + 1
  @hosted.put(host, HostedYard { stage: current, guests: @guests_of(host), recency })
}

// Its pieces and its guests go with it. Its news stays until `news_tidying` removes it.
pub fn State.close_yard(edit self, host: Name, now: Moment) {
  claim succeeds == (old self).lets_close(host, now)
  claim if fails { identical(self, old self) } else { not @has_yard(:hosted(host)) }
  claim identical(self, State { ..old self, hosted: @hosted })
  claim every other: Name {
    other == host or identical(@hosted.row(other), (old @hosted).row(other))
  }

  own = @hosted.get(host) else fail Refusal.close_without_own_yard

  // Not even a host may take the piece of someone who is still building.
  others = own.stage.active_builders(now).filter(builder => builder != host)
  if not others.is_empty() { fail Refusal.still_building(others.join(", ")) }

  @hosted.remove(host)
}

// ## Guests

pub fn State.guests_of(self, host: Name) -> Set<Name> { @hosted.get(host)?.guests else Set() }

pub fn State.set_guest(edit self, host: Name, guest: Name, is_invited: Bool) {
  var own = @hosted.get(host) else fail Refusal.guests_without_own_yard
  if not @accounts.has(guest) { fail Refusal.no_such_player }
  if guest == host or own.guests.has(guest) == is_invited { return }

  if is_invited {
    if own.guests.size >= max_guests { fail Refusal.too_many_guests }
    own.guests.add(guest)
  } else {
    own.guests.swap_remove(guest)
  }

  @hosted.put(host, own)
}

// ## Performances

pub fn State.hall_of(self, dance: Dance) -> Hall {
  claim result.best == @best_of(dance)

  @halls.get(dance.name) else Hall()
}

pub fn State.performance_of(self, sculpture: SculptureId) -> (Dance, Performance) {
  for dance in Dance.all {
    for performance in @hall_of(dance).best {
      if performance.sculpture == sculpture { return (dance, performance) }
    }
  }

  fail Refusal.not_preserved(sculpture)
}

// This runs whenever a sculpture changes, so that its best moment is kept whatever is done to it
// afterward.
fn State.preserve_if_best(edit self, current: Stage, now: Moment) {
  claim identical(self, State { ..old self, halls: @halls })
  claim @has_judged(current)
  claim every dance: Dance {
    hall.only_improves((old self).best_of(dance), @best_of(dance))
      and hall.drops_no_name((old self).best_of(dance), @best_of(dance))
  }

  claim every other: Stage {
    if (old self).has_judged(other) { @has_judged(other) }
  }

  claim every dance: Dance {
    every kept in @best_of(dance) {
      (old self).best_of(dance).has(kept)
        or (dance == current.dance
          and kept.sculpture == current.id
          and kept.heap == current.heap
          and kept.score > 0
          and kept.score == dances.points(dance.outline(), kept.heap.pieces))
    }
  }

  score = current.score()
  if score <= 0 { return }  // An empty yard does as well.

  var updated = @hall_of(current.dance)
  builders = updated.builders_for(current.id, current.heap)
  new = Performance { sculpture: current.id, score, at: now, heap: current.heap, builders }
  if updated.offer(new) { @halls.put(current.dance.name, updated) }
}
