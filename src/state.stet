// The saved data, and how it's changed.
part promises

import server/rules
import server/saved_state
import server/store
import ./cart { Cart }
import ./dances { Dance }
import ./hall { Hall, Performance }
import ./junk { Junk, PieceId }
import ./news { News }
import ./players { Account, Name }
import ./refusal { Refusal }
import ./stage { SculptureId, Stage }

const max_players = 100_000

pub type State {
  accounts: store.Table<Name, Account> = store.Table(max_rows: max_players),
  hands: store.Table<Name, Junk> = store.Table(max_rows: max_players),
  pub cart: Cart = Cart(),
  pub stage: Stage = Stage(),
  pub news: News = News(),
  halls: store.Table<Text, Hall> = store.Table(),  // By the name of the dance.
}

pub State is store.Tables

pub fn State.new() -> State { State {} }

pub State is saved_state.Stored {
  // This runs after every change, and nothing is saved if a guarded rule is broken.
  fn rules(before: State, after: State, edit tx: saved_state.Tx) {
    accounts_are_fixed = after.accounts.all_old_rows(before.accounts, _ => false)
    tx.guard_rule("a name never passes to someone else", accounts_are_fixed)

    // The rest never run. They're proved of every change that the program can make.
    if not tx.skips_proof {
      proved require if before.has_each_piece_once() { after.has_each_piece_once() }
      proved require if before.has_junk_to_pick() { after.has_junk_to_pick() }
      proved require if before.holds_junk_by_handles() { after.holds_junk_by_handles() }
      proved require if before.has_true_records() { after.has_true_records() }
      proved require if before.has_judged_the_stage() { after.has_judged_the_stage() }
      proved require keeps_the_best(before, after)
      proved require every id: PieceId {
        if before.cart.has_given_out(id) { after.cart.has_given_out(id) }
      }
    }
  }
}

pub const database = saved_state.Database<State>.new()

// Runs `apply` on a draft of the State, and waits until its edits are on disk. If it fails, they're
// discarded. This is for every change but a player's move, which `talk.play` makes.
pub inline fn change<T: Copy + Owned>(
  apply: pure fn(edit State, Moment) -> T fails Refusal uses nothing,
) -> T {
  claim saved_state.Database.change.calls.size <= 1

  database.change(rules.no_caller(), (game, tx) => {
    // This is proved of each `apply` in the program.
    claim if succeeds { wrongs_nobody(old game, game, none, (old tx).now) }

    apply(edit game, tx.now)
  })
}

// ## Accounts

pub fn State.has_account(self, name: Name) -> Bool { @accounts.has(name) }

pub fn State.password_hash_of(self, name: Name) -> Text? { @accounts.get(name)?.password_hash }

pub fn State.add_account(edit self, name: Name, account: Account) {
  if @accounts.has(name) { fail Refusal.name_taken }
  if @accounts.size() >= max_players { fail Refusal.too_many_players }
  @accounts.insert(name, account)
}

// ## Hands
// A player holds one piece at most, and keeps it between visits.

pub fn State.held_by(self, player: Name) -> Junk {
  @hands.get(player) else fail Refusal.hands_empty
}

pub fn State.pick_up(edit self, player: Name, piece: Junk) {
  if @hands.has(player) { fail Refusal.hands_full }
  @hands.insert(player, piece)
}

pub fn State.let_go(edit self, player: Name) -> Junk {
  piece = @held_by(player)
  @hands.remove(player)
  piece
}

// ## Performances

pub fn State.hall_of(self, dance: Dance) -> Hall {
  claim result.best == @best_of(dance)

  @halls.get(dance.name) else Hall()
}

pub fn State.performance_of(self, sculpture: SculptureId) -> (Dance, Performance) {
  for dance in Dance.all {
    for performance in @hall_of(dance).best {
      if performance.sculpture == sculpture { return (dance, performance) }
    }
  }

  fail Refusal.not_preserved(sculpture)
}

// Call this whenever the sculpture changes, so that its best moment is kept whatever is done to it
// afterward.
pub fn State.preserve_if_best(edit self, now: Moment) {
  claim identical(self, State { ..old self, halls: @halls })
  claim @has_judged_the_stage() and keeps_the_best(old self, self)
  claim if (old self).has_true_records() { @has_true_records() }

  score = @stage.score()
  if score <= 0 { return }  // An empty yard does as well.

  var updated = @hall_of(@stage.dance)
  if updated.offer(Performance { sculpture: @stage.id, score, at: now, heap: @stage.heap }) {
    @halls.put(@stage.dance.name, updated)
  }
}
