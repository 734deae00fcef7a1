// Signing up and logging in. A player's name is what makes a piece theirs.
import error
import net
import unicode
import server/account
import server/credentials
import server/rate
import server/saved_state
import server/slots
import ./players { Account, Name }
import ./refusal { Refusal }
import ./state { State, database }

// This is for each address, and leaves room for a class or a party that shares one.
const sign_ups = rate.Rate { name: "sign-ups", n: 60, per: 1h }

// The account library reports a short or common password with this HTTP status.
const weak_password_status = 400

// The library's password check asks for an account's role, and the game has no roles.
const no_role = 0

// Its refusals are in the order that a player is told them.
pub fn sign_up(source: u64, name: Name, password: Str) {
  // It only succeeds once the store has saved the change below, and it makes no other.
  claim if succeeds { saved_state.Database.change returned _ }
  claim saved_state.Database.change.calls.size <= 1

  // Everyone can see a name, so no account is saved that its own name would open.
  claim if saved_state.Database.change returned _ { unicode.fold_simple(password) != name }

  // Each new account uses up one of its address's sign-ups.
  claim before state.change(_) { rate.spend(sign_ups, "{source}", 1) returned true }
  claim rate.spend.calls.size <= 1

  // A short or common password, which the library reports as status 400, uses up none.
  claim if account.check_and_hash failed error.Error { status: 400, .. } {
    fails Refusal.weak_password and rate.spend never called
  }

  // This spares the work of hashing. Someone may still take the name before the change below.
  if database.state().has_account(name) { fail Refusal.name_taken }

  // Only the hashing tells whether a password is weak, and a rate with no burst gives no refunds,
  // so a try is counted afterward.
  password_hash = in_turn(source, () => {
    if rate.remaining(sign_ups, "{source}").n == 0 { fail Refusal.too_many_sign_ups }

    outcome = hash_new_password(password)
    if outcome is :weak { fail Refusal.weak_password }

    // The try counts even if the server was too busy to hash it.
    if not rate.spend(sign_ups, "{source}", 1) { fail Refusal.too_many_sign_ups }
    :hashed(hash) = outcome else fail Refusal.busy
    hash
  })

  state.change((game, _) => {
    claim if succeeds { not (old game).has_account(name) and game.has_account(name) }

    // This is refused if the name is taken, or there's no room for more players.
    game.add_account(name, Account { password_hash })

    // This refusal comes last. It discards the draft, and the account with it.
    if unicode.fold_simple(password) == name { fail Refusal.password_is_name }
  })
}

// An address's tries take turns, or a crowd of them could all be hashed for its last sign-up, and
// hold up everyone's logins.
fn in_turn(source: u64, work: fn() -> Text fails Refusal) -> Text {
  slots.run_when_free("sign-ups from {source}", max_slots: () => 1, timeout: forever, work)
    else fail Refusal.busy
}

type HashOutcome = hashed(Text) | weak | busy

fn hash_new_password(password: Str) -> HashOutcome {
  hash = account.check_and_hash(password, account.PasswordRules {}) catch e {
    return if e.status == weak_password_status { :weak } else { :busy }
  }

  :hashed(hash)
}

pub fn is_right_password(socket: net.Conn, name: Name, password: Str) -> Bool {
  // Nothing but a yes or a no comes out, so no reply can hold the hash.
  claim succeeds or fails Refusal.busy

  // The answer is yes exactly when the library's check knows the caller.
  claim if succeeds { result == account.authenticate_conn returned :known(_) }

  outcome = account.authenticate_conn(socket, credentials.wrap_password(name, password), _ => {
    (name, try database.state().password_hash_of(name), no_role)
  })

  match outcome {
    :known(_) => true
    :unknown | :bad | :expired | :bad_with_reason(_) => false
    :down | :failed(_) => fail Refusal.busy
  }
}
