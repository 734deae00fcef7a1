// Signing up and logging in. A player's name is what makes a piece theirs.
import error
import net
import unicode
import server/account
import server/credentials
import server/rate
import server/saved_state
import server/slots
import ./players { Account, Name }
import ./refusal { Refusal }
import ./state { State, database }

// This is for each address, and leaves room for a class or a party that shares one.
const sign_ups = rate.Rate { name: "sign-ups", n: 60, per: 1h }

pub fn sign_up(source: u64, name: Name, password: Str) {
  // It only succeeds once the store has saved the change below, and it makes no other.
  claim if succeeds { saved_state.Database.change returned _ }
  claim saved_state.Database.change.calls.size <= 1

  // Everyone can see a name, so no account is saved that its own name would open.
  claim if saved_state.Database.change returned _ { unicode.fold_simple(password) != name }

  // Each new account uses up one of its address's sign-ups, and a short or common password none.
  claim before state.change(_) { rate.spend(sign_ups, "{source}", 1) returned true }
  claim rate.spend.calls.size <= 1
  claim if account.check_and_hash failed error.Error { status: 400, .. } {
    fails Refusal.weak_password and rate.spend never called
  }

  // This saves a hash. The change checks again.
  if database.state().has_account(name) { fail Refusal.name_taken }

  // A try is only counted after its hash. So an address's tries take turns, or a crowd of them
  // could all be hashed for its last sign-up, and hold up everyone's logins.
  password_hash = slots.run_when_free("sign-ups from {source}", () => 1, forever, () => {
    hash_and_count(source, password)
  }) else fail Refusal.busy

  state.change((game, _) => {
    claim if succeeds { not (old game).has_account(name) and game.has_account(name) }

    open_account(edit game, name, password, password_hash)
  })
}

// Counts the try toward its address's limit, unless the password is short or common. The library
// only tells that as it hashes, and a rate with no burst gives no refunds.
fn hash_and_count(source: u64, password: Str) -> Text {
  if rate.remaining(sign_ups, "{source}").n == 0 { fail Refusal.too_many_sign_ups }

  password_hash: Text? = account.check_and_hash(password, account.PasswordRules {}) catch e {
    if e.status == 400 { fail Refusal.weak_password }
    none
  }

  if not rate.spend(sign_ups, "{source}", 1) { fail Refusal.too_many_sign_ups }
  password_hash else fail Refusal.busy
}

fn open_account(edit game: State, name: Name, password: Str, password_hash: Str) {
  game.add_account(name, Account { password_hash })

  // Every other refusal comes first. This one discards the draft, and the account with it.
  if unicode.fold_simple(password) == name { fail Refusal.password_is_name }
}

pub fn is_right_password(socket: net.Conn, name: Name, password: Str) -> Bool {
  // Nothing but a yes or a no comes out, so no reply can hold the hash.
  claim succeeds or fails Refusal.busy

  // The answer is yes exactly when the library's check knows the caller.
  claim if succeeds { result == account.authenticate_conn returned :known(_) }

  outcome = account.authenticate_conn(socket, credentials.wrap_password(name, password), _ => {
    (name, try database.state().password_hash_of(name), 0)
  })

  match outcome {
    :known(_) => true
    :unknown | :bad | :expired | :bad_with_reason(_) => false
    :down | :failed(_) => fail Refusal.busy
  }
}
