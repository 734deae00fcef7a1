// Signing up and logging in. A player's name is what makes a piece theirs.
import net
import unicode
import server/account
import server/credentials
import server/rate
import server/saved_state
import ./players { Account, Name }
import ./refusal { Refusal }
import ./state { State, database }

// This is for each address, and leaves room for a class or a party that shares one.
const sign_ups = rate.Rate { name: "sign-ups", n: 60, per: 1h }

pub fn sign_up(source: u64, name: Name, password: Str) {
  // It only succeeds once the store has saved the change below, and it makes no other.
  claim if succeeds { saved_state.Database.change returned _ }
  claim saved_state.Database.change.calls.size <= 1

  // Everyone can see a name, so no account is saved that its own name would open.
  claim if saved_state.Database.change returned _ { unicode.fold_simple(password) != name }

  // Each new account uses up one of its address's sign-ups, and a short or common password none.
  claim before state.change(_) { rate.spend(sign_ups, "{source}", 1) returned true }
  claim rate.spend.calls.size <= 1
  claim if fails Refusal.weak_password { rate.spend never called }

  // This saves a hash. The change checks again.
  if database.state().has_account(name) { fail Refusal.name_taken }
  if not rate.spend(sign_ups, "{source}", 1) { fail Refusal.too_fast }

  password_hash = account.check_and_hash(password, account.PasswordRules {}) catch e {
    fail if e.status == 400 { Refusal.weak_password } else { Refusal.busy }
  }

  state.change((game, _) => {
    claim if succeeds { not (old game).has_account(name) and game.has_account(name) }

    open_account(edit game, name, password, password_hash)
  })
}

fn open_account(edit game: State, name: Name, password: Str, password_hash: Str) {
  game.add_account(name, Account { password_hash })

  // Every other refusal comes first. This one discards the draft, and the account with it.
  if unicode.fold_simple(password) == name { fail Refusal.password_is_name }
}

pub fn is_right_password(socket: net.Conn, name: Name, password: Str) -> Bool {
  // Nothing but a yes or a no comes out, so no reply can hold the hash.
  claim succeeds or fails Refusal.busy

  // The answer is yes exactly when the library's check knows the caller.
  claim if succeeds { result == account.authenticate_conn returned :known(_) }

  outcome = account.authenticate_conn(socket, credentials.wrap_password(name, password), _ => {
    (name, try database.state().password_hash_of(name), 0)
  })

  match outcome {
    :known(_) => true
    :unknown | :bad | :expired | :bad_with_reason(_) => false
    :down | :failed(_) => fail Refusal.busy
  }
}
