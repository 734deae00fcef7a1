// Keeps the cart coming. A full cart waits, so that a piece doesn't vanish as someone asks for it.
import tasks
import server/saved_state
import ./cart
import ./junk { Kind }
import ./state { State, database }

const interval = 3s

pub fn random_kind() -> Kind { Kind.all[Random.below(Kind.all.size)] }

// An earlier version may have saved a cart that's low.
pub fn top_up() {
  // It only succeeds if the store has saved the change below, or there was no need.
  claim if succeeds {
    saved_state.Database.change returned _
      or any saved_state.Database<State>.state(_) returned game { game.has_junk_to_pick() }
  }

  if not database.state().cart.is_low() { return }

  // A change can't draw random numbers, so this draws enough for an empty cart.
  var kinds = [Kind.tin; cart.min_load]
  for edit kind in kinds { kind = random_kind() }

  state.change((game, _) => {
    claim game.cart.load.size == max(old game.cart.load.size, 3)

    for kind in kinds { game.cart.deliver_if_low(kind) }
  })
}

pub fn run() {
  while tasks.sleep(interval) is :woke {
    if not database.state().cart.has_room() { continue }
    kind = random_kind()
    state.change((game, _) => game.cart.deliver(kind)) catch e {
      Log.line("a delivery wasn't saved: {e}")
    }
  }
}
