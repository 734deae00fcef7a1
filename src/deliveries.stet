// Keeps the cart coming. A full cart waits, so that a piece doesn't vanish as someone asks for it.
import tasks
import ./junk { Kind }
import ./state { database }

const interval = 3s

pub fn random_kind() -> Kind { Kind.all[Random.below(Kind.all.size)] }

pub fn run() {
  while tasks.sleep(interval) is :woke {
    if not database.state().cart.has_room() { continue }
    kind = random_kind()
    state.change((game, _) => game.cart.deliver(kind)) catch e {
      Log.line("a delivery wasn't saved: {e}")
    }
  }
}
