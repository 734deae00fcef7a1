// Opening a game from when there was one yard. The types here are its layout, so they mustn't
// follow the program's.
import server/account
import server/rules
import server/saved_state
import server/scenarios { move_clock }
import server/store
import ../cart { Cart }
import ../dances { Dance }
import ../grid { Spot }
import ../heaps { JunkHeap }
import ../junk { Junk }
import ../players { Account, Name }
import ./steps { ask, expect_ok, listen, log_in, send, with_saved_game }

with scenarios

data OldStage { id: Int, dance: Dance, heap: JunkHeap, last_moves: Map<Name, Moment> }
data OldPerformance { sculpture: Int, score: Int, at: Moment, heap: JunkHeap }
data OldHall { best: List<OldPerformance> }
data OldNotice { actor: Name, deed: Text }

type OldNews { notices: store.Table<Int, OldNotice> = store.Table() }

OldNews is store.Tables

type OldState {
  accounts: store.Table<Name, Account> = store.Table(),
  hands: store.Table<Name, Junk> = store.Table(),
  cart: Cart = Cart(),
  stage: OldStage = OldStage { id: 1, dance: :disco, heap: JunkHeap(), last_moves: Map() },
  news: OldNews = OldNews {},
  halls: store.Table<Text, OldHall> = store.Table(),
}

OldState is store.Tables

OldState is saved_state.Stored {
  fn rules(_before: OldState, _after: OldState, edit _tx: saved_state.Tx) {}
}

const old_database = saved_state.Database<OldState>.new()

// It's at sculpture 5, where ann put tin 1 at e5 a minute ago. cy holds pipe 2.
fn save_one_yard_game() {
  names: List<Name> = ["ann", "bo", "cy"]
  hashes = names.map(name => account.hash("{name}-password"))
  at = Clock.now() - 1m
  with saved_state.Store = old_database.open_in("data") {
    old_database.upkeep().run(() => old_database.change(rules.no_caller(), (game, _) => {
      for i, name in names {
        game.accounts.put(name, Account { password_hash: hashes[i] })
      }

      game.hands.put("cy", game.cart.hand_out(2))

      var heap = JunkHeap()
      heap.place(heap.position(game.cart.hand_out(1), "ann", Spot { x: 0, y: 0 }, none))
      game.stage = OldStage { id: 5, dance: :ballet, heap, last_moves: Map.of_pairs([("ann", at)]) }
      game.halls.put("ballet", OldHall {
        best: [OldPerformance { sculpture: 5, score: 6, at, heap }],
      })

      for i in 21..=120 {
        game.news.notices.put(i, OldNotice { actor: "ann", deed: "did {i}" })
      }
    }))
  }
}

test "a game from when there was one yard opens with nothing lost, and its numbers and news go on" {
  with_saved_game(save_one_yard_game, () => {
    for name in ["ann", "bo", "cy"] { log_in(name, name) }
    expect ask("bo", "look") == "ok sculpture 5, Swan Landfill: 6 of 120 points"
    expect send("bo", "best").contains("Swan Landfill, out of 120 points\n    6  sculpture 5, ")
    expect ask("cy", "hand") == "ok you hold pipe 2"
    expect ask("bo", "lift 1") == "no that's ann's piece, and ann is still building"

    expect ask("bo", "open disco").starts_with("ok bo's yard, sculpture 6, ")
    expect_ok("ann", ["bow"])
    expect ask("ann", "look") == "ok sculpture 7, The Scrapyard Sand Dance: 0 of 122 points"
    expect listen("cy")
      == "* ann bowed, and the curtain fell on sculpture 5. Next is The Scrapyard Sand Dance\n"
  })
}

test "an entry that was saved without its names keeps them, even as its sculpture improves" {
  with_saved_game(save_one_yard_game, () => {
    log_in("cy", "cy")
    expect ask("cy", "replay 5") == "ok Swan Landfill, 6 points: sculpture 5, 2027-03-01, by ann"

    move_clock(30m)
    expect_ok("cy", ["toss", "lift 1", "toss", "pick 3", "put e5"])
    expect ask("cy", "replay 5").ends_with(" points: sculpture 5, 2027-03-01, by ann, cy")
  })
}
