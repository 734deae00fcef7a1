// Picking from the cart, and what it brings. Its first load is tin 1, pipe 2, drainpipe 3, broom 4,
// boot 5, tap 6, umbrella 7, chair 8, spring 9 and kettle 10.
import tasks
import server/account
import server/scenarios { checkpoint, power_loss, run_command, set_disk_fault, wait, write_bytes }
import ../moves
import ../players { Account }
import ../protocol
import ./steps {
  address, ask, connect, expect_ann_has_her_work, expect_ok, hands_full, join, log_in,
  restart_after, save_game, send, start_server, too_fast, wait_until, with_saved_game, with_server,
}

with scenarios

// Returns the numbers that `cart` shows.
fn cart_ids(client: Str) -> List<Int> {
  (picture, summary) = send(client, "cart").cut_text("ok ")
  ids = picture.words().filter_map(word => word.to_int())
  expect summary == "the cart has {ids.size} pieces\n"
  ids
}

test "a player picks one piece at a time, and turns it" {
  with_server(() => {
    connect("visitor")
    expect ask("visitor", "pick 5") == "no signup or login first"

    join("ann")
    expect ask("ann", "turn").starts_with("no your hands are empty")
    expect ask("ann", "pick 5") == "ok you hold boot 5"
    expect ask("ann", "pick 6").starts_with("no your hands are full")
    expect ask("ann", "turn 4") == "no write it as: turn [1-3]"
    expect send("ann", "turn 2") == """
      bottom     1 up
      @ #        . #
      Layers from above, north at the top. @ is the cube that you hold it by.
      ok you hold boot 5

      """
    expect ask("ann", "toss") == "ok you toss boot 5 over the fence"
    expect ask("ann", "pick 5") == "no piece 5 isn't in the cart"
    expect ask("ann", "pick 6") == "ok you hold tap 6"
  })
}

test "the cart keeps delivering new pieces until it's full" {
  with_server(() => {
    join("ann")
    for id in 1..=10 { expect_ok("ann", ["pick {id}", "toss"]) }

    wait(1m)
    expect ask("ann", "cart") == "ok the cart has 10 pieces"
    expect ask("ann", "pick 21") == "no piece 21 isn't in the cart"
    expect_ok("ann", ["pick 20"])
  })
}

test "a pick that would leave two pieces brings a third, and a refused one brings nothing" {
  with_server(() => {
    join("ann")
    for id in 1..=7 { expect_ok("ann", ["pick {id}", "toss"]) }
    expect send("ann", "cart").starts_with("chair 8         spring 9        kettle 10\n")
    expect ask("ann", "pick 8") == "ok you hold chair 8"
    expect cart_ids("ann") == [9, 10, 11]

    load = send("ann", "cart")
    expect ask("ann", "pick 9") == hands_full
    expect ask("ann", "pick 12") == "no piece 12 isn't in the cart"
    expect send("ann", "cart") == load

    restart_after(power_loss, returning: ["ann"])
    expect ask("ann", "hand") == "ok you hold chair 8"
    expect send("ann", "cart") == load
  })
}

test "two names that toss all they can get never leave fewer than three pieces, of mixed kinds" {
  with_server(() => {
    for name in ["ann", "bo"] { join(name) }
    connect("visitor")
    var kinds = Set<Text>()
    for id in 1..=40 {
      name = if id % 2 == 0 { "ann" } else { "bo" }
      reply = ask(name, "pick {id}")
      expect reply.starts_with("ok you hold")
      expect_ok(name, ["toss"])
      expect cart_ids("visitor").first_items(3) == [id + 1, id + 2, id + 3]
      if id > 10 { kinds.add(reply.words().list()[3]) }
    }

    expect kinds.size >= 7
  })
}

test "a pick that can't be saved brings nothing" {
  with_server(() => {
    join("ann")
    for id in 1..=7 { expect_ok("ann", ["pick {id}", "toss"]) }
    set_disk_fault(:full)
    expect ask("ann", "pick 8") == "no that couldn't be saved, so try again later"
    expect cart_ids("ann") == [8, 9, 10]
  })
}

test "of three who pick one piece at once, only one gets it" {
  with_server(() => {
    names = ["ann", "bo", "cy"]
    for name in names { join(name) }
    replies = simulate(only: [], () => tasks.map(names, name => ask(name, "pick 10")))
    refused = "no piece 10 isn't in the cart"
    expect replies.sorted() == [refused, refused, "ok you hold kettle 10"]
  })
}

test "a pick with no number takes the lowest, and is answered and refused like any other" {
  with_server(() => {
    connect("visitor")
    expect ask("visitor", "pick") == "no signup or login first"
    expect send("visitor", "help").contains("\n  pick [NUMBER] ")

    for name in ["ann", "bo"] { join(name) }
    expect send("ann", each("pick", "pick 1")) == """
      bottom     1 up
      @          #
      Layers from above, north at the top. @ is the cube that you hold it by.
      ok you hold tin 1

      """
    expect ask("bo", "PICK") == "ok you hold pipe 2"
    expect ask("ann", "pick") == hands_full
    expect cart_ids("ann") == [3, 4, 5, 6, 7, 8, 9, 10]
  })
}

test "five who pick from a cart of three at once all get a piece" {
  with_server(() => {
    since = checkpoint()
    names = ["ann", "bo", "cy", "di", "ed"]
    for name in names { join(name) }

    // The cart has been full so far, so this leaves three seconds until its first delivery.
    wait_until(since, 3s)
    for id in 1..=7 { expect_ok("ann", ["pick {id}", "toss"]) }
    replies = simulate(only: [], () => tasks.map(names, name => ask(name, "pick")))
    expect cart_ids("ann") == [13, 14, 15]
    expect replies.filter_map(reply => reply.words().last()?.to_int()).sorted()
      == [8, 9, 10, 11, 12]
    expect names.map(name => ask(name, "hand")) == replies
  })
}

// ## Picking too fast

test "picks with and without a number share one limit" {
  with_server(() => {
    join("ann")
    _ = write_bytes("ann", "pick\ntoss\npick 99\n".repeat(10), 1s)
    for line in ["pick", "pick 11"] { expect ask("ann", line) == too_fast }
    expect cart_ids("ann") == [11, 12, 13]

    wait(4s)
    expect ask("ann", "pick").starts_with("ok you hold")
  })
}

test "a player who picks too fast has to wait, and others don't" {
  with_server(() => {
    for name in ["ann", "bo"] { join(name) }
    for _ in 0..21 { expect ask("ann", "pick 99").starts_with("no") }
    expect ask("ann", "pick 1").starts_with("no that's too many")
    expect ask("bo", "pick 2") == "ok you hold pipe 2"
    wait(5s)
    expect ask("ann", "pick 1") == "ok you hold tin 1"
  })
}

test "a player may pick 20 times at once, and then once in four seconds" {
  with_server(() => {
    join("ann")
    since = checkpoint()
    for _ in 0..20 {
      expect ask("ann", "pick 99") == "no piece 99 isn't in the cart"
    }

    for turn in 1..=15 {
      wait_until(since, 4s * turn - 500ms)
      expect ask("ann", "pick 99") == too_fast
      wait_until(since, 4s * turn + 500ms)
      expect ask("ann", "pick 99") == "no piece 99 isn't in the cart"
    }
  })
}

// ## A saved cart that is low

// Saves a game whose cart has only its last `left` pieces. ann has put down 3, and holds 4.
fn save_low_cart(left: Int) {
  password_hash = account.hash("ann-password")
  now = Clock.now()
  save_game(game => {
    game.add_account("ann", Account { password_hash })
    for line in ["pick 3", "put g5", "pick 4"] {
      :move(move) = protocol.parse(line.bytes) else panic("that isn't a move")
      _ = moves.play(edit game, "ann", :common, move, now, :tin)
    }

    while game.cart.load.size > left { _ = game.cart.hand_out(game.cart.load[0].id) }
  })
}

test "a saved cart is topped up to three before anyone sees it, and the rest is as it was" {
  (left, ids) = each((0, [11, 12, 13]), (1, [10, 11, 12]), (2, [9, 10, 11]), (3, [8, 9, 10]))
  with_saved_game(
    () => save_low_cart(left),
    () => {
      connect("visitor")
      expect cart_ids("visitor") == ids
      load = send("visitor", "cart")

      restart_after(power_loss)
      log_in("ann", "ann")
      expect send("ann", "cart") == load
      expect_ann_has_her_work()
      expect send("ann", "best").contains("12  sculpture 1, 2027-03-01, by ann")
    },
  )
}

test "the server doesn't listen until a low cart's new pieces are saved" {
  with_saved_game(() => save_low_cart(0), autostart: false, () => {
    set_disk_fault(:full)
    attempt = run_command("--listen {address}")
    expect attempt.exit_code == 1 and attempt.stdout == ""

    set_disk_fault(:ok)
    start_server()
    connect("visitor")
    expect cart_ids("visitor") == [11, 12, 13]
  })
}
