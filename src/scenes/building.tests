// Putting, lifting and bowing in the common yard.
import tasks
import server/scenarios { checkpoint, move_clock, power_loss, set_disk_fault, wait, write_bytes }
import ./steps {
  ask, connect, expect_ann_has_her_work, expect_ok, hands_full, join, listen, log_in, restart_after,
  seen_by, send, wait_until, with_server,
}

with scenarios

test "the example in README.md runs as it's shown" {
  with_server(() => {
    connect("ann")
    expect_ok("ann", ["signup ann rusty-kettle", "cart", "pick 3", "put g5", "pick 4"])
    expect send("ann", "put c5") == """
           north wall            east wall             corner wall
      12  |      ::::::  ::  |  |  ::  ::::::      |  |  ::  ::::::  ::  |
      11  |      ::::::  ::  |  |  ::  ::::::      |  |  ::  ::::::  ::  |
      10  |        ::    ::  |  |  ::    ::        |  |  ::    ::    ::  |
       9  |  ::::::::::::::  |  |  ::::::::::::::  |  |  ::::::::::::::  |
       8  |      ::::::      |  |      ::::::      |  |      ::::::      |
       7  |      ::::::      |  |      ::::::      |  |      ::::::      |
       6  |      ::::::      |  |      ::::::      |  |      ::::::      |
       5  |    ##########    |  |::::::::##::      |  |    ##########    |
       4  |    ::      ##    |  |        ##        |  |    ##      ::    |
       3  |    ::      ##    |  |        ##        |  |    ##      ::    |
       2  |    ::      ##    |  |        ##        |  |    ##      ::    |
       1  |  ::::      ##::  |  |      ::##::      |  |  ::##      ::::  |
          +------------------+  +------------------+  +------------------+
           a b c d e f g h i     9 8 7 6 5 4 3 2 1     r s t u v w x y z
      ## dark    XX dark, but outside the outline    :: still to darken
      ok you put broom 4 at c5 5: +11, 23 of 123 points

      """
    expect send("ann", "why e 5") == """
      From the south lamp, the beam meets:
        ann's broom 4, at e5 5
      ok e 5 on the north wall, inside the outline, is dark

      """

    show = send("ann", "dance")
    expect show.count("(O)") == 12  // Each frame has one lamp lit.
    expect show.ends_with("\nok sculpture 1, The Dustbin Disco: 23 of 123 points\n")
  })
}

test "a put and its preview are refused in the same words, and the piece is still held" {
  verb = each("put", "preview")
  with_server(() => {
    join("ann")
    expect_ok("ann", ["pick 3"])
    expect ask("ann", "{verb} e5 10") == "no it would reach above the top level"
    expect ask("ann", "{verb} e5 9") == "no nothing is under it to hold it up"
    expect ask("ann", "{verb} a9") == "no it would stick out of the yard"
    expect ask("ann", "hand") == "ok you hold drainpipe 3"
  })
}

test "two players build on each other's work, and then move on to the next dance" {
  with_server(() => {
    for name in ["ann", "bo"] { join(name) }
    expect_ok("ann", ["pick 3"])
    expect ask("ann", "preview e5") == "ok at e5 1 it would score -4"
    expect ask("ann", "put g5 2") == "no nothing is under it to hold it up"
    expect ask("ann", "put g5") == "ok you put drainpipe 3 at g5 1: +12, 12 of 123 points"

    expect_ok("bo", ["pick 4"])
    expect ask("bo", "put c5 4") == "no piece 3 is in the way"
    expect ask("bo", "put c5") == "ok you put broom 4 at c5 5: +11, 23 of 123 points"

    expect ask("ann", "lift 3") == "no that would bring down piece 4, which is bo's"
    expect ask("ann", "lift 4") == "no that's bo's piece, and bo is still building"
    expect ask("ann", "bow") == "ok you bowed. Still building: bo"
    expect ask("bo", "bow")
      == "ok you bowed, and the curtain fell on sculpture 1. Next is Swan Landfill"
    expect ask("ann", "look") == "ok sculpture 2, Swan Landfill: 0 of 120 points"
  })
}

test "a sign-up, a delivery and another player's moves leave a builder's hands and piece alone" {
  with_server(() => {
    join("ann")
    expect_ok("ann", ["pick 3", "put g5", "pick 4"])

    join("bo")
    expect_ann_has_her_work()

    wait(4s)
    expect send("ann", "cart").contains(" 11")
    expect_ann_has_her_work()

    for line in ["pick 1", "toss"] {
      expect_ok("bo", [line])
      expect_ann_has_her_work()
    }
  })
}

test "a lifted piece comes back to empty hands, and your own pieces on it are lost" {
  with_server(() => {
    join("ann")
    expect_ok("ann", ["pick 3", "put g5", "pick 4", "put c5", "pick 1"])
    expect ask("ann", "lift 3").starts_with("no your hands are full")
    expect ask("ann", "look").ends_with(": 23 of 123 points")

    expect_ok("ann", ["toss"])
    expect ask("ann", "lift 3")
      == "ok you lifted drainpipe 3, and lost 1 piece that it held up: -23, 0 of 123 points"
    expect ask("ann", "put c5") == "ok you put drainpipe 3 at c5 1: +12, 12 of 123 points"
  })
}

// ## Builders who are away

test "once a builder has bowed, their piece can be lifted but not brought down" {
  with_server(() => {
    for name in ["ann", "bo"] { join(name) }
    expect_ok("ann", ["pick 3", "put g5"])
    expect_ok("bo", ["pick 4", "put c5", "bow"])
    expect ask("ann", "lift 3") == "no that would bring down piece 4, which is bo's"
    expect ask("ann", "lift 4") == "ok you lifted broom 4: -11, 12 of 123 points"
    expect ask("ann", "lift 99") == "no piece 99 isn't in the yard"
    expect ask("ann", "lift 3") == hands_full
  })
}

test "a builder's half hour outlasts a restart, and then a visitor's bow sweeps the yard" {
  with_server(() => {
    for name in ["ann", "bo"] { join(name) }
    expect_ok("ann", ["pick 3", "put g5"])
    since = checkpoint()
    restart_after(power_loss, returning: ["bo"])
    connect("visitor")

    wait_until(since, 29m)
    expect ask("bo", "lift 3") == "no that's ann's piece, and ann is still building"
    expect ask("bo", "bow") == "ok you bowed. Still building: ann"
    expect listen("visitor") == "* bo bowed. Still building: ann\n"

    wait(1m)
    expect ask("bo", "bow").starts_with("ok you bowed, and the curtain fell")
    expect listen("visitor").starts_with("* bo bowed, and the curtain fell")
  })
}

test "a move that was made while the clock was a year fast doesn't block the yard for a year" {
  with_server(() => {
    for name in ["ann", "bo"] { join(name) }
    move_clock(24h * 365)
    expect_ok("ann", ["pick 3", "put g5"])
    move_clock(-24h * 365)
    since = checkpoint()
    expect ask("bo", "bow") == "ok you bowed. Still building: ann"

    wait_until(since, 29m)
    expect ask("bo", "lift 3") == "no that's ann's piece, and ann is still building"

    wait(2m)
    expect ask("bo", "bow").starts_with("ok you bowed, and the curtain fell")
  })
}

test "a builder counts as away early when a slow clock is put right" {
  with_server(() => {
    for name in ["ann", "bo"] { join(name) }
    move_clock(-1h)
    expect_ok("ann", ["pick 3", "put g5"])
    move_clock(1h)
    expect ask("bo", "lift 3").starts_with("ok you lifted drainpipe 3")
  })
}

// ## Moves at the same time

test "of two who put a piece in one place at once, only one succeeds" {
  with_server(() => {
    for name in ["ann", "bo"] { join(name) }
    for (name, id) in [("ann", 1), ("bo", 3)] { expect_ok(name, ["pick {id}"]) }
    replies = simulate(only: [], () => tasks.map(["ann", "bo"], name => ask(name, "put g5 1")))
    expect replies.count(reply => reply.starts_with("ok you put")) == 1
    expect replies.count(reply => reply.ends_with("is in the way")) == 1
  })
}

test "a support can't be lifted just as someone else builds on it" {
  with_server(() => {
    for name in ["ann", "bo"] { join(name) }
    expect_ok("ann", ["pick 3", "put g5"])
    expect_ok("bo", ["pick 4"])
    (lifted, put) =
      simulate(only: [], () => tasks.all(() => ask("ann", "lift 3"), () => ask("bo", "put c5 5")))
    expect if lifted.starts_with("ok") {
      put == "no nothing is under it to hold it up"
    } else {
      lifted == "no that would bring down piece 4, which is bo's" and put.starts_with("ok")
    }
  })
}

test "of three who bow at once, one ends the sculpture, and no dance is skipped" {
  with_server(() => {
    names = ["ann", "bo", "cy"]
    for name in names { join(name) }
    expect_ok("ann", ["pick 3", "put g5"])
    expect_ok("bo", ["pick 4", "put c5"])
    replies = simulate(only: [], () => tasks.map(names, name => ask(name, "bow")))
    expect replies.count(reply => reply.contains("the curtain fell")) == 1
    expect ask("cy", "look") == "ok sculpture 2, Swan Landfill: 0 of 120 points"
  })
}

test "a piece that's put down just as the last builder bows isn't swept away" {
  with_server(() => {
    for name in ["ann", "bo"] { join(name) }
    expect_ok("ann", ["pick 3", "put g5"])
    expect_ok("bo", ["pick 1"])
    (bowed, put) =
      simulate(only: [], () => tasks.all(() => ask("ann", "bow"), () => ask("bo", "put e5")))
    expect put.starts_with("ok you put tin 1 at e5 1")
    expect send("bo", "why e 1").contains("bo's tin 1")
    expect ask("bo", "why g 1").ends_with("is lit") == bowed.contains("the curtain fell")
  })
}

test "of two who lift an abandoned piece at once, only one gets it" {
  with_server(() => {
    for name in ["ann", "bo", "cy"] { join(name) }
    expect_ok("ann", ["pick 3", "put g5"])
    move_clock(30m)
    replies = simulate(only: [], () => tasks.map(["bo", "cy"], name => ask(name, "lift 3")))
    expect replies.sorted()
      == ["no piece 3 isn't in the yard", "ok you lifted drainpipe 3: -12, 0 of 123 points"]
    expect ["ann", "bo", "cy"].count(name => ask(name, "hand").starts_with("ok")) == 1
  })
}

// ## Saving

test "whatever fails, a piece is either held or in the yard, and a confirmed move is kept" {
  with_server(() => {
    join("ann")
    expect_ok("ann", ["pick 3"])
    reply = simulate(() => ask("ann", "put g5"))

    log_in("ann-again", "ann")
    is_in_yard = ask("ann-again", "why g 1").ends_with("is dark")
    is_held = ask("ann-again", "hand") == "ok you hold drainpipe 3"
    expect is_in_yard != is_held
    if reply.starts_with("ok") { expect is_in_yard }
    if reply.starts_with("no that couldn't be saved") { expect is_held }
  })
}

test "each kind of move survives a power failure once it's confirmed" {
  with_server(() => {
    join("ann")
    for line in ["pick 5", "turn", "toss", "pick 3", "put g5", "lift 3", "put c5", "bow"] {
      expect_ok("ann", [line])
      before = seen_by("ann")
      restart_after(power_loss, returning: ["ann"])
      expect seen_by("ann") == before
    }

    for id in [3, 5] {
      expect ask("ann", "pick {id}") == "no piece {id} isn't in the cart"
    }
  })
}

test "each of several pasted moves is confirmed as soon as it's saved" {
  with_server(() => {
    join("ann")
    connect("visitor")
    set_disk_fault(:slow(200ms))
    _ = write_bytes("ann", "pick 3\nput g5\npick 5\n" + "turn\n".repeat(40), 0s)
    wait(2s)
    expect listen("visitor").starts_with("* ann put drainpipe 3")
    expect listen("ann").contains("ok you put drainpipe 3")
  })
}

test "a move that can't be saved is refused, and can be made again" {
  with_server(() => {
    join("ann")
    expect_ok("ann", ["pick 3"])
    set_disk_fault(:full)
    expect ask("ann", "put g5") == "no that couldn't be saved, so try again later"
    expect ask("ann", "why g 1").ends_with("is lit")

    set_disk_fault(:ok)
    expect ask("ann", "put g5").starts_with("ok you put")
  })
}
