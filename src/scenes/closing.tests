// Closing a yard. What becomes of its news is in news.tests.
import tasks
import server/scenarios { checkpoint, power_loss, set_disk_fault, wait }
import ./steps {
  ann_has_no_yard, anns_ballet, ask, closed, connect, expect_ok, join, listen, log_in, not_a_guest,
  nothing_to_close, open_anns_yard, restart_after, seen_by, send, wait_until, with_server,
}

with scenarios

const empty_common_yard = "ok sculpture 1, The Dustbin Disco: 0 of 123 points"

test "a closed yard is gone, its host is back in the common one, and its best moment is kept" {
  with_server(() => {
    join("ann")
    expect send("ann", "help").contains("\n  close ")
    expect_ok("ann", ["open disco", "pick 3", "put g5"])
    (best, replay) = (send("ann", "best"), send("ann", "replay 2"))
    expect send("ann", "close") == "{closed}\n"
    expect ask("ann", "look") == empty_common_yard
    expect send("ann", "yards") == """
        the common yard, sculpture 1, The Dustbin Disco: 0 of 123 points
      ok 1 yard in all

      """
    expect ask("ann", "visit ann") == ann_has_no_yard
    expect ask("ann", "close") == nothing_to_close

    expect send("ann", "best") == best and best.contains(" 12  sculpture 2,")
    expect send("ann", "replay 2") == replay
    expect replay.contains("\nok The Dustbin Disco, 12 points: sculpture 2,")
  })
}

test "a guest hears of the close, keeps what they hold, and finds no yard until they leave" {
  with_server(() => {
    for name in ["ann", "bo"] { join(name) }
    expect_ok("ann", ["open disco", "invite bo", "pick 3", "put g5"])
    expect_ok("bo", ["visit ann", "pick 4", "put c5", "bow", "pick 1"])
    expect ask("ann", "close") == closed
    expect listen("bo") == "* ann closed the yard\n"

    lines = ["look", "dance", "why e 1", "plan", "plan 1", "preview e5", "put e5", "lift 4", "bow"]
    for line in lines { expect send("bo", line) == "{ann_has_no_yard}\n" }
    expect ask("bo", "hand") == "ok you hold tin 1"

    expect_ok("bo", ["visit"])
    expect ask("bo", "put g5") == "ok you put tin 1 at g5 1: +6, 6 of 123 points"
  })
}

test "a close in someone else's yard closes only my own, and leaves me there" {
  with_server(() => {
    for name in ["ann", "bo"] { join(name) }
    expect_ok("ann", ["open disco"])
    expect_ok("bo", ["open sand", "invite ann", "pick 1", "put d5"])
    expect_ok("ann", ["visit bo"])
    expect ask("ann", "close") == closed
    expect listen("bo") == ""
    expect ask("ann", "close") == nothing_to_close
    expect ask("ann", "look")
      == "ok bo's yard, sculpture 3, The Scrapyard Sand Dance: 2 of 122 points"
    expect ask("ann", "yards") == "ok 2 yards in all"

    // She's still his guest.
    expect_ok("ann", ["pick 2", "put e5"])
  })
}

test "a yard can't close on someone else's piece until they bow, take it back or are away" {
  with_server(() => {
    for name in ["ann", "bo", "cy", "di"] { join(name) }
    expect_ok("ann", ["open disco", "invite bo", "invite cy", "invite di", "pick 3", "put g5"])
    expect_ok("bo", ["visit ann", "pick 4", "put c5"])
    expect_ok("cy", ["visit ann", "pick 1", "put e3"])
    expect_ok("di", ["visit ann", "pick 5", "put e7"])
    since = checkpoint()
    before = seen_by("di")

    refusal = "no your yard can't close yet. Still building:"
    expect ask("ann", "close") == "{refusal} bo, cy, di"
    expect seen_by("di") == before and ask("ann", "plan") == "ok the yard has 4 pieces"

    expect_ok("ann", ["uninvite di"])
    wait_until(since, 20m)
    expect_ok("bo", ["lift 4", "put c5", "bow"])
    expect ask("ann", "close") == "{refusal} cy, di"
    expect_ok("cy", ["lift 1"])

    wait_until(since, 29m)
    expect ask("ann", "close") == "{refusal} di"
    wait(1m)
    expect ask("ann", "close") == closed
  })
}

test "a guest can't close my yard, and nobody can close the common one" {
  with_server(() => {
    join("ann")
    open_anns_yard()
    join("bo")
    expect_ok("ann", ["invite bo", "bow", "visit"])
    listing = send("bo", "yards")
    for line in ["visit", "visit ann"] {
      expect_ok("bo", [line])
      expect ask("bo", "close") == nothing_to_close
    }

    expect send("bo", "yards") == listing
  })
}

test "the host's other connection stays in the closed yard, and is told only when it asks" {
  with_server(() => {
    join("ann")
    open_anns_yard()
    connect("visitor")
    expect_ok("visitor", ["visit ann"])
    log_in("ann-again", "ann")
    expect ask("ann-again", "close") == closed
    expect listen("ann") == "" and listen("visitor") == "* ann closed the yard\n"

    // Her hands are empty, but that isn't what she's told.
    expect ask("ann", "close") == nothing_to_close
    for line in ["look", "preview e5", "put e5"] { expect ask("ann", line) == ann_has_no_yard }
    for line in ["preview e5", "put e5"] {
      expect ask("visitor", line) == "no signup or login first"
    }

    expect_ok("ann-again", ["open ballet"])
    expect ask("ann", "look") == "ok ann's yard, sculpture 3, Swan Landfill: 0 of 120 points"
  })
}

// ## Races and failures

test "a piece that's put down just as the host closes is either in the yard or still held" {
  with_server(() => {
    for name in ["ann", "bo"] { join(name) }
    expect_ok("ann", ["open disco", "invite bo"])
    expect_ok("bo", ["visit ann", "pick 3"])
    (reply, put) =
      simulate(only: [], () => tasks.all(() => ask("ann", "close"), () => ask("bo", "put g5")))
    if reply == closed {
      expect put == ann_has_no_yard and ask("bo", "hand") == "ok you hold drainpipe 3"
    } else {
      expect reply == "no your yard can't close yet. Still building: bo"
      expect put.starts_with("ok you put") and ask("bo", "why g 1").ends_with("is dark")
    }
  })
}

test "of two closes at once, one succeeds, and only its connection leaves" {
  with_server(() => {
    join("ann")
    expect_ok("ann", ["open disco"])
    log_in("ann-again", "ann")
    connect("visitor")
    for client in ["ann-again", "visitor"] { expect_ok(client, ["visit ann"]) }

    clients = ["ann", "ann-again"]
    replies = simulate(only: [], () => tasks.map(clients, client => ask(client, "close")))
    expect replies.sorted() == [nothing_to_close, closed]
    for i, client in clients {
      expect ask(client, "look")
        == if replies[i] == closed { empty_common_yard } else { ann_has_no_yard }
    }

    expect listen("visitor") == "* ann closed the yard\n"
  })
}

test "a close outlasts a crash, and the host's next yard has a new number and no guests" {
  with_server(() => {
    for name in ["ann", "bo"] { join(name) }
    expect_ok("ann", ["open sand", "invite bo", "close"])
    restart_after(power_loss, returning: ["ann", "bo"])

    expect ask("ann", "invite bo") == "no open a yard first"
    expect ask("ann", "open ballet") == "ok ann's yard, sculpture 3, Swan Landfill: 0 of 120 points"

    expect_ok("bo", ["visit ann", "pick 1"])
    expect ask("bo", "put e5") == not_a_guest
  })
}

test "a close that can't be saved leaves the yard open, and its host in it" {
  with_server(() => {
    join("ann")
    open_anns_yard()
    set_disk_fault(:full)
    expect ask("ann", "close") == "no that couldn't be saved, so try again later"
    expect ask("ann", "look") == "{anns_ballet}: 6 of 120 points"
  })
}

test "whatever fails, a confirmed close is kept, and its sculpture's number isn't used again" {
  with_server(() => {
    join("ann")
    open_anns_yard()
    reply = simulate(() => ask("ann", "close"))

    log_in("ann-again", "ann")
    arrival = ask("ann-again", "visit ann")
    is_gone = arrival == ann_has_no_yard
    expect is_gone or arrival == "{anns_ballet}: 6 of 120 points"
    if reply == closed { expect is_gone }
    if reply.starts_with("no that couldn't be saved") { expect not is_gone }

    join("bo")
    expect ask("bo", "open sand").starts_with("ok bo's yard, sculpture 3, ")
  })
}
