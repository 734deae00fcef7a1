// A player's 120 moves a minute. The limit on picks is in cart.tests.
import server/scenarios { checkpoint, wait }
import ./steps {
  ann_has_no_yard, ask, connect, expect_ok, join, log_in, nothing_to_close, too_fast, wait_until,
  with_server,
}

with scenarios

test "a player may make 120 moves in any minute, on however many connections" {
  with_server(() => {
    for name in ["ann", "bo"] { join(name) }
    log_in("ann-again", "ann")
    since = checkpoint()
    expect ask("ann", "pick 1") == "ok you hold tin 1"
    for _ in 0..59 { expect ask("ann", "turn") == "ok you hold tin 1" }
    for _ in 0..60 {
      expect ask("ann-again", "lift 9") == "no piece 9 isn't in the yard"
    }

    expect ask("ann", "toss") == too_fast
    expect ask("ann", "hand") == "ok you hold tin 1"
    expect ask("bo", "pick 2") == "ok you hold pipe 2"

    wait_until(since, 59s)
    expect ask("ann-again", "toss") == too_fast
    wait(2s)  // A move can count for up to a second longer, since they're counted in batches.
    expect ask("ann", "toss") == "ok you toss tin 1 over the fence"
  })
}

test "opening, inviting and uninviting count as moves, and visiting doesn't" {
  with_server(() => {
    join("ann")
    lines = ["open sand", "invite ann", "uninvite ann"]
    for _ in 0..40 {
      expect_ok("ann", lines)
      expect_ok("ann", ["visit"])
    }

    for line in lines { expect ask("ann", line) == too_fast }
    expect ask("ann", "visit ann").starts_with("ok ann's yard, sculpture 41, ")

    connect("visitor")
    for line in lines { expect ask("visitor", line) == "no signup or login first" }
  })
}

test "a close counts as a move even if it's refused, unless it's badly written" {
  with_server(() => {
    join("ann")
    for _ in 0..39 {
      expect_ok("ann", ["open sand", "close"])
      expect ask("ann", "close") == nothing_to_close
      expect ask("ann", "close now") == "no write it as: close"
    }

    expect_ok("ann", ["open sand", "close", "open sand"])
    expect ask("ann", "close") == too_fast
    expect ask("ann", "look").starts_with("ok ann's yard, sculpture 42, ")
  })
}

test "a badly written move is told so ahead of the limit, and the limit ahead of a closed yard" {
  with_server(() => {
    for name in ["ann", "bo"] { join(name) }
    expect_ok("ann", ["open disco"])
    expect_ok("bo", ["visit ann"])
    expect_ok("ann", ["close"])
    for _ in 0..120 { expect ask("bo", "bow") == ann_has_no_yard }

    expect ask("bo", "bow") == too_fast
    expect ask("bo", "bow now") == "no write it as: bow"
    expect ask("bo", "look") == ann_has_no_yard
  })
}
