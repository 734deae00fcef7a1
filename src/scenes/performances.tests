// The best performances, and the animation.
import server/scenarios { checkpoint, kill, power_loss }
import ./steps { ask, connect, expect_ok, join, restart_after, send, with_server }

with scenarios

// Expects sculpture 1 to lead `best` with that score and those names, and `replay` to agree.
fn expect_credits(client: Str, score: Int, names: Str) {
  credits = "sculpture 1, 2027-03-01, by {names}"
  expect send(client, "best").lines().any(line => line.trim() == "{score}  {credits}")
  expect ask(client, "replay 1") == "ok The Dustbin Disco, {score} points: {credits}"
}

test "a sculpture is preserved at its best, through a wrecking, a sweep and a power failure" {
  with_server(() => {
    for name in ["bo", "ann"] { join(name) }
    expect_ok("ann", ["pick 3", "put g5"])
    expect_ok("bo", ["pick 4", "put c5", "lift 4", "put a1", "bow"])
    expect ask("ann", "bow").starts_with("ok you bowed, and the curtain fell")

    restart_after(power_loss)
    connect("visitor")
    expect send("visitor", "best") == """
      The Dustbin Disco, out of 123 points
         23  sculpture 1, 2027-03-01, by ann, bo
      Swan Landfill, out of 120 points
        nobody has danced it yet
      The Scrapyard Sand Dance, out of 122 points
        nobody has danced it yet
      ok replay a sculpture's number to see it dance

      """

    replay = send("visitor", "replay 1")
    expect replay.contains("|    ##########    |")
    expect replay.ends_with(
      "ok The Dustbin Disco, 23 points: sculpture 1, 2027-03-01, by ann, bo\n"
    )
    expect ask("visitor", "replay 2") == "no sculpture 2 isn't among the best"
  })
}

test "a builder stays among the best when someone else lifts their piece and improves on it" {
  with_server(() => {
    for name in ["eve", "ann"] { join(name) }
    expect_ok("eve", ["pick 1", "put e5"])
    expect_ok("ann", ["pick 3", "put g5", "bow"])
    expect_credits("eve", 8, "eve, ann")

    expect_ok("eve", ["lift 3", "put g5", "pick 4", "put c5"])
    expect_credits("eve", 19, "eve, ann")
    expect send("eve", "why g 1").contains("eve's drainpipe 3")

    restart_after(kill, returning: ["eve"])
    expect_ok("eve", ["lift 1"])
    expect_credits("eve", 23, "eve, ann")
  })
}

test "a builder who takes back their piece keeps their place in the names, and newcomers follow" {
  with_server(() => {
    for name in ["eve", "ann", "bo"] { join(name) }
    expect_ok("eve", ["pick 1", "put c5"])
    expect_ok("ann", ["pick 3", "put g5"])
    expect_ok("eve", ["lift 1"])
    expect_ok("bo", ["pick 4", "put c5"])
    expect_credits("bo", 23, "eve, ann, bo")
  })
}

test "a builder isn't named for a piece that was never there when the best score rose" {
  with_server(() => {
    for name in ["eve", "ann", "bo"] { join(name) }
    expect_ok("ann", ["pick 3", "put g5"])
    expect_ok("eve", ["pick 1", "put e5", "lift 1"])
    expect_ok("bo", ["pick 4", "put c5"])
    expect_credits("bo", 23, "ann, bo")
  })
}

test "the lamps light up in turn, half a second apart, and each shows its own wall's shadow" {
  with_server(() => {
    join("ann")
    expect_ok("ann", ["pick 5", "put b4"])
    since = checkpoint()
    lines = send("ann", "dance").lines().map(line => copy line)
    expect 6_000 <= checkpoint().at - since.at < 6_500
    expect lines.size == 12 * 15 + 1

    // The boot is at b4 1, c4 1 and b4 2.
    bar = [
      ("   (O)   .    .     north wall", "|  ##              |", "|  ####            |"),
      ("    .   (O)   .     east wall", "|          ##      |", "|          ##      |"),
      ("    .    .   (O)    corner wall", "|            ##    |", "|          ####    |"),
    ]
    for i in 0..12 {
      frame = lines[i * 15..]
      (heading, upper, lower) = bar[i % 3]
      expect frame[1] == heading and frame[12] == upper and frame[13] == lower
    }
  })
}
