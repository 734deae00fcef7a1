// What a connection hears of other players' moves.
import tasks
import server/scenarios { kill, move_clock, set_disk_fault, stored_rows, wait, write_bytes }
import ../moves
import ../protocol
import ./steps {
  ask, closed, connect, expect_ok, is_last_line, join, listen, log_in, not_a_guest, open_anns_yard,
  restart_after, save_game, send, with_saved_game, with_server,
}

with scenarios

test "everyone else hears of a move, but never in the middle of a reply" {
  with_server(() => {
    join("ann")
    connect("visitor")
    expect_ok("ann", ["pick 3", "put g5"])
    expect listen("visitor") == "* ann put drainpipe 3 at g5 1: +12, 12 of 123 points\n"
    expect listen("ann") == ""

    (show, _) = tasks.all(
      () => send("visitor", "dance"),
      () => {
        wait(1s)
        ask("ann", "bow")
      },
    )
    heard = show + listen("visitor")
    expect heard.ends_with("""
      ok sculpture 1, The Dustbin Disco: 12 of 123 points
      * ann bowed, and the curtain fell on sculpture 1. Next is Swan Landfill

      """)
  })
}

test "a player hears of a sweep before the reply to a put that came after it" {
  with_server(() => {
    for name in ["ann", "bo"] { join(name) }
    expect_ok("ann", ["pick 3", "put g5"])
    expect_ok("bo", ["pick 1"])
    set_disk_fault(:slow(20ms))
    _ = write_bytes("ann", "bow\n", 0s)
    heard = send("bo", "put e5")
    expect heard.starts_with("* ann bowed, and the curtain fell on sculpture 1.")
    expect heard.ends_with("ok you put tin 1 at e5 1: +6, 6 of 120 points\n")
  })
}

// Returns the moves that a client has been told of, its own among them, each as news would word it.
fn history_heard_by(client: Str) -> List<Text> {
  listen(client)
    .lines()
    .map(line => line.replace("ok you ", "* {client} "))
    .filter(line => line.starts_with("* "))
}

test "however moves interleave, everyone is told of each one once, in the order that they were made" {
  with_server(() => {
    builders: List<(Text, Int, Text)> = [("ann", 3, "g5"), ("bo", 1, "c5"), ("cy", 5, "e5")]
    for (name, id, _) in builders {
      join(name)
      expect_ok(name, ["pick {id}"])
    }

    connect("visitor")
    simulate(only: [], () => {
      _ = tasks.map(builders, ((name, id, spot)) => {
        write_bytes(name, "put {spot}\nlift {id}\nput {spot}\nbow\n", 0s)
      })

      wait(5s)
    })

    history = history_heard_by("visitor")
    expect history.size == 12 and history[11].contains("the curtain fell")
    for (name, _, _) in builders { expect history_heard_by(name) == history }
  })
}

test "a host's bow is news while she waits for a guest, though she wasn't building" {
  with_server(() => {
    for name in ["ann", "bo"] { join(name) }
    expect_ok("ann", ["open disco", "invite bo"])
    expect_ok("bo", ["visit ann", "pick 4", "put c5"])
    connect("visitor")
    expect_ok("visitor", ["visit ann"])
    _ = listen("ann")

    expect send("ann", "bow") == "ok you bowed. Still building: bo\n"
    for client in ["bo", "visitor"] { expect listen(client) == "* ann bowed. Still building: bo\n" }
    expect listen("ann") == ""
    expect ask("ann", "close") == "no your yard can't close yet. Still building: bo"
  })
}

test "a connection that takes a new name has that player's hands, rights and news" {
  with_server(() => {
    join("ann")
    expect_ok("ann", ["open disco", "pick 3", "signup bo rusty-kettle"])
    expect ask("ann", "hand") == "no your hands are empty, so pick something from the cart"
    expect ask("ann", "bow") == not_a_guest

    log_in("ann-again", "ann")
    expect_ok("ann-again", ["visit ann", "put g5"])
    expect listen("ann") == "* ann put drainpipe 3 at g5 1: +12, 12 of 123 points\n"
  })
}

// ## Going from yard to yard

test "a connection hears all of its own yard's news, and none of another's" {
  with_server(() => {
    for name in ["ann", "bo"] { join(name) }
    expect_ok("ann", ["open disco", "pick 1"])
    for client in ["stayer", "follower"] { connect(client) }
    expect_ok("follower", ["visit ann"])
    for _ in 0..55 { expect_ok("ann", ["put g5", "lift 1"]) }

    expect_ok("bo", ["pick 3", "put g5"])
    expect listen("stayer") == "* bo put drainpipe 3 at g5 1: +12, 12 of 123 points\n"
    expect listen("follower")
      == """
        * ann put tin 1 at g5 1: +6, 6 of 123 points
        * ann lifted tin 1: -6, 0 of 123 points

        """.repeat(55)

    // Neither is told what happened before they came, or after they left.
    expect not send("stayer", "visit ann").contains("* ")
    expect not send("follower", "visit").contains("* ")
    expect_ok("ann", ["open ballet"])
    expect listen("stayer") == "* ann began sculpture 3, Swan Landfill\n"
    expect listen("follower") == ""
  })
}

test "the news that a connection is owed comes before it leaves, or visits where it is" {
  line = each("visit", "visit ann", "open sand")
  with_server(() => {
    for name in ["ann", "bo"] { join(name) }
    open_anns_yard()
    expect_ok("bo", ["visit ann"])
    _ = write_bytes("bo", "dance\n{line}\n", 1s)
    expect_ok("ann", ["lift 1"])
    wait(10s)
    heard = listen("bo").lines().filter(said => said.starts_with("* ") or is_last_line(said))
    expect heard.size == 3 and heard[1] == "* ann lifted tin 1: -6, 0 of 120 points"
  })
}

test "whenever a visitor arrives, they hear just the moves that came after what they saw" {
  with_server(() => {
    join("ann")
    expect_ok("ann", ["open disco", "pick 1"])
    connect("visitor")
    simulate(only: [], () => {
      _ = tasks.all(
        () => write_bytes("ann", "put g5\n", 0s),
        () => write_bytes("visitor", "visit ann\n", 0s),
      )
      wait(1s)
    })

    expect listen("visitor").count("6 of 123 points\n") == 1
  })
}

// ## A yard that closes

test "a visitor who stays through a close is in the host's next yard, and hears its news" {
  with_server(() => {
    join("ann")
    expect_ok("ann", ["open disco"])
    connect("visitor")
    expect_ok("visitor", ["visit ann"])
    expect ask("visitor", "close") == "no signup or login first"
    expect ask("ann", "close ann") == "no write it as: close"

    expect_ok("ann", ["close", "open ballet"])
    expect listen("visitor") == "* ann closed the yard\n* ann began sculpture 3, Swan Landfill\n"
    expect ask("visitor", "look") == "ok ann's yard, sculpture 3, Swan Landfill: 0 of 120 points"
  })
}

test "a host hears what they're owed before a close's reply, and then the common yard's news" {
  with_server(() => {
    for name in ["ann", "bo"] { join(name) }
    expect_ok("bo", ["pick 3", "put g5"])
    expect_ok("ann", ["open disco", "invite bo"])
    expect_ok("bo", ["visit ann", "pick 1", "put g5"])
    _ = listen("ann")
    set_disk_fault(:slow(20ms))
    _ = write_bytes("bo", "lift 1\n", 0s)
    expect send("ann", "close") == "* bo lifted tin 1: -6, 0 of 123 points\n{closed}\n"

    _ = listen("bo")
    expect_ok("bo", ["visit", "toss", "lift 3"])
    expect listen("ann") == "* bo lifted drainpipe 3: -12, 0 of 123 points\n"
  })
}

test "a visitor who was watching a dance hears of the close, and much later of the next yard" {
  with_server(() => {
    join("ann")
    expect_ok("ann", ["open disco"])
    connect("visitor")
    expect_ok("visitor", ["visit ann"])
    _ = write_bytes("visitor", "dance\n", 1s)
    expect_ok("ann", ["pick 3", "put g5", "close"])
    wait(6s)
    expect listen("visitor").ends_with("""
      ok ann's yard, sculpture 2, The Dustbin Disco: 0 of 123 points
      * ann put drainpipe 3 at g5 1: +12, 12 of 123 points
      * ann closed the yard

      """)

    wait(10m)
    expect_ok("ann", ["open ballet"])
    expect listen("visitor") == "* ann began sculpture 3, Swan Landfill\n"
  })
}

test "a visitor who takes nearly a minute to read on misses nothing of a closed yard" {
  delay = each(0s, 20s, 40s, 55s)
  with_server(() => {
    join("ann")
    expect_ok("ann", ["open disco"])
    connect("visitor")
    expect_ok("visitor", ["visit ann"])
    wait(delay)
    _ = write_bytes("visitor", "help\n".repeat(200), 0s)
    expect_ok("ann", ["open ballet", "close"])
    wait(58s)
    expect listen("visitor").lines().filter(line => line.starts_with("* "))
      == ["* ann began sculpture 3, Swan Landfill", "* ann closed the yard"]
  })
}

// ## The room that a closed yard's news takes

// Counts the saved rows that are kept under that player's name, in any table.
fn rows_of(name: Str) -> Int { stored_rows().count(row => row.key.contains(name)) }

// Returns `rows_of` a player who has just opened a yard and closed it.
fn rows_of_a_brief_host() -> Int {
  join("brief")
  expect_ok("brief", ["open disco", "close"])
  rows_of("brief")
}

test "five minutes after its close, a busy yard takes no more room than one that was never used" {
  with_server(() => {
    allowed = rows_of_a_brief_host()
    join("ann")
    for _ in 0..100 { expect_ok("ann", ["open disco"]) }
    expect_ok("ann", ["close"])
    expect rows_of("ann") > 100

    wait(5m)
    expect rows_of("ann") <= allowed
  })
}

type Opens = Int where 1 <= it <= 12
type Seconds = Int where 1 <= it <= 310
type Happening = opens(Opens) | close | pause(Seconds) | crash | clock_set_back
type Happenings = List<Happening> where it.size <= 8

test "whatever follows a close, its room is given back in five minutes, and a visitor hears it all" (
  happenings: Happenings,
) {
  with_server(() => {
    allowed = rows_of_a_brief_host()
    join("ann")
    expect_ok("ann", ["open disco", "open disco", "open disco"])
    connect("visitor")
    expect_ok("visitor", ["visit ann"])

    // For each close, how many moves had been made by then, and how long ago it was.
    var closes = List<(Int, Duration)>(), made = 3, sculpture = 5, is_open = true, can_hear = true
    for happening in [Happening.close] + happenings + [Happening.pause(300)] {
      var news = ""
      match happening {
        :opens(count) => for _ in 0..count {
          expect_ok("ann", ["open ballet"])
          made += 1
          sculpture += 1
          is_open = true
          news.add("* ann began sculpture {sculpture}, Swan Landfill\n")
        }
        :close => if is_open {
          expect_ok("ann", ["close"])
          made += 1
          is_open = false
          closes.push((made, 0s))
          news.add("* ann closed the yard\n")
        }
        :pause(seconds) => {
          wait(1s * seconds)
          for edit earlier in closes { earlier.1 = earlier.1 + 1s * seconds }
        }
        :crash => {
          restart_after(kill, returning: ["ann"])
          can_hear = false
          for edit earlier in closes { earlier.1 = 0s }
        }
        :clock_set_back => move_clock(-24h)
      }

      if can_hear { expect listen("visitor") == news }
      if closes.last_where(((_, age)) => age >= 5m) is some((made_by_then, _)) {
        expect rows_of("ann") <= allowed + made - made_by_then + if is_open { 1 } else { 0 }
      }
    }
  })
}

// Every host has closed a yard, and host1 has opened another.
fn save_closed_yards() {
  now = Clock.now()
  save_game(game => {
    for i in 1..=250 {
      for move in [protocol.Move.open(:sand), :open(:sand), :open(:sand), :close] {
        _ = moves.play(edit game, "host{i}", :common, move, now, :tin)
      }
    }

    _ = moves.play(edit game, "host1", :common, :open(:disco), now, :tin)
  })
}

test "a saved game's closed yards give back their room, even if the disk is full at first" {
  with_saved_game(save_closed_yards, () => {
    set_disk_fault(:full)
    wait(90s)
    set_disk_fault(:ok)
    wait(210s)
    expect rows_of("host") <= 250 * 2

    connect("visitor")
    expect ask("visitor", "visit host1").starts_with("ok host1's yard, sculpture 752, ")
  })
}
