// Opening a yard, visiting one, and who may build there.
import tasks
import server/scenarios { checkpoint, move_clock, power_loss, set_disk_fault, wait }
import ../players { Account }
import ./steps {
  anns_ballet, ask, connect, expect_ok, join, listen, log_in, not_a_guest, open_anns_yard,
  restart_after, save_game, send, wait_until, with_saved_game, with_server,
}

with scenarios

// ## Opening and visiting

test "a player opens a yard, and builds and looks there" {
  with_server(() => {
    join("ann")
    expect_ok("ann", ["pick 3", "put g5"])
    opened = send("ann", "open ballet")
    expect opened.ends_with("{anns_ballet}: 0 of 120 points\n") and opened == send("ann", "look")
    expect ask("ann", "lift 3") == "no piece 3 isn't in the yard"

    expect_ok("ann", ["pick 1"])
    expect ask("ann", "preview e5") == "ok at e5 1 it would score +6"
    expect ask("ann", "put e5") == "ok you put tin 1 at e5 1: +6, 6 of 120 points"
    expect ask("ann", "dance") == "{anns_ballet}: 6 of 120 points"
    expect ask("ann", "why e 1").ends_with("is dark") and ask("ann", "why g 1").ends_with("is lit")
    expect ask("ann", "plan") == "ok the yard has 1 piece"
    expect send("ann", "plan 1").contains("ann's tin 1, at e5")

    expect ask("ann", "open tango") == "no the dances are disco, ballet and sand"
    connect("visitor")
    expect ask("visitor", "open sand") == "no signup or login first"
    expect ask("visitor", "look") == "ok sculpture 1, The Dustbin Disco: 12 of 123 points"
  })
}

test "anyone may visit a yard, which answers as look does" {
  with_server(() => {
    for name in ["ann", "bo"] { join(name) }
    open_anns_yard()
    expect ask("ann", "visit") == "ok sculpture 1, The Dustbin Disco: 12 of 123 points"
    expect ask("ann", "lift 1") == "no piece 1 isn't in the yard"
    expect ask("ann", "visit bo") == "no bo has no yard"

    connect("visitor")
    arrival = send("visitor", "visit ANN")
    expect arrival.ends_with("{anns_ballet}: 6 of 120 points\n")
    expect ask("visitor", "visit zed") == "no zed has no yard"
    expect ask("visitor", "visit a*b").starts_with("no a name is")
    expect send("visitor", "look") == arrival
  })
}

test "signing in doesn't move a connection, and nor does an open that's refused" {
  with_server(() => {
    join("ann")
    expect_ok("ann", ["open ballet", "pick 1", "put e5"])
    log_in("ann-again", "ann")
    expect ask("ann-again", "open sand") == "no your yard isn't empty"
    expect ask("ann-again", "look") == "ok sculpture 1, The Dustbin Disco: 0 of 123 points"

    expect ask("ann", "signup bo bo-password") == "ok welcome, bo"
    set_disk_fault(:full)
    expect ask("ann", "open sand") == "no that couldn't be saved, so try again later"
    expect ask("ann", "look") == "{anns_ballet}: 6 of 120 points"
  })
}

test "a piece is carried between yards, which compete for the same places" {
  with_server(() => {
    join("ann")
    expect_ok("ann", ["open disco", "pick 3", "put g5", "lift 3", "visit", "put g5"])

    best = send("ann", "best")
    expect best.starts_with("""
      The Dustbin Disco, out of 123 points
         12  sculpture 2, 2027-03-01, by ann
         12  sculpture 1, 2027-03-01, by ann
      Swan Landfill
      """)
    expect ask("ann", "open ballet").starts_with("ok ann's yard, sculpture 3, ")
    expect ask("ann", "replay 2").starts_with("ok The Dustbin Disco, 12 points: sculpture 2,")
    expect send("ann", "best") == best
  })
}

test "a piece that's put in two yards at once goes into one, and it all outlasts a crash" {
  with_server(() => {
    for name in ["ann", "bo"] { join(name) }
    expect_ok("ann", ["open disco", "invite bo", "pick 3"])
    log_in("ann-again", "ann")
    replies =
      simulate(only: [], () => tasks.map(["ann", "ann-again"], client => ask(client, "put g5")))
    expect replies.sorted() == [
      "no your hands are empty, so pick something from the cart",
      "ok you put drainpipe 3 at g5 1: +12, 12 of 123 points",
    ]

    restart_after(power_loss, returning: ["bo"])
    for i, line in ["visit ann", "visit"] {
      points = if replies[i].starts_with("ok") { 12 } else { 0 }
      expect ask("bo", line).ends_with(": {points} of 123 points")
    }

    expect_ok("bo", ["visit ann", "pick 1", "put c5"])
    expect ask("bo", "open sand").starts_with("ok bo's yard, sculpture 3, ")
  })
}

// ## Guests

test "a stranger may handle junk in my yard, but is told first of all that they can't build" {
  with_server(() => {
    for name in ["ann", "bo"] { join(name) }
    open_anns_yard()
    expect_ok("bo", ["visit ANN"])
    for line in ["put e5", "lift 99", "bow"] { expect ask("bo", line) == not_a_guest }

    expect ask("bo", "pick 2") == "ok you hold pipe 2"
    for line in ["put e5", "put a9", "lift 1", "bow"] { expect ask("bo", line) == not_a_guest }
    expect ask("bo", "preview e5") == "ok at e5 3 it would score -1"
    expect_ok("bo", ["turn", "toss"])

    move_clock(30m)
    for line in ["lift 1", "bow"] { expect ask("bo", line) == not_a_guest }
    expect ask("ann", "look") == "{anns_ballet}: 6 of 120 points"
  })
}

test "a guest may build, and once uninvited keeps their piece for the rest of their half hour there" {
  with_server(() => {
    for name in ["ann", "bo", "cy"] { join(name) }
    open_anns_yard()
    expect_ok("bo", ["visit ann", "pick 2"])
    for line in ["invite bo", "invite zed", "uninvite zed"] {
      expect ask("bo", line) == "no open a yard first"
    }

    expect_ok("ann", ["visit"])
    for line in ["invite zed", "uninvite zed"] {
      expect ask("ann", line) == "no there's no such player"
    }

    expect ask("ann", "uninvite cy") == "ok your guests: nobody"
    expect ask("ann", "invite cy") == "ok your guests: cy"
    for line in ["invite BO", "invite ann", "invite bo", "uninvite ann"] {
      expect ask("ann", line) == "ok your guests: bo, cy"
    }

    expect listen("bo") == ""
    expect ask("bo", "put e5") == "ok you put pipe 2 at e5 3: -1, 5 of 120 points"

    since = checkpoint()
    expect ask("ann", "uninvite bo") == "ok your guests: cy"
    expect ask("bo", "lift 2") == not_a_guest
    expect_ok("ann", ["visit ann"])
    expect ask("ann", "lift 2") == "no that's bo's piece, and bo is still building"
    expect ask("ann", "lift 1") == "no that would bring down piece 2, which is bo's"

    wait_until(since, 20m)
    expect_ok("bo", ["visit", "pick 5", "put c5"])
    expect ask("ann", "lift 2") == "no that's bo's piece, and bo is still building"
    wait(11m)
    expect ask("ann", "lift 2") == "ok you lifted pipe 2: +1, 6 of 120 points"
  })
}

fn save_many_players() {
  save_game(game => {
    for i in 10..=60 { game.add_account("p{i}", Account { password_hash: "" }) }
  })
}

test "a yard has room for 50 guests" {
  with_saved_game(save_many_players, () => {
    join("ann")
    expect_ok("ann", ["open sand"])
    for i in reverse 10..60 { expect_ok("ann", ["invite p{i}"]) }
    expect ask("ann", "invite p60") == "no a yard has room for 50 guests"
    expect ask("ann", "invite zed") == "no there's no such player"

    everyone = List.filled_by(50, i => "p{10 + i}").join(", ")
    for line in ["invite p10", "invite ann", "uninvite p60"] {
      expect ask("ann", line) == "ok your guests: {everyone}"
    }

    expect_ok("ann", ["uninvite p10"])
    expect ask("ann", "invite p60").ends_with("p59, p60")
  })
}

test "guests outlast a sweep and an open, and a guest's invitations are to their own yard" {
  with_server(() => {
    for name in ["ann", "bo", "cy"] { join(name) }
    expect_ok("ann", ["open sand", "invite bo", "open ballet"])
    expect_ok("bo", ["open disco", "visit ann"])
    expect ask("bo", "invite cy") == "ok your guests: cy"
    expect_ok("bo", ["pick 1", "put e5"])
    expect ask("bo", "bow").ends_with("fell on sculpture 3. Next is The Scrapyard Sand Dance")
    expect_ok("bo", ["pick 2", "put e5"])

    expect_ok("cy", ["visit ann"])
    expect ask("cy", "bow") == not_a_guest
  })
}

test "a put that races an uninvite is either in before its reply, or refused" {
  with_server(() => {
    for name in ["ann", "bo"] { join(name) }
    expect_ok("ann", ["open disco", "invite bo"])
    expect_ok("bo", ["visit ann", "pick 3"])
    (heard, put) = simulate(only: [], () => {
      tasks.all(() => send("ann", "uninvite bo"), () => ask("bo", "put g5"))
    })

    news = "* bo put drainpipe 3 at g5 1: +12, 12 of 123 points\n"
    expect heard + listen("ann")
      == "{if put == not_a_guest { "" } else { news }}ok your guests: nobody\n"
  })
}

// ## Numbers, and the list of yards

test "opens and sweeps share the server's numbers, and yards lists what each yard is on" {
  with_server(() => {
    connect("visitor")
    expect ask("visitor", "yards") == "ok 1 yard in all"

    for name in ["ann", "bo", "cy"] { join(name) }
    expect ask("ann", "open sand").starts_with("ok ann's yard, sculpture 2, ")
    expect ask("bo", "open sand").starts_with("ok bo's yard, sculpture 3, ")
    expect_ok("cy", ["pick 3", "put g5", "bow"])
    expect_ok("ann", ["pick 1", "put d5"])
    expect ask("ann", "open disco") == "no your yard isn't empty"
    expect_ok("ann", ["bow"])
    expect ask("ann", "look") == "ok ann's yard, sculpture 5, The Dustbin Disco: 0 of 123 points"
    expect_ok("ann", ["open ballet"])
    expect send("ann", "yards") == """
        the common yard, sculpture 4, Swan Landfill: 0 of 120 points
        ann's yard, sculpture 6, Swan Landfill: 0 of 120 points
        bo's yard, sculpture 3, The Scrapyard Sand Dance: 0 of 122 points
      ok 3 yards in all

      """
  })
}

test "of several who open a yard or sweep one at once, each gets a number of their own" {
  with_server(() => {
    lines = [("ann", "bow"), ("bo", "open sand"), ("cy", "open sand"), ("di", "open disco")]
    for (name, _) in lines { join(name) }
    expect_ok("ann", ["pick 3", "put g5"])
    _ = simulate(only: [], () => tasks.map(lines, ((name, line)) => ask(name, line)))
    numbers = lines.map(((name, _)) => {
      ask(name, "look").replace(",", "").words().filter_map(word => word.to_int())[0]
    })

    expect numbers.sorted() == [2, 3, 4, 5]
  })
}

test "whatever fails, a confirmed open or uninvite is kept, and no number is used again" {
  line = each("open ballet", "uninvite bo")
  with_server(() => {
    for name in ["ann", "bo"] { join(name) }
    expect_ok("ann", ["open disco", "invite bo"])
    reply = simulate(() => ask("ann", line))

    log_in("bo-again", "bo")
    has_opened = ask("bo-again", "visit ann").starts_with("ok ann's yard, sculpture 3, Swan")
    is_shut_out = ask("bo-again", "bow") == not_a_guest
    is_done = if line == "open ballet" { has_opened } else { is_shut_out }
    if reply.starts_with("ok") { expect is_done }
    if reply.starts_with("no that couldn't be saved") { expect not is_done }
    expect ask("bo-again", "open sand").contains("sculpture {if has_opened { 4 } else { 3 }},")
  })
}

test "only an open, a put, a lift or a bow that succeeds moves a yard up, whatever the clock says" {
  with_server(() => {
    for name in ["ann", "bo"] { join(name) }
    for (line, answer, goes_first) in [
      ("open sand", "ok", true),
      ("bow", "no", false),
      ("pick 1", "ok", false),
      ("put e5", "ok", true),
      ("open sand", "no", false),
      ("invite bo", "ok", false),
      ("uninvite bo", "ok", false),
      ("lift 1", "ok", true),
      ("put e5", "ok", true),
      ("bow", "ok", true),
    ] {
      expect_ok("bo", ["open disco"])
      move_clock(-1h)
      expect ask("ann", line).starts_with(answer)
      expect send("bo", "yards").lines()[1].starts_with("  ann's") == goes_first
    }

    listing = send("bo", "yards")
    restart_after(power_loss)
    connect("visitor")
    expect send("visitor", "yards") == listing
  })
}
