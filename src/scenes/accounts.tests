// Signing up and logging in.
import tasks
import server/account
import server/scenarios {
  checkpoint, count_writes_containing, power_loss, send_sigterm, set_disk_fault, wait, write_bytes,
}
import ../players { Account }
import ../refusal { Refusal }
import ./steps {
  ask, connect, expect_ok, join, listen, log_in, restart_after, save_game, wait_until,
  with_saved_game, with_server,
}

with scenarios

const own_name = "no a password mustn't be your name"
const weak_password = "no a password needs 8 characters or more, and mustn't be a common one"
const too_many_sign_ups = "no too many sign-ups from this address, so wait up to an hour"

// ## Names and passwords

test "a name has to be plain, and a password long enough" {
  with_server(() => {
    connect("new")
    for name in ["9lives", "a*b", "abcdefghijklmnopq", "zoë"] {
      expect ask("new", "signup {name} long-enough").starts_with("no a name is")
    }

    expect ask("new", "signup ann short").starts_with("no a password needs")
    expect ask("new", "signup ann") == "no write it as: signup NAME PASSWORD"
  })
}

test "a password needs 8 characters, and can't be a common one" {
  with_server(() => {
    connect("new")
    for weak in ["kettle7", "kéttlé7", "password", "12345678"] {
      expect ask("new", "signup ann {weak}").starts_with("no a password needs")
    }

    expect ask("new", "signup ann kettle78") == "ok welcome, ann"
  })
}

test "a password can't be the name, which stays free, and the other refusals come first" {
  with_server(() => {
    connect("new")
    expect ask("new", "signup margarethe MARGARETHE") == own_name
    expect ask("new", "pick 1") == "no signup or login first"
    expect ask("new", "signup margarethe margarethe-kettle") == "ok welcome, margarethe"
    expect ask("new", "signup margarethe margarethe") == "no that name is taken"
    for name in ["cy", "password"] { expect ask("new", "signup {name} {name}") == weak_password }

    expect ask("new", "signup 9margarethe 9margarethe").starts_with("no a name is")
  })
}

// A password is hashed in its normal form, where the Kelvin sign is a K.
type Case = lower | upper | kelvin
type Symbol = Int where 0 <= it < 36
type Spelling = List<(Symbol, Case)> where 6 <= it.size <= 14

fn in_case(symbol: Str, case: Case) -> Text {
  match case {
    :lower => symbol
    :kelvin if symbol == "k" => "\u{212a}"
    :upper | :kelvin => symbol.upper_ascii()
  }
}

test "no way of writing a name can be its password, and the connection stays as it was" (
  first: Case,
  rest: Spelling,
) {
  // No common password begins with "kq".
  name = "kq" + rest.map(((symbol, _)) => symbol.to_radix(36, 1)).join("")
  password = "{in_case("k", first)}q"
    + rest.map(((symbol, case)) => in_case(symbol.to_radix(36, 1), case)).join("")
  with_server(() => {
    join("ann")
    expect_ok("ann", ["pick 1"])
    expect ask("ann", "signup {name.upper_ascii()} {password}") == own_name
    expect ask("ann", "hand") == "ok you hold tin 1"
    expect ask("ann", "login {name} {password}") == "no that's the wrong name or password"
  })
}

test "a refused sign-up leaves a connection with the name that it had" {
  with_server(() => {
    for player in ["ann", "bo"] { join(player) }
    expect_ok("ann", ["pick 3", "put g5"])
    expect ask("bo", "signup ann bo-password") == "no that name is taken"
    expect ask("bo", "lift 3") == "no that's ann's piece, and ann is still building"

    expect ask("bo", "login ann ann-password") == "ok welcome back, ann"
    expect ask("bo", "lift 3").starts_with("ok you lifted")
  })
}

test "of two who sign up with one name at once, only one gets it" {
  with_server(() => {
    for i in 0..2 { connect("new-{i}") }
    replies =
      simulate(only: [], () => tasks.map_index(2, i => ask("new-{i}", "signup ann secret-no-{i}")))
    expect replies.sorted() == ["no that name is taken", "ok welcome, ann"]
  })
}

fn save_all_but_one_player() {
  save_game(game => {
    for i in 2..=100_000 { game.add_account("p{i}", Account { password_hash: "" }) }
  })
}

test "a name that was just taken, or a full server, is told before a password that's the name" {
  with_saved_game(save_all_but_one_player, () => {
    for client in ["first", "second"] { connect(client) }

    // The first account is still being saved, so the second sign-up begins with its name free.
    set_disk_fault(:slow(500ms))
    _ = write_bytes("first", "signup margarethe rusty-kettle\n", 0s)
    expect ask("second", "signup margarethe margarethe") == "no that name is taken"
    expect listen("first") == "ok welcome, margarethe\n"

    expect ask("second", "signup latecomer1 latecomer1") == "no there's no room for more players"
  })
}

// ## Logging in

test "a name outlasts a power failure, and only its password opens it" {
  with_server(() => {
    join("ann")
    restart_after(power_loss)

    connect("thief")
    expect ask("thief", "signup ANN another-password") == "no that name is taken"
    reply = write_bytes("thief", "login ann another-password\nhelp\n", 5s)
    expect reply.bytes() == "no that's the wrong name or password\n" and reply.is_closed()

    log_in("ann-again", "ann")
    expect count_writes_containing("ann-password") == 0
  })
}

test "a password opens nobody else's name, and an unknown name gets the same refusal" {
  name = each("ann", "nobody")
  with_server(() => {
    for player in ["ann", "bo"] { join(player) }
    reply = write_bytes("bo", "login {name} bo-password\npick 1\n", 5s)
    expect reply.bytes() == "no that's the wrong name or password\n" and reply.is_closed()
  })
}

test "after five wrong passwords, even the right one has to wait" {
  with_server(() => {
    join("ann")
    for i in 0..6 { connect("try-{i}") }
    for i in 0..5 {
      expect ask("try-{i}", "login ann wrong-{i}") == "no that's the wrong name or password"
    }

    expect ask("try-5", "login ann ann-password") == "no the server is busy, so try again soon"
    wait(2s)
    expect ask("try-5", "login ann ann-password") == "ok welcome back, ann"
  })
}

fn save_margarethe() {
  password_hash = account.hash("margarethe")
  save_game(game => game.add_account("margarethe", Account { password_hash }))
}

test "an older account whose password is its name still logs in" {
  with_saved_game(save_margarethe, () => {
    connect("back")
    expect ask("back", "login margarethe margarethe") == "ok welcome back, margarethe"
  })
}

// ## An address's 60 sign-ups

test "a class at one address all get in, though each tries a short and a common password first" {
  with_server(() => {
    for i in 1..=30 {
      kid = "kid{i}"
      connect(kid)
      for weak in ["cat", "password"] { expect ask(kid, "signup {kid} {weak}") == weak_password }
      expect ask(kid, "signup {kid} rusty-kettle") == "ok welcome, {kid}"
    }
  })
}

test "short passwords leave an address all 60 sign-ups, and the limit says how long to wait" {
  with_server(() => {
    connect("new")
    for _ in 0..100 { expect ask("new", "signup zed x") == weak_password }
    for i in 1..=60 {
      expect ask("new", "signup p{i} p{i}-password") == "ok welcome, p{i}"
    }

    for password in ["rusty-kettle", "x"] {
      expect ask("new", "signup cy {password}") == too_many_sign_ups
    }

    log_in("p1", "p1")
    wait(61m)
    connect("late")
    expect ask("late", "signup cy rusty-kettle") == "ok welcome, cy"
  })
}

test "an address may try 60 sign-ups an hour, and its players can still log in" {
  with_server(() => {
    since = checkpoint()
    join("ann")
    connect("new")
    for _ in 0..58 {
      expect ask("new", "signup margarethe margarethe") == own_name
    }

    join("bo")

    connect("late")
    expect ask("late", "signup cy cy-password") == too_many_sign_ups
    log_in("ann-again", "ann")

    wait_until(since, 59m)
    expect ask("late", "signup cy cy-password") == too_many_sign_ups
    wait(2m)
    expect ask("late", "signup cy cy-password") == "ok welcome, cy"
  })
}

test "a sign-up whose password is its name counts as a try, and the limit is told first" {
  with_server(() => {
    connect("new")
    for _ in 0..60 {
      expect ask("new", "signup margarethe margarethe") == own_name
    }

    expect ask("new", "signup margarethe margarethe") == too_many_sign_ups
  })
}

test "a restart gives an address another 60 sign-ups" {
  with_server(() => {
    connect("early")
    for i in 1..=60 { expect_ok("early", ["signup p{i} rusty-kettle"]) }
    expect ask("early", "signup cy rusty-kettle") == too_many_sign_ups

    restart_after(send_sigterm)
    connect("late")
    expect ask("late", "signup cy rusty-kettle") == "ok welcome, cy"
    for i in 2..=60 { expect_ok("late", ["signup q{i} rusty-kettle"]) }
    expect ask("late", "signup di rusty-kettle") == too_many_sign_ups
  })
}

type Try = proper | short | common | own_name | taken_name | bad_name
type Repeats = Int where 1 <= it <= 40
type Tries = List<(Try, Repeats)> where it.size <= 4

test "whatever an address tries, just its proper sign-ups and its names as passwords count" (
  tries: Tries,
) {
  with_server(() => {
    join("ann")
    var counted = 1, nth = 0

    // The last run finds out how many are left.
    for (kind, repeats) in tries + [(Try.proper, 40), (Try.proper, 20)] {
      var lines = "", expected = ""
      for _ in 0..repeats {
        nth += 1
        name = "newcomer{nth}"
        (words, reply) = match kind {
          :proper => ("{name} rusty-kettle", "ok welcome, {name}")
          :short => ("{name} cat", "{weak_password}")
          :common => ("{name} password", "{weak_password}")
          :own_name => ("{name} {name}", "{own_name}")
          :taken_name => ("ann cat", "no that name is taken")
          :bad_name => ("9lives cat", "no {Refusal.bad_name.message()}")
        }

        is_shut_out = counted == 60 and kind is not (:taken_name | :bad_name)
        if not is_shut_out and kind is :proper | :own_name { counted += 1 }
        lines.add("signup {words}\n")
        expected.add(if is_shut_out { "{too_many_sign_ups}\n" } else { "{reply}\n" })
      }

      expect write_bytes("ann", lines, 1s).bytes().utf8_lossy() == expected
    }
  })
}

test "of several who try for an address's last two sign-ups at once, two with good passwords get in" {
  with_server(() => {
    connect("early")
    _ = write_bytes("early", "signup margarethe margarethe\n".repeat(58), 1s)
    passwords = ["cat", "rusty-kettle", "password", "rusty-kettle", "rusty-kettle"]
    for i in 0..5 { connect("new-{i}") }
    replies = simulate(only: [], () => {
      tasks.map_index(5, i => ask("new-{i}", "signup p{i} {passwords[i]}"))
    })

    expect replies.count(reply => reply.starts_with("ok welcome")) == 2
    for i, reply in replies {
      expect reply == too_many_sign_ups
        or reply == if passwords[i] == "rusty-kettle" { "ok welcome, p{i}" } else { weak_password }
    }
  })
}
