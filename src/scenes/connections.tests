// What a connection may send, and what ends it.
import server/scenarios { checkpoint, send_sigterm, wait, write_bytes }
import ./steps { ask, connect, expect_ok, is_last_line, join, listen, wait_until, with_server }

with scenarios

// ## Lines

test "a first line that isn't a command closes the connection, and a later one doesn't" {
  with_server(() => {
    connect("stranger")
    reply = write_bytes("stranger", "EHLO there\nsignup ann ann-password\n", 1s)
    expect reply.bytes() == "no there's no such command, so connect again and try help\n"
    expect reply.is_closed()

    join("ann")
    expect ask("ann", "hlep") == "no there's no such command, so try help"
    expect ask("ann", "HELP\r") == "ok"
    expect write_bytes("ann", "quit\n", 1s).is_closed()
  })
}

test "a blank line gets no reply, even as the first" {
  with_server(() => {
    connect("visitor")
    expect write_bytes("visitor", "\n \r\nquit\n", 1s).bytes() == "ok goodbye\n"
  })
}

test "a line may have 256 bytes, and a longer one closes the connection" {
  ending = each("\n", "\r\n")
  with_server(() => {
    connect("visitor")
    expect write_bytes("visitor", "help".pad_end(256) + ending, 1s).bytes().ends_with("\nok\n")
    reply = write_bytes("visitor", "help".pad_end(257) + ending, 1s)
    expect reply.bytes() == "no that line is too long\n" and reply.is_closed()
  })
}

test "a line may take ten minutes to type, and no longer" {
  with_server(() => {
    connect("typist")
    _ = write_bytes("typist", "he", 0s)
    wait(9m)
    expect ask("typist", "lp") == "ok"

    _ = write_bytes("typist", "he", 0s)
    wait(11m)
    expect write_bytes("typist", "", 1s).is_closed()
  })
}

// ## Quiet and stalled clients

test "an hour of silence closes a connection, even if it hears news meanwhile" {
  with_server(() => {
    join("ann")
    connect("visitor")
    since = checkpoint()
    wait(40m)
    expect_ok("ann", ["pick 3", "put g5"])

    wait_until(since, 59m)
    expect listen("visitor") == "* ann put drainpipe 3 at g5 1: +12, 12 of 123 points\n"

    wait(2m)
    goodbye = write_bytes("visitor", "", 1s)
    expect goodbye.bytes() == "* you've been quiet for a long time, so goodbye\n"
    expect goodbye.is_closed()
    expect_ok("ann", ["look"])
  })
}

test "a client that stops reading doesn't hold up the others" {
  with_server(() => {
    join("ann")
    connect("stalled")
    _ = write_bytes("stalled", "look\n".repeat(200), 0s)
    since = checkpoint()
    expect_ok("ann", ["pick 3", "put g5"])
    expect checkpoint().at - since.at < 1000
  })
}

test "a client that reads nothing for a minute is dropped" {
  pause = each(50s, 70s)
  with_server(() => {
    connect("stalled")
    _ = write_bytes("stalled", "look\n".repeat(200), 0s)
    wait(pause)
    replies = listen("stalled").lines().count(line => is_last_line(line))
    expect (replies == 200) == (pause < 1m)
  })
}

// ## Shutdowns

test "a shutdown doesn't wait for an idle player" {
  with_server(() => {
    join("ann")
    since = checkpoint()
    send_sigterm()
    expect since.exit_codes() == [0]
    expect checkpoint().at - since.at < 1000
  })
}

test "a shutdown cuts a dance short" {
  with_server(() => {
    connect("visitor")
    _ = write_bytes("visitor", "dance\n", 1s)
    since = checkpoint()
    send_sigterm()
    expect since.exit_codes() == [0]
    expect checkpoint().at - since.at < 1000
  })
}

test "a shutdown doesn't wait for dances that a visitor has lined up" {
  with_server(() => {
    connect("visitor")
    _ = write_bytes("visitor", "dance\n".repeat(12), 1s)
    since = checkpoint()
    send_sigterm()
    expect checkpoint().at - since.at < 1000
    expect listen("visitor").ends_with("* the yard is closing\n")
  })
}

test "a shutdown promptly answers whatever is lined up behind a dance, and says goodbye" {
  line = each("look", "turn", "bow", "login ann ann-password", "help", "replay 1", "dance")
  with_server(() => {
    join("ann")
    expect_ok("ann", ["pick 3", "put g5"])
    _ = write_bytes("ann", "dance\n" + "{line}\n".repeat(10), 1s)
    since = checkpoint()
    send_sigterm()
    expect since.exit_codes() == [0] and checkpoint().at - since.at < 1000

    heard = listen("ann")
    expect heard.lines().count(each_line => is_last_line(each_line)) == 11
    expect heard.ends_with("* the yard is closing\n")
  })
}
