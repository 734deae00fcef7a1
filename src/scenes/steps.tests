// What the scenes in this folder share. A scene runs the real main on a simulated network, disk and
// clock. A helper that only one file needs is in that file.
import error
import server/rules
import server/saved_state
import server/scenarios {
  Checkpoint, checkpoint, close, run_command, start, wait, write_bytes, write_bytes_until,
}
import ../main
import ../refusal { Refusal }
import ../state { State, database }

with scenarios

// ## The server

pub const address = "127.0.0.1:8090"

pub fn with_server(scene: fn()) {
  scenarios.run(main.main, settings: ["--listen", address], scene)
}

// Runs the scene on the game that `save` leaves on the disk. Without `autostart`, the scene has to
// `start_server` itself.
pub fn with_saved_game(
  save: concurrent fn() fails Refusal | error.Error,
  autostart: Bool = true,
  scene: fn(),
) {
  scenarios.run(
    main.main,
    autostart: false,
    other_programs: _ => {
      save() catch _ { return 1 }
      0
    },
    scene: () => {
      expect run_command("", program: "save-game").exit_code == 0
      if autostart { start_server() }
      scene()
    },
  )
}

// Saves a game without going through today's commands.
pub fn save_game(prepare: pure fn(edit State) fails Refusal) {
  with saved_state.Store = database.open_in("data") {
    database.upkeep().run(() => database.change(rules.no_caller(), (game, _) => prepare(edit game)))
  }
}

pub fn start_server() { start(["--listen", address]) }

// Ends the server with `stop`, and starts it on the same disk. Each returning player drops the
// connection with their name, and logs in on a new one.
pub fn restart_after(stop: fn(), returning: [Str] = []) {
  stop()
  start_server()
  for name in returning {
    close(name)
    log_in(name, name)
  }
}

pub fn wait_until(since: Checkpoint, time: Duration) {
  wait(time - Duration.from_ms(checkpoint().at - since.at))
}

// ## Clients
// A client is a connection, which a scene knows by a name of its choosing.

pub fn is_last_line(line: Str) -> Bool {
  line == "ok" or line.starts_with("ok ") or line.starts_with("no ")
}

// Sends a line on the named connection, and returns all that arrives until its reply has ended.
pub fn send(client: Str, line: Str) -> Text {
  reply = write_bytes_until(client, "{line}\n", 30s, so_far => {
    so_far.bytes().utf8_lossy().lines().any(each_line => is_last_line(each_line))
  })

  reply.bytes().utf8_lossy()
}

// Returns just the reply's last line, which is empty if there was no reply.
pub fn ask(client: Str, line: Str) -> Text {
  send(client, line).lines().last_where(each_line => is_last_line(each_line)) else ""
}

// Sends each line in turn, and expects the server to accept it.
pub fn expect_ok(client: Str, lines: [Str]) {
  for line in lines { expect ask(client, line).starts_with("ok") }
}

pub fn listen(client: Str) -> Text { write_bytes(client, "", 1s).bytes().utf8_lossy() }

pub fn connect(client: Str) {
  expect listen(client).ends_with("\nok type help for the commands\n")
}

// Opens a connection with the player's name, and signs them up on it.
pub fn join(name: Str) {
  connect(name)
  expect ask(name, "signup {name} {name}-password") == "ok welcome, {name}"
}

pub fn log_in(client: Str, name: Str) {
  connect(client)
  expect ask(client, "login {name} {name}-password") == "ok welcome back, {name}"
}

// Returns all that a player can see of the game, apart from the cart, which moves by itself.
pub fn seen_by(client: Str) -> List<Text> {
  ["hand", "look", "plan", "best"].map(line => send(client, line))
}

// ## Replies

pub const too_fast = "no that's too many in a short time, so wait a little"
pub const hands_full = "no your hands are full, so put or toss what you have"
pub const ann_has_no_yard = "no ann has no yard"
pub const not_a_guest = "no only ann and ann's guests may build here"
pub const closed = "ok you closed your yard"
pub const nothing_to_close = "no you have no yard"
pub const anns_ballet = "ok ann's yard, sculpture 2, Swan Landfill"

// ## ann's games

// ann has drainpipe 3 in the common yard, and tin 1 in her own, where she is.
pub fn open_anns_yard() {
  expect_ok("ann", ["pick 3", "put g5"])
  expect ask("ann", "open ballet") == "{anns_ballet}: 0 of 120 points"
  expect_ok("ann", ["pick 1", "put e5"])
}

// She has put down drainpipe 3, and holds broom 4.
pub fn expect_ann_has_her_work() {
  expect ask("ann", "hand") == "ok you hold broom 4"
  expect ask("ann", "look").ends_with(": 12 of 123 points")
}
