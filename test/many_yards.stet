// Runs the built server on a game with 20 hosted yards and on one with 10,000, and compares their
// speed. The games are saved directly, since that many sign-ups would take days.
import exec
import net
import settings
import tasks
import server/account
import server/rules
import server/saved_state
import ../src/grid { Spot }
import ../src/moves
import ../src/players { Account, Name }
import ../src/protocol { Move, Target }
import ../src/state { database }

const password = "rusty-kettle"
const rounds = 15  // These stay within a player's 120 moves.

const commands: List<Text> = [
  "open sand", "put e5", "look", "yards", "lift", "invite p2", "visit p2", "best", "close",
  "open disco",
]

fn add_player(name: Name, password_hash: Str) {
  state.change((game, _) => game.add_account(name, Account { password_hash }))
}

fn add_host(host: Name, password_hash: Str) {
  add_player(host, password_hash)
  middle = Target { spot: Spot { x: 0, y: 0 }, level: none }
  for move in [Move.open(:ballet), :pick(none), :put(middle)] {
    _ = database.change(rules.no_caller(), (game, tx) => {
      moves.play(edit game, host, :hosted(host), move, tx.now, :tin)
    })
  }
}

fn save_game(folder: Path, yard_count: Int) {
  password_hash = account.hash(password)
  hosts = List.filled_by(yard_count, i => Name.of("p{i}") else panic("a bad name"))
  with saved_state.Store = database.open_in(folder) {
    database.upkeep().run(() => {
      add_player("ann", password_hash)

      // Changes that overlap share a write to the disk.
      _ = tasks.map(hosts, max_tasks: 200, host => add_host(host, password_hash))
    })
  }
}

// Returns the reply's last line, which has to be an ok.
fn ask(client: net.Conn, line: Str) -> Text {
  client.add("{line}\n".bytes)
  var heard = ""
  loop {
    heard.add((client.next() else panic("the server hung up")).utf8_lossy())
    last = heard.lines().last() else continue
    if last.starts_with("no ") { panic("a command was refused") }
    if last.starts_with("ok ") and heard.ends_with("\n") { return last }
  }
}

// Returns each command's median time.
fn time_commands(yard_count: Int) -> List<Duration> {
  folder: Path = "yards-{yard_count}"
  save_game(folder, yard_count)

  program = Env.get("PROGRAM") else panic("PROGRAM isn't set")
  port = settings.port("PORT") else panic("PORT isn't set")
  command = exec.any_program(program, ["--listen", "127.0.0.1:{port}", "--data", "{folder}"])
  :started(server) = exec.start(command, exec.Start { output: :pipe, error: :inherit })
    else panic("the server didn't start")
  if Exec.stream(server, :output)?.next() is none { panic("the server didn't start") }

  client = net.connect("127.0.0.1", port)
  _ = ask(client, "")  // This gets the greeting.
  _ = ask(client, "login ann {password}")
  if ask(client, "yards") != "ok {yard_count + 1} yards in all" { panic("a wrong count") }
  piece = ask(client, "pick").words().last()?.to_int() else panic("no piece")

  var times = commands.map(_ => List<Duration>())
  for _ in 0..rounds {
    for i, line in commands {
      began = Clock.monotonic()
      _ = ask(client, if line == "lift" { "lift {piece}" } else { line })
      times[i].push(Clock.monotonic() - began)
    }
  }

  if exec.stop(server, :term, 10s) is not :exited(0) { panic("the server didn't stop cleanly") }
  times.map(samples => samples.sorted()[rounds / 2])
}

fn main() {
  few = time_commands(20)
  many = time_commands(10_000)
  for i, line in commands {
    Console.print("{line}: {few[i]} with 20 yards, and {many[i]} with 10,000")

    // This leaves room for a busy machine, but not for reading every yard.
    if many[i] > few[i] * 3 + 5ms { panic("that's too slow") }
  }
}
