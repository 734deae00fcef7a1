// Handles one connection. Every reply ends with a line that begins with "ok" or "no".
import error
import net
import tasks
import server/account
import server/listener
import server/rate
import server/rules
import server/saved_state
import ./deliveries
import ./moves
import ./news { Bookmark, CatchUp }
import ./players { Name }
import ./protocol { Move, Request }
import ./refusal { Refusal }
import ./replies
import ./shows
import ./sign_in
import ./state { database }
import ./venues { Venue }
import ./views

const max_line_size = 256

// These are for each name and not each address, since a class may share one.
const all_moves = rate.Rate { name: "moves", n: 120, per: 1m }
const picks = rate.Rate { name: "picks", n: 15, per: 1m, burst: 20 }

pub const options: listener.Options = listener.Options {
  idle_timeout: 1h,
  request_read_timeout: 10m,  // Some clients send each key as it's typed.
  shutdown_timeout: 4s,
  files_per_connection: 0,
  memory_per_connection: 256 << 10,
  limits: tasks.Limits { cpu: :per_slice(10s), memory: (8 << 20) + account.hash_memory_bytes },
}

const greeting = """
  THE JUNK HEAP DANCER
  Stack rubbish in the yard until its shadows dance.
  ok type help for the commands
  """

type Session {
  player: Name? = none,
  has_sent_command: Bool = false,
  is_over: Bool = false,
  bookmark: Bookmark,  // Its venue is the yard that the connection is in.
}

pub fn handle_connection(edit connection: listener.Connection) {
  // Nobody moves in a name unless this connection created its account or gave its password.
  claim before play(mover, _, _) {
    sign_in.sign_up(_, mover, _) returned _ or sign_in.is_right_password(_, mover, _) returned true
  }

  connection.send("{greeting}\n")
  var session = Session { bookmark: database.state().news.bookmark(:common) }
  while not session.is_over {
    line = session.next_line(edit connection)
    if line.trim().is_empty() { continue }

    reply = session.respond(edit connection, line) catch e {
      match e {
        Refusal(reason) => "no {reason.message()}"
        error.Error(failure) => report_unsaved(failure)
        listener.EndReason(reason) => fail reason
      }
    }

    connection.send("{reply}\n")
    connection.flush()  // The next line may be here already, and have to wait for the disk.
  }
}

// Waits for a line, and passes on other players' moves meanwhile. So they never come in the middle
// of a reply.
fn Session.next_line(edit self, edit connection: listener.Connection) -> List<u8> {
  loop {
    @pass_on_news(edit connection, @unread_news())
    bookmark = @bookmark
    watch = database.watch(game => game.news.has_any_after(bookmark)) catch _ {
      fail listener.EndReason.aborted
    }

    connection.mark_idle()  // A shutdown doesn't wait for a connection that is between requests.
    return connection.read_line_or(max_line_size, watch.key, () => watch.is_due()) else continue
  }
}

// This lets go of the game before its news is sent, which may have to wait for a slow client.
fn Session.unread_news(self) -> CatchUp {
  database.state().news.catch_up(@bookmark, @player, @bookmark.venue)
}

// Nothing else moves the bookmark, so no news is skipped or sent twice.
fn Session.pass_on_news(edit self, edit connection: listener.Connection, take catch_up: CatchUp) {
  connection.send(catch_up.owed)
  @bookmark = catch_up.bookmark
}

fn report_unsaved(failure: error.Error) -> Text {
  Log.line("can't save a change: {failure}")
  if failure.had_no_effect() { return "no that couldn't be saved, so try again later" }
  "no that may not have been saved, so check before you try again"
}

fn Session.respond(edit self, edit connection: listener.Connection, line: [u8]) -> Text {
  parsed = protocol.parse(line) catch reason {
    @has_sent_command = true
    fail reason
  }

  request = parsed else {
    // A client that starts this way may be speaking another protocol, so its later lines mustn't
    // run. After a real command, it's just a typing mistake.
    @is_over = not @has_sent_command
    return "no there's no such command, so {if @is_over { "connect again and " } else { "" }}try help"
  }

  @has_sent_command = true
  @run(edit connection, request)
}

fn Session.run(edit self, edit connection: listener.Connection, request: Request) -> Text {
  // A move is the one that was asked for, in the name that this connection has signed in with, and
  // from the yard that it's in.
  claim before play(mover, bookmark, move) {
    mover == old @player and bookmark == old @bookmark and request == :move(move)
  }

  // A connection only takes a name by creating its account, or by giving its password.
  claim @player == old @player or match request {
    :sign_up(name, password) => @player == name and sign_in.sign_up(_, name, password) returned _
    :log_in(name, password) =>
      @player == name and sign_in.is_right_password(_, name, password) returned true
    else => false
  }

  match request {
    :view(view) => views.show(database.state(), @player, @bookmark.venue, view)
    :move(move) => {
      player = @player else fail Refusal.not_signed_in
      count_toward_limits(player, move)
      Played { earlier_news, reply } = play(player, @bookmark, move)
      @pass_on_news(edit connection, earlier_news)
      reply
    }
    :visit(venue) => @visit(edit connection, venue)
    :dance => shows.of_stage(database.state(), @bookmark.venue).play(edit connection)
    :replay(sculpture) => shows.of_preserved(database.state(), sculpture).play(edit connection)
    :sign_up(name, password) => {
      sign_in.sign_up(connection.source(), name, password)
      @player = name
      "ok welcome, {name}"
    }
    :log_in(name, password) => {
      if not sign_in.is_right_password(connection.socket, name, password) {
        @is_over = true
        return "no that's the wrong name or password"
      }

      @player = name
      "ok welcome back, {name}"
    }
    :help => "{protocol.help().join("\n")}\nok"
    :quit => {
      @is_over = true
      "ok goodbye"
    }
  }
}

fn Session.visit(edit self, edit connection: listener.Connection, venue: Venue) -> Text {
  // This reads the game just once, so the news goes on from exactly what the reply shows.
  game = database.state()
  reply = replies.look(venue, game.stage_in(venue))
  @pass_on_news(edit connection, game.news.catch_up(@bookmark, @player, venue))
  reply
}

fn count_toward_limits(player: Name, move: Move) {
  if not rate.spend(all_moves, player, 1) { fail Refusal.too_fast }
  if move is :pick(_) and not rate.spend(picks, player, 1) { fail Refusal.too_fast }
}

// Returns where an accepted move leaves a connection that was in `venue`.
fn destination_of(move: Move, player: Name, venue: Venue) -> Venue {
  match move {
    :open(_) => :hosted(player)
    :close if venue == :hosted(player) => :common
    else => venue
  }
}

// Other players' moves may be saved just ahead of this one. Their news goes before its reply, so
// that everyone hears of the moves in the same order.
data Played { earlier_news: CatchUp, reply: Text }

fn play(player: Name, bookmark: Bookmark, move: Move) -> Played {
  // A move is only confirmed once the store has said that it's on disk.
  claim if succeeds { saved_state.Database.change returned _ }

  // So there's no change here that the claim below doesn't cover.
  claim saved_state.Database.change.calls.size <= 1

  venue = bookmark.venue
  destination = destination_of(move, player, venue)
  spare_kind = deliveries.random_kind()
  database.change(rules.no_caller(), (game, tx) => {
    claim if succeeds { state.wrongs_nobody(old game, game, player, (old tx).now) }
    claim if succeeds {
      state.changes_no_other_yard(old game, game, moves.yard_concerned(move, player, venue))
    }

    earlier_news = game.news.catch_up(bookmark, player, destination)
    reply = moves.play(edit game, player, venue, move, tx.now, spare_kind)
    Played { earlier_news: earlier_news.past_own_move(game.news), reply }
  })
}

// The listener calls this whenever a connection ends, unless handle_connection returned normally.
pub fn send_goodbye(socket: net.Conn, reason: listener.EndReason) {
  message = match reason {
    :full => "no the yard is too crowded, so come back later\n"
    :too_long => "no that line is too long\n"
    :idle => "* you've been quiet for a long time, so goodbye\n"
    :draining => "* the yard is closing\n"
    :stopped(_) | :closed | :aborted => return
  }

  _ = Net.write(socket, message)
}
