// junk-heap --listen HOST:PORT [--data DIR]
//
// The Junk Heap Dancer: players stack rubbish in a shared yard, so that its shadows dance.
import cli
import net
import system
import tasks
import server/account
import server/listener
import server/saved_state
import ./deliveries
import ./news_tidying
import ./sign_in
import ./state { database }
import ./talk

// `State.rules` can't tell whose move a change is. So each of these claims that it makes just one
// change, which wrongs nobody. New code should call one of them, and not join this list.
claim never uses saved_state.Database.change except [state.change, talk.play]

// So every move is in the name that its connection has signed in with.
claim never uses talk.play except [talk.Session.run]

// So every new account's password has met a sign-up's rules.
claim never uses state.State.add_account except [sign_in.sign_up]

// Only the password check reads a password's hash.
claim never uses state.State.password_hash_of except [sign_in.is_right_password]

data Options is cli.Cli {
  listen: net.Address,  // where players connect
  data: cli.File?,      // the folder that holds the game (data by default)
}

fn serve(address: net.Address) {
  // Nobody sees the cart until it has three pieces, and `State.rules` then keeps it so.
  claim before listener.serve { deliveries.top_up returned _ }

  deliveries.top_up()
  has_listened = listener.serve(
    address.host,
    address.port,
    talk.options,
    port => Console.line("listening on {address.line_with_port(port)}"),
    connection => talk.handle_connection(edit connection),
    talk.send_goodbye,
    background: () => { _ = tasks.all(deliveries.run, news_tidying.run) },
  )
  if not has_listened { tasks.quit(1) }
}

fn main() {
  system.private_file_modes()  // The folder holds password hashes.
  options = cli.read<Options>("junk-heap")
  folder: Path = options.data?.path() else "data"
  with saved_state.Store = database.open_in(folder, saved_state.Options {}),
      account.LoginCache = account.MemoryLoginCache.new() {
    database.upkeep().run(() => serve(options.listen))
  }
}
