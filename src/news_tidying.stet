// Gives back the room that closed yards' news takes. Connections have at least a minute to take it,
// by the steady clock, so a change of date can't shorten or prolong that.
import tasks
import ./state { database }

const grace = 1m
const yards_per_change = 50  // Players' moves wait for each change.

pub fn run() {
  loop {
    closes = database.state().news.untidied_closes()
    if tasks.sleep(grace) is not :woke { return }

    for batch in closes.chunks(yards_per_change) {
      state.change((game, _) => {
        for close in batch { game.news.forget_before(close) }
      }) catch e {
        Log.line("closed yards' news wasn't removed: {e}")
        break  // They'll be found again.
      }
    }
  }
}
