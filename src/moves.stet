// The commands that change the game. Each edits a draft of the State, which is discarded if the
// command is refused.
import ./players { Name }
import ./protocol { Move }
import ./state { State }
import ./views

// Returns the reply.
pub fn play(edit game: State, player: Name, move: Move, _now: Moment) -> Text {
  match move {
    :pick(id) => {
      piece = game.cart.hand_out(id)
      game.pick_up(player, piece)
      views.holding(piece)
    }
    :rotate(rotation, times) => {
      var piece = game.let_go(player)
      for _ in 0..times { piece.rotate(rotation) }
      game.pick_up(player, piece)
      views.holding(piece)
    }
    :toss => views.reply([], "you toss {game.let_go(player).label()} over the fence")
  }
}
