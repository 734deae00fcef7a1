// What's true of the whole saved game. `State.rules` has it proved of every change.
part of state

// A piece is in one place at most: the cart, the yard or one player's hands.
pub spec fn State.has_each_piece_once(self) -> Bool {
  in_yard = @stage.heap.pieces
  in_yard.all_distinct(piece => piece.id)
    and every piece in in_yard { @cart.has_given_out(piece.id) }
    and every holder: Name {
      if @hands.row(holder) is some(held) {
        @cart.has_given_out(held.id)
          and every piece in in_yard { piece.id != held.id }
          and every other: Name { other == holder or @hands.row(other)?.id != held.id }
      }
    }
}

pub proof fn a_new_game_keeps_its_promises() { claim State.new().has_each_piece_once() }
