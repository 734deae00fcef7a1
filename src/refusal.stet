import ./junk { PieceId }

// Every reason that a command is refused. A refused command changes nothing.
pub type Refusal =
  | usage(Text)
  | bad_name
  | name_taken
  | weak_password
  | password_is_name
  | too_many_players
  | too_many_sign_ups
  | too_fast
  | busy
  | outside
  | too_high
  | in_the_way(PieceId)
  | in_mid_air
  | holds_up(PieceId, builder: Text)
  | not_in_yard(PieceId)
  | not_yours(builder: Text)
  | empty_yard
  | not_in_cart(PieceId)
  | not_signed_in
  | hands_full
  | hands_empty
  | not_preserved(sculpture: Int)
  | no_such_dance
  | no_such_yard(host: Text)  // The yard that a connection is in, or asks to visit, isn't open.
  | guests_without_own_yard   // An invite or an uninvite by a player who has no yard.
  | close_without_own_yard    // A close by such a player.
  | yard_not_empty
  | not_a_guest(host: Text)
  | no_such_player
  | too_many_guests
  | still_building(builders: Text)

// Returns the words that the player sees.
pub fn Refusal.message(self) -> Text {
  match self {
    :usage(form) => "write it as: {form}"
    :bad_name => "a name is 1 to 16 letters or digits, and begins with a letter"
    :name_taken => "that name is taken"
    :weak_password => "a password needs 8 characters or more, and mustn't be a common one"
    :password_is_name => "a password mustn't be your name"
    :too_many_players => "there's no room for more players"
    :too_many_sign_ups => "too many sign-ups from this address, so wait up to an hour"
    :too_fast => "that's too many in a short time, so wait a little"
    :busy => "the server is busy, so try again soon"
    :outside => "it would stick out of the yard"
    :too_high => "it would reach above the top level"
    :in_the_way(id) => "piece {id} is in the way"
    :in_mid_air => "nothing is under it to hold it up"
    :holds_up(id, builder) => "that would bring down piece {id}, which is {builder}'s"
    :not_in_yard(id) => "piece {id} isn't in the yard"
    :not_yours(builder) => "that's {builder}'s piece, and {builder} is still building"
    :empty_yard => "there's nothing in the yard to bow for"
    :not_in_cart(id) => "piece {id} isn't in the cart"
    :not_signed_in => "signup or login first"
    :hands_full => "your hands are full, so put or toss what you have"
    :hands_empty => "your hands are empty, so pick something from the cart"
    :not_preserved(sculpture) => "sculpture {sculpture} isn't among the best"
    :no_such_dance => "the dances are disco, ballet and sand"
    :no_such_yard(host) => "{host} has no yard"
    :guests_without_own_yard => "open a yard first"
    :close_without_own_yard => "you have no yard"
    :yard_not_empty => "your yard isn't empty"
    :not_a_guest(host) => "only {host} and {host}'s guests may build here"
    :no_such_player => "there's no such player"
    :too_many_guests => "a yard has room for 50 guests"
    :still_building(builders) => "your yard can't close yet. Still building: {builders}"
  }
}
