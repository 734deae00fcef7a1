// The cart, which all junk comes from.
import server/store
import ./junk { Junk, Kind, PieceId }
import ./refusal { Refusal }

const capacity = 10
pub const min_load = 3

pub type Cart { pub readonly load: List<Junk> = [], next_id: PieceId = 1 }
  // No number is in the cart twice, or is still to be given out.
  // allow(slow-guard): the cart holds ten pieces.
  claim every i, piece in @load {
    piece.id < @next_id and every j in 0..i { @load[j].id < piece.id }
  }

pub Cart is store.Row

// The first load has one of each kind.
pub fn Cart.new() -> Cart {
  claim result.load.size == 10
  claim every piece in result.load { junk.starts_at_handle(piece.cubes) }

  var cart = Cart {}
  for kind in Kind.all { cart.deliver(kind) }
  cart
}

pub fn Cart.has_room(self) -> Bool { @load.size < capacity }

pub fn Cart.is_low(self) -> Bool { @load.size < min_load }

// The next piece to come, if it's of this kind.
pub spec fn Cart.next_piece(self, kind: Kind) -> Junk { Junk(@next_id, kind) }

// Whether the piece with this number has come and gone.
pub spec fn Cart.has_given_out(self, id: PieceId) -> Bool {
  id < @next_id and every piece in @load { piece.id != id }
}

pub fn Cart.deliver(edit self, kind: Kind) {
  claim every id: PieceId { @has_given_out(id) == (old self).has_given_out(id) }
  claim @load
    == if old @load.size < 10 { old @load + [Junk(old @next_id, kind)] } else { old @load }

  if not @has_room() { return }
  @load.push(Junk(@next_id, kind))
  @next_id += 1
}

pub fn Cart.deliver_if_low(edit self, kind: Kind) {
  if @is_low() { @deliver(kind) }
}

pub fn Cart.lowest_id(self) -> PieceId { @load.first()?.id else panic("the cart is never empty") }

pub fn Cart.hand_out(edit self, id: PieceId) -> Junk {
  claim succeeds == (old @load).any(piece => piece.id == id)

  claim @load == (old @load).filter(piece => piece.id != id)
  claim if succeeds { (old @load).has(result) }

  // The cart never gives out a piece twice.
  claim if succeeds { result.id == id and @has_given_out(id) }
  claim every other: PieceId {
    if (old self).has_given_out(other) { @has_given_out(other) }
  }

  at = @load.find_where(piece => piece.id == id) else fail Refusal.not_in_cart(id)
  @load.remove(at)
}
