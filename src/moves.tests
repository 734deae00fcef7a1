// Plays random games, and checks what the players see against a plain model of the spec.
import ./dances { Dance }
import ./grid { Spot }
import ./junk { Junk, Kind, Rotation }
import ./shadows { Wall }
import ./yard { Piece }

type Player = ann | bo
type Near = Int where -2 <= it <= 2  // Pieces near the middle often meet.
type Low = Int where 0 <= it <= 4

type Step =
  | lower(Player, Kind, List<Rotation>, x: Near, y: Near)
  | fit(Player, Kind, List<Rotation>, x: Near, y: Near, level: Low)
  | lift(Player, oldest_but: Low)

type Steps = List<Step> where it.size <= 30

// Makes a move as the store does, on a draft. Returns whether it was allowed.
fn attempt(edit game: State, player: Player, move: Move) -> Bool {
  var draft = copy game
  _ = play(edit draft, player.name, move, Moment.epoch()) catch _ { return false }
  game = draft
  true
}

fn fetch(edit game: State, player: Player, kind: Kind, rotations: [Rotation]) -> Junk {
  _ = attempt(edit game, player, :toss)
  _ = game.cart.hand_out(game.cart.load[0].id)
  game.cart.deliver(kind)
  expect attempt(edit game, player, :pick(game.cart.load[game.cart.load.size - 1].id))
  game.cart.deliver(:tin)
  for rotation in rotations { expect attempt(edit game, player, :rotate(rotation, 1)) }
  game.held_by(player.name)
}

// ## The model

type Point = (Int, Int, Int)

fn points_of(pieces: [Piece]) -> List<Point> {
  pieces.flat_map(piece => piece.cells).map(cell => (Int(cell.x), Int(cell.y), Int(cell.z)))
}

fn moved(held: Junk, x: Int, y: Int, z: Int) -> List<Point> {
  held.cubes.map(cube => (x + cube.x, y + cube.y, z + cube.z))
}

fn is_free(points: [Point], filled: [Point]) -> Bool {
  points.all(point => point.2 >= 0 and not filled.has(point))
}

fn is_in_yard(point: Point) -> Bool {
  (x, y, z) = point
  x.abs() <= 4 and y.abs() <= 4 and (x - y).abs() <= 4 and z < 12
}

fn has_footing(points: [Point], filled: [Point]) -> Bool {
  points.any(((x, y, z)) => z == 0 or filled.has((x, y, z - 1)))
}

// Returns the numbers of the pieces that have support leading down to the ground.
fn supported(pieces: [Piece]) -> List<PieceId> {
  var found = List<Piece>()
  for _ in pieces {
    filled = points_of(found)
    found = pieces.filter(piece => has_footing(points_of([piece]), filled))
  }

  found.map(piece => piece.id).sorted()
}

// Walks from the lamp to a wall's nth column, counted from 0 at its left.
fn is_blocked(filled: Set<Point>, wall: Wall, nth: Int, z: Int) -> Bool {
  (x, y, east, north) = match wall {
    :north => (nth - 4, -9, 0, 1)
    :east => (-9, 4 - nth, 1, 0)
    :corner => (9, 5 + nth, -1, -1)
  }

  for step in 0..20 {
    if filled.has((x + step * east, y + step * north, z)) { return true }
  }

  false
}

// Reads the walls and the score from the reply to `look`.
fn check_look(game: State) {
  reply = views.show(game, none, :look)
  lines = reply.lines()
  filled = Set.of(points_of(game.stage.heap.pieces))
  var score = 0
  for z in 0..12 {
    for wall in Wall.all {
      for nth in 0..9 {
        mark = lines[12 - z][5 + 22 * Int(wall) + 2 * nth]
        expect (mark is '#' | 'X') == is_blocked(filled, wall, nth, z)
        if mark == '#' { score += 1 }
        if mark == 'X' { score -= 1 }
      }
    }
  }

  expect reply.ends_with(": {score} of 123 points")
}

// ## The games

fn check_put(edit game: State, player: Player, target: Target, points: List<Point>) {
  filled = points_of(game.stage.heap.pieces)
  is_allowed = points.all(is_in_yard) and is_free(points, filled) and has_footing(points, filled)
  expect attempt(edit game, player, :put(target)) == is_allowed
  expect points_of(game.stage.heap.pieces) == if is_allowed { filled + points } else { filled }
}

fn check_lift(edit game: State, player: Player, piece: Piece) {
  _ = attempt(edit game, player, :toss)
  rest = game.stage.heap.pieces.filter(other => other.id != piece.id)
  standing = supported(rest)
  is_allowed = piece.builder == player.name
    and rest.all(other => other.builder == player.name or standing.has(other.id))
  expect attempt(edit game, player, :lift(piece.id)) == is_allowed
  if not is_allowed { return }

  expect game.stage.heap.pieces.map(other => other.id).sorted() == standing
  handle = piece.cells[0]
  expect moved(game.held_by(player.name), handle.x, handle.y, handle.z) == points_of([piece])
}

test "a game agrees with the model, and its best moment is preserved" (steps: Steps) {
  var game = State.new(), best = 0
  for step in steps {
    match step {
      :lower(player, kind, rotations, x, y) => {
        held = fetch(edit game, player, kind, rotations)
        filled = points_of(game.stage.heap.pieces)
        var z = 20
        while is_free(moved(held, x, y, z - 1), filled) { z -= 1 }
        check_put(
          edit game,
          player,
          Target { spot: Spot { x, y }, level: none },
          moved(held, x, y, z),
        )
      }
      :fit(player, kind, rotations, x, y, level) => {
        held = fetch(edit game, player, kind, rotations)
        check_put(
          edit game,
          player,
          Target { spot: Spot { x, y }, level },
          moved(held, x, y, level),
        )
      }
      :lift(player, nth) => if game.stage.heap.pieces.get(nth) is some(piece) {
        check_lift(edit game, player, piece)
      }
    }

    check_look(game)
    best = max(best, game.stage.score())
    preserved =
      game.hall_of(:disco).best.map(kept => (kept.score, Dance.disco.score(kept.heap.pieces)))
    expect preserved == if best > 0 { [(best, best)] } else { [] }
  }
}

test "a yard that's packed with the smallest junk can be viewed, and a column lifted out" {
  var game = State.new()
  for _ in 0..6 {
    for x in -4..=4 {
      for y in max(-4, x - 4)..=min(4, x + 4) {
        _ = fetch(edit game, :ann, :tin, [])
        expect attempt(edit game, :ann, :put(Target { spot: Spot { x, y }, level: none }))
      }
    }
  }

  expect game.stage.heap.pieces.size == 366
  check_look(game)
  expect views.show(game, none, :plan(none)).ends_with("ok the yard has 366 pieces")
  expect attempt(edit game, :ann, :lift(game.stage.heap.pieces[0].id))
  expect game.stage.heap.pieces.size == 360
}
