import ./heaps { Piece }
import ./helpers { cells_at }
import ./refusal

fn game_with(built: Stage) -> State {
  var game = State.new()
  game.record_yard_move(:common, built, Moment.epoch())
  game
}

fn sample() -> State {
  var built = Stage()
  built.put(
    Piece { id: 1, kind: :pipe, builder: "ann", cells: cells_at("g5 1, g5 2, g5 3") },
    Moment.epoch(),
  )
  built.put(
    Piece { id: 2, kind: :boot, builder: "bo", cells: cells_at("g3 1, g4 1, g3 2") },
    Moment.epoch(),
  )
  game_with(built)
}

fn shown(line: Str) -> Text {
  :view(view) = protocol.parse(line.bytes) else panic("that isn't a view")
  show(sample(), "ann", :common, view)
}

test "look shows each shadow over its outline" {
  expect shown("look") == """
         north wall            east wall             corner wall
    12  |      ::::::  ::  |  |  ::  ::::::      |  |  ::  ::::::  ::  |
    11  |      ::::::  ::  |  |  ::  ::::::      |  |  ::  ::::::  ::  |
    10  |        ::    ::  |  |  ::    ::        |  |  ::    ::    ::  |
     9  |  ::::::::::::::  |  |  ::::::::::::::  |  |  ::::::::::::::  |
     8  |      ::::::      |  |      ::::::      |  |      ::::::      |
     7  |      ::::::      |  |      ::::::      |  |      ::::::      |
     6  |      ::::::      |  |      ::::::      |  |      ::::::      |
     5  |    ::::::::::    |  |::::::::::::      |  |    ::::::::::    |
     4  |    ::      ::    |  |        ::        |  |    ::      ::    |
     3  |    ::      ##    |  |        ##        |  |    ##      ::    |
     2  |    ::      ##    |  |        ##  XX    |  |XX  ##      ::    |
     1  |  ::::      ##::  |  |      ::####XX    |  |XX####      ::::  |
        +------------------+  +------------------+  +------------------+
         a b c d e f g h i     9 8 7 6 5 4 3 2 1     r s t u v w x y z
    ## dark    XX dark, but outside the outline    :: still to darken
    ok sculpture 1, The Dustbin Disco: 7 of 123 points
    """
}

test "why names each piece in the beam, nearest the lamp first" {
  expect shown("why g 1") == """
    From the south lamp, the beam meets:
      bo's boot 2, at g3 1
      ann's pipe 1, at g5 1
    ok g 1 on the north wall, inside the outline, is dark
    """
  expect shown("why 9 12") == "ok 9 12 on the east wall, outside the outline, is lit"
  expect shown("why k 1") fails refusal.Refusal.usage("why COLUMN LEVEL")
}

test "a level's plan shows where a cube would help, and names the pieces" {
  expect shown("plan 2") == """
       level 2
    9          . . . . .
    8        . . . . . .
    7      . . . . . . .
    6    . . . . . . . .
    5  . . + . . . # . .
    4  . . . . . . . .
    3  . . . . . . #
    2  . . . . . .
    1  . . . . .
       a b c d e f g h i

    # junk    + would darken the outline    o harmless    . would spill outside it
      ann's pipe 1, at g5
      bo's boot 2, at g3
    ok level 2 has 2 pieces
    """
}

test "the pictures and the help fit in 80 columns" {
  text = each(shown("look"), shown("plan"), shown("cart"), protocol.help().join("\n"))
  expect text.lines().all(line => line.size <= 80)
}

test "a cell is harmless if its three squares are dark already" {
  var built = Stage()
  for i, cells in ["e6 1, e7 1", "f5 1, g5 1", "c3 1, d4 1"] {
    built.put(
      Piece { id: i + 1, kind: :tin, builder: "ann", cells: cells_at(cells) },
      Moment.epoch(),
    )
  }

  row = show(game_with(built), none, :common, :plan(0)).lines()[5]
  expect row.words().list()[5] == "o"  // This is e5.
}

fn one_piece(sculpture: Int, builder: Name, cells: Str) -> Stage {
  var built = stage.begin(sculpture, :disco)
  built.put(Piece { id: sculpture, kind: :tin, builder, cells: cells_at(cells) }, Moment.epoch())
  built
}

test "a sculpture's names start afresh only if it lost its place, and never come from a rival" {
  (rivals, names) = each((9, "ann, bo"), (10, "bo"))
  var game = game_with(one_piece(1, "ann", "g5 1"))
  for i in 1..=rivals {
    game.record_yard_move(:hosted("p{i}"), one_piece(i + 1, "cy", "g5 1, g5 2"), Moment.epoch())
  }

  game.record_yard_move(:common, one_piece(1, "bo", "g5 1, g5 2, g5 3"), Moment.epoch())
  lines = show(game, none, :common, :best).lines()
  expect lines[1] == "    9  sculpture 1, 1970-01-01, by {names}"
  expect lines[2..=10].all(line => line.ends_with(", by cy"))
}

test "yards lists the common one and the latest twenty, and counts them all" {
  var game = State.new()
  for i in 1..=1_000 {
    game.record_yard_move(:hosted("p{i}"), stage.begin(i + 1, :ballet), Moment.epoch())
  }

  reply = show(game, none, :common, :yards)
  lines = reply.lines()
  expect lines.size == 22 and lines[21] == "ok 1001 yards in all"
  expect lines[1] == "  p1000's yard, sculpture 1001, Swan Landfill: 0 of 120 points"
  expect lines[20] == "  p981's yard, sculpture 982, Swan Landfill: 0 of 120 points"
}
