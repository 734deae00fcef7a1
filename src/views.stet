// The replies to commands that only look.
import ./dances { Dance }
import ./grid { Level }
import ./pictures
import ./players { Name }
import ./protocol { Target, View }
import ./refusal { Refusal }
import ./replies
import ./shadows { Square }
import ./stage { Stage }
import ./state { State }
import ./venues { Venue }

const listed_yards = 20

pub fn show(game: State, player: Name?, venue: Venue, view: View) -> Text {
  match view {
    :look => replies.look(venue, game.stage_in(venue))
    :why(square) => why(game.stage_in(venue), square)
    :plan(none) => whole_plan(game.stage_in(venue))
    :plan(some(level)) => level_plan(game.stage_in(venue), level)
    :cart => replies.ok(
      pictures.cart_load(game.cart.load),
      "the cart has {replies.count_of_pieces(game.cart.load.size)}",
    )
    :hand => replies.holding(game.held_by(player else fail Refusal.not_signed_in))
    :preview(target) => preview(game, player else fail Refusal.not_signed_in, venue, target)
    :best => best(game)
    :yards => yards(game)
  }
}

fn whole_plan(current: Stage) -> Text {
  levels: List<Level> = List.filled_by(grid.height, level => level)
  replies.ok(
    pictures.plans(current.dance, current.heap.pieces, levels),
    "the yard has {replies.count_of_pieces(current.heap.pieces.size)}",
  )
}

// This also names the pieces, so that a player can find the one to lift.
fn level_plan(current: Stage, level: Level) -> Text {
  listing: List<Text> = current.heap.pieces.filter_map(piece => {
    spots = piece.cells.filter(cell => cell.z == level).map(cell => cell.spot_name())
    if spots.is_empty() { none } else { "  {piece.label()}, at {spots.join(" ")}" }
  })

  picture = pictures.plans(current.dance, current.heap.pieces, [level])
  replies.ok(picture + listing, "level {level + 1} has {replies.count_of_pieces(listing.size)}")
}

fn preview(game: State, player: Name, venue: Venue, target: Target) -> Text {
  current = game.stage_in(venue)
  var heap = copy current.heap
  piece = heap.position(game.held_by(player), player, target.spot, target.level)
  heap.place(piece)

  dance = current.dance
  gain = dance.score(heap.pieces) - current.score()
  replies.ok(
    pictures.walls(dance, heap.pieces),
    "at {piece.place_name()} it would score {replies.signed(gain)}",
  )
}

fn why(current: Stage, square: Square) -> Text {
  casters = shadows.casters(current.heap.pieces, square)
  lines = casters.map(caster => "  {caster.piece.label()}, at {caster.cell.name()}")
  place = if current.dance.outline().has(square) { "inside" } else { "outside" }
  subject = "{square.name()} on the {square.wall.name} wall, {place} the outline,"
  if casters.is_empty() { return replies.ok([], "{subject} is lit") }
  replies.ok(["From the {square.wall.lamp} lamp, the beam meets:"] + lines, "{subject} is dark")
}

fn yards(game: State) -> Text {
  var lines: List<Text> = ["  the common yard, {replies.status(:common, game.stage_in(:common))}"]
  for (host, hosted) in game.latest_yards(listed_yards) {
    lines.push("  {replies.status(:hosted(host), hosted.stage)}")
  }

  count = game.yard_count()  // Clients read this, so it has no commas.
  replies.ok(lines, "{count} {if count == 1 { "yard" } else { "yards" }} in all")
}

fn best(game: State) -> Text {
  var lines = List<Text>()
  for dance in Dance.all {
    lines.push("{dance.title}, out of {dance.perfect_score()} points")
    performances = game.hall_of(dance).best
    if performances.is_empty() { lines.push("  nobody has danced it yet") }
    for performance in performances {
      lines.push("{"{performance.score}".pad_start(5)}  {replies.credits(performance)}")
    }
  }

  replies.ok(lines, "replay a sculpture's number to see it dance")
}
