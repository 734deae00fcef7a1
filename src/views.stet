// The replies to commands that only look.
import time
import ./dances { Dance }
import ./grid { Level }
import ./hall { Performance }
import ./heaps
import ./junk { Junk }
import ./pictures
import ./players { Name }
import ./protocol { Target, View }
import ./refusal { Refusal }
import ./shadows { Square }
import ./stage { Stage }
import ./state { State }
import ./venues { Venue }

const listed_yards = 20

pub fn show(game: State, player: Name?, venue: Venue, view: View) -> Text {
  match view {
    :look => look(venue, game.stage_in(venue))
    :why(square) => why(game.stage_in(venue), square)
    :plan(none) => whole_plan(game.stage_in(venue))
    :plan(some(level)) => level_plan(game.stage_in(venue), level)
    :cart => reply(
      pictures.cart_load(game.cart.load),
      "the cart has {count_of_pieces(game.cart.load.size)}",
    )
    :hand => holding(game.held_by(player else fail Refusal.not_signed_in))
    :preview(target) => preview(game, player else fail Refusal.not_signed_in, venue, target)
    :best => best(game)
    :yards => yards(game)
  }
}

// Joins a reply's lines. `summary` goes on its last one.
pub fn reply(lines: [Text], summary: Str) -> Text { (lines + ["ok {summary}"]).join("\n") }

pub fn points(current: Stage) -> Text {
  "{current.score()} of {current.dance.perfect_score()} points"
}

pub fn holding(piece: Junk) -> Text { reply(pictures.in_hand(piece), "you hold {piece.label()}") }

pub fn status(venue: Venue, current: Stage) -> Text {
  whose = if venue is :hosted(host) { "{host}'s yard, " } else { "" }
  "{whose}sculpture {current.id}, {current.dance.title}: {points(current)}"
}

pub fn look(venue: Venue, current: Stage) -> Text {
  reply(pictures.walls(current.dance, current.heap.pieces), status(venue, current))
}

fn whole_plan(current: Stage) -> Text {
  levels: List<Level> = List.filled_by(grid.height, level => level)
  reply(
    pictures.plans(current.dance, current.heap.pieces, levels),
    "the yard has {count_of_pieces(current.heap.pieces.size)}",
  )
}

// This also names the pieces, so that a player can find the one to lift.
fn level_plan(current: Stage, level: Level) -> Text {
  listing: List<Text> = current.heap.pieces.filter_map(piece => {
    spots = piece.cells.filter(cell => cell.z == level).map(cell => cell.spot_name())
    if spots.is_empty() { none } else { "  {piece.label()}, at {spots.join(" ")}" }
  })

  picture = pictures.plans(current.dance, current.heap.pieces, [level])
  reply(picture + listing, "level {level + 1} has {count_of_pieces(listing.size)}")
}

pub fn count_of_pieces(count: Int) -> Text { count.with_noun("piece", "pieces") }

fn preview(game: State, player: Name, venue: Venue, target: Target) -> Text {
  current = game.stage_in(venue)
  var heap = copy current.heap
  piece = heap.position(game.held_by(player), player, target.spot, target.level)
  heap.place(piece)

  dance = current.dance
  gain = dance.score(heap.pieces) - current.score()
  reply(pictures.walls(dance, heap.pieces), "at {piece.place_name()} it would score {signed(gain)}")
}

pub fn signed(gain: Int) -> Text {
  if gain > 0 { "+{gain}" } else { "{gain}" }
}

fn why(current: Stage, square: Square) -> Text {
  casters = shadows.casters(current.heap.pieces, square)
  lines = casters.map(caster => "  {caster.piece.label()}, at {caster.cell.name()}")
  place = if current.dance.outline().has(square) { "inside" } else { "outside" }
  subject = "{square.name()} on the {square.wall.name} wall, {place} the outline,"
  if casters.is_empty() { return reply([], "{subject} is lit") }
  reply(["From the {square.wall.lamp} lamp, the beam meets:"] + lines, "{subject} is dark")
}

fn yards(game: State) -> Text {
  var lines: List<Text> = ["  the common yard, {status(:common, game.stage_in(:common))}"]
  for (host, hosted) in game.latest_yards(listed_yards) {
    lines.push("  {status(:hosted(host), hosted.stage)}")
  }

  count = game.yard_count()  // Clients read this, so it has no commas.
  reply(lines, "{count} {if count == 1 { "yard" } else { "yards" }} in all")
}

pub fn guest_list(guests: Set<Name>) -> Text {
  names = if guests.is_empty() { "nobody" } else { guests.keys().sorted().join(", ") }
  reply([], "your guests: {names}")
}

fn best(game: State) -> Text {
  var lines = List<Text>()
  for dance in Dance.all {
    lines.push("{dance.title}, out of {dance.perfect_score()} points")
    performances = game.hall_of(dance).best
    if performances.is_empty() { lines.push("  nobody has danced it yet") }
    for performance in performances {
      lines.push("{"{performance.score}".pad_start(5)}  {credits(performance)}")
    }
  }

  reply(lines, "replay a sculpture's number to see it dance")
}

pub fn credits(performance: Performance) -> Text {
  builders = performance.builders.join(", ")
  "sculpture {performance.sculpture}, {time.date(performance.at)}, by {builders}"
}
