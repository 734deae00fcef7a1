// Wording for the replies to any kind of command: a move, a view, a visit or a show.
import time
import ./hall { Performance }
import ./junk { Junk }
import ./pictures
import ./players { Name }
import ./stage { Stage }
import ./venues { Venue }

// Joins a reply's lines. `summary` goes on its last one.
pub fn ok(lines: [Text], summary: Str) -> Text { (lines + ["ok {summary}"]).join("\n") }

pub fn points(current: Stage) -> Text {
  "{current.score()} of {current.dance.perfect_score()} points"
}

pub fn holding(piece: Junk) -> Text { ok(pictures.in_hand(piece), "you hold {piece.label()}") }

pub fn status(venue: Venue, current: Stage) -> Text {
  whose = if venue is :hosted(host) { "{host}'s yard, " } else { "" }
  "{whose}sculpture {current.id}, {current.dance.title}: {points(current)}"
}

pub fn look(venue: Venue, current: Stage) -> Text {
  ok(pictures.walls(current.dance, current.heap.pieces), status(venue, current))
}

pub fn count_of_pieces(count: Int) -> Text { count.with_noun("piece", "pieces") }

pub fn signed(gain: Int) -> Text {
  if gain > 0 { "+{gain}" } else { "{gain}" }
}

pub fn guest_list(guests: Set<Name>) -> Text {
  names = if guests.is_empty() { "nobody" } else { guests.keys().sorted().join(", ") }
  ok([], "your guests: {names}")
}

pub fn credits(performance: Performance) -> Text {
  builders = performance.builders.join(", ")
  "sculpture {performance.sculpture}, {time.date(performance.at)}, by {builders}"
}
