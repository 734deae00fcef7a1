// The latest changes in each yard, which each connection reads at its own pace. So a client that
// stops reading delays nobody.
import server/store
import ./players { Name }
import ./venues { Venue }

const kept_count = 100

data Notice { actor: Name, deed: Text }

// Each yard's notices are numbered from 1.
pub type News { notices: store.Table<(Text, Int), Notice> = store.Table() }

pub News is store.Tables { notices as store.key_version(2, by: in_common_yard) }

// While there was only one yard, a notice's key was just its number.
fn in_common_yard(number: Int) -> (Text, Int)? { (Venue.common.key(), number) }

pub fn News.new() -> News { News {} }

// Returns 0 before the yard's first notice.
pub fn News.latest(self, venue: Venue) -> Int {
  (_, number) = @notices.all().under(venue.key()).reversed().limit(1).keys().first() else return 0
  number
}

pub fn News.post(edit self, venue: Venue, actor: Name, deed: Str) {
  number = @latest(venue) + 1
  @notices.insert((venue.key(), number), Notice { actor, deed })
  @notices.remove((venue.key(), number - kept_count))
}

// Returns the lines for a reader who has seen the yard's notices up to `seen`. A player's own deeds
// are left out, since they got a reply.
pub fn News.lines_after(self, venue: Venue, seen: Int, reader: Name?) -> Text {
  var lines = ""
  if @latest(venue) - seen > kept_count { lines.add("* you missed some moves, so look again\n") }
  for notice in @notices.all().under(venue.key()).after((venue.key(), seen)).values() {
    if notice.actor != reader { lines.add("* {notice.actor} {notice.deed}\n") }
  }

  lines
}
