// The latest changes in each yard, which each connection reads at its own pace. So a client that
// stops reading delays nobody.
import server/store
import ./players { Name }
import ./venues { Venue }

const kept_count = 100

// A close is known by its words, even in a saved game, so they mustn't change.
pub const closing = "closed the yard"

data Notice {
  actor: Name,
  deed: Text,
  is_tidied: Bool = false,  // For a close, whether the notices before it have been forgotten.
}

// A yard's key, and a number. Each yard's notices are numbered from 1.
pub type NoticeKey = (Text, Int)

data NoticeIndexes { untidied_closes: store.Index<Text> }

NoticeIndexes is store.Indexes<NoticeKey, Notice> {
  fn add_keys(edit self, key: NoticeKey, notice: Notice) {
    if notice.deed == closing and not notice.is_tidied { @untidied_closes.add(key.0) }
  }
}

pub type News {
  notices: store.Table<NoticeKey, Notice, store.InMemory, NoticeIndexes> = store.Table(),
}

pub News is store.Tables { notices as store.key_version(2, by: in_common_yard) }

// While there was only one yard, a notice's key was just its number.
fn in_common_yard(number: Int) -> (Text, Int)? { (Venue.common.key(), number) }

pub fn News.new() -> News { News {} }

// Returns 0 before the yard's first notice.
pub fn News.latest(self, venue: Venue) -> Int {
  (_, number) = @notices.all().under(venue.key()).reversed().limit(1).keys().first() else return 0
  number
}

pub fn News.post(edit self, venue: Venue, actor: Name, deed: Str) {
  number = @latest(venue) + 1
  @notices.insert((venue.key(), number), Notice { actor, deed })
  @notices.remove((venue.key(), number - kept_count))
}

// Returns the lines for a reader who has seen the yard's notices up to `seen`. A player's own deeds
// are left out, since they got a reply.
pub fn News.lines_after(self, venue: Venue, seen: Int, reader: Name?) -> Text {
  var lines = ""
  unseen = @notices.all().under(venue.key()).after((venue.key(), seen)).values()
  if unseen.size < @latest(venue) - seen { lines.add("* you missed some moves, so look again\n") }
  for notice in unseen {
    if notice.actor != reader { lines.add("* {notice.actor} {notice.deed}\n") }
  }

  lines
}

// Returns each yard's latest close, unless the notices before it have been forgotten already.
pub fn News.untidied_closes(self) -> List<NoticeKey> {
  var closes = List<NoticeKey>()
  for row in @notices.all_by(it => it.untidied_closes).reversed() {
    close = row.key()
    if closes.last()?.0 != close.0 { closes.push(close) }
  }

  closes
}

// The close itself is kept, so that the host's next yard goes on from its number.
pub fn News.forget_before(edit self, close: NoticeKey) {
  _ = @notices.remove_range(:between((close.0, 0), close))
  _ = @notices.update(close, notice => { notice.is_tidied = true })
}
