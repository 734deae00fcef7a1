// The latest changes in each yard, which each connection reads at its own pace. So a client that
// stops reading delays nobody.
import server/store
import ./players { Name }
import ./venues { Venue }

const kept_count = 100

// A close is known by its words, even in a saved game, so they mustn't change.
pub const closing = "closed the yard"

data Notice {
  actor: Name,
  deed: Text,
  is_tidied: Bool = false,  // For a close, whether the notices before it have been forgotten.
}

// A yard's key, and a number. Each yard's notices are numbered from 1.
pub type NoticeKey = (Text, Int)

data NoticeIndexes { untidied_closes: store.Index<Text> }

NoticeIndexes is store.Indexes<NoticeKey, Notice> {
  fn add_keys(edit self, key: NoticeKey, notice: Notice) {
    if notice.deed == closing and not notice.is_tidied { @untidied_closes.add(key.0) }
  }
}

pub type News {
  notices: store.Table<NoticeKey, Notice, store.InMemory, NoticeIndexes> = store.Table(),
}

pub News is store.Tables { notices as store.key_version(2, by: in_common_yard) }

// While there was only one yard, a notice's key was just its number.
fn in_common_yard(number: Int) -> (Text, Int)? { (Venue.common.key(), number) }

pub fn News.new() -> News { News {} }

// Returns 0 before the yard's first notice.
fn News.latest(self, venue: Venue) -> Int {
  (_, number) = @notices.all().under(venue.key()).reversed().limit(1).keys().first() else return 0
  number
}

pub fn News.post(edit self, venue: Venue, actor: Name, deed: Str) {
  number = @latest(venue) + 1
  @notices.insert((venue.key(), number), Notice { actor, deed })
  @notices.remove((venue.key(), number - kept_count))
}

// ## Reading

// A reader's place in the news: the yard that they're in, and the last of its notices that they've
// been given.
pub type Bookmark { pub readonly venue: Venue, seen: Int }

// Returns the bookmark of a reader who is up to date with that yard.
pub fn News.bookmark(self, venue: Venue) -> Bookmark { Bookmark { venue, seen: @latest(venue) } }

pub fn News.has_any_after(self, bookmark: Bookmark) -> Bool {
  @latest(bookmark.venue) > bookmark.seen
}

// The lines that a reader is owed, and where they read on from once they have them.
pub data CatchUp { owed: Text, bookmark: Bookmark }

// Brings a reader up to date with their yard, and has them read on in `destination`, which may be
// the same one.
pub fn News.catch_up(self, bookmark: Bookmark, reader: Name?, destination: Venue) -> CatchUp {
  CatchUp { owed: @lines_after(bookmark, reader), bookmark: @bookmark(destination) }
}

// For a reader who has made a move since catching up. Its notice doesn't count toward falling
// behind.
pub fn CatchUp.past_own_move(take self, news: News) -> CatchUp {
  CatchUp { owed: @owed, bookmark: news.bookmark(@bookmark.venue) }
}

// A player's own deeds are left out, since they got a reply.
fn News.lines_after(self, bookmark: Bookmark, reader: Name?) -> Text {
  Bookmark { venue, seen } = bookmark
  var lines = ""
  unseen = @notices.all().under(venue.key()).after((venue.key(), seen)).values()
  if unseen.size < @latest(venue) - seen { lines.add("* you missed some moves, so look again\n") }
  for notice in unseen {
    if notice.actor != reader { lines.add("* {notice.actor} {notice.deed}\n") }
  }

  lines
}

// ## Tidying

// Returns each yard's latest close, unless the notices before it have been forgotten already.
pub fn News.untidied_closes(self) -> List<NoticeKey> {
  var closes = List<NoticeKey>()
  for row in @notices.all_by(it => it.untidied_closes).reversed() {
    close = row.key()
    if closes.last()?.0 != close.0 { closes.push(close) }
  }

  closes
}

// The close itself is kept, so that the host's next yard goes on from its number.
pub fn News.forget_before(edit self, close: NoticeKey) {
  _ = @notices.remove_range(:between((close.0, 0), close))
  _ = @notices.update(close, notice => { notice.is_tidied = true })
}
