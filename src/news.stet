// The latest changes to the sculpture, which each connection reads at its own pace. So a client
// that stops reading delays nobody.
import server/store
import ./players { Name }

const kept_count = 100

data Notice { actor: Name, deed: Text }

// Notices are numbered from 1.
pub type News { notices: store.Table<Int, Notice> = store.Table() }

pub News is store.Tables

pub fn News.new() -> News { News {} }

// Returns 0 before the first notice.
pub fn News.latest(self) -> Int { @notices.all().reversed().limit(1).keys().first() else 0 }

pub fn News.post(edit self, actor: Name, deed: Str) {
  number = @latest() + 1
  @notices.insert(number, Notice { actor, deed })
  @notices.remove(number - kept_count)
}

// Returns the lines for a reader who has seen the notices up to `seen`. A player's own deeds are
// left out, since they got a reply.
pub fn News.lines_after(self, seen: Int, reader: Name?) -> Text {
  var lines = ""
  if @latest() - seen > kept_count { lines.add("* you missed some moves, so look again\n") }
  for notice in @notices.all().after(seen).values() {
    if notice.actor != reader { lines.add("* {notice.actor} {notice.deed}\n") }
  }

  lines
}
