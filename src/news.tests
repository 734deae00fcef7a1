// Returns the lines for a visitor who has seen that many of the yard's notices.
fn News.owed(self, venue: Venue, seen: Int) -> Text { @lines_after(Bookmark { venue, seen }, none) }

test "a reader who falls far behind is told so, and gets the latest hundred" {
  var news = News()
  for i in 1..=101 { news.post(:common, "ann", "did {i}") }

  expect news.owed(:common, 101) == ""
  expect news.owed(:common, 1).starts_with("* ann did 2\n")
  expect news.owed(:common, 0).starts_with("* you missed some moves, so look again\n* ann did 2\n")
}

test "each yard has its own news, and another's moves don't count toward falling behind" {
  busy = each(Venue.common, :hosted("an"), :hosted("ann2"))
  var news = News()
  news.post(:hosted("ann"), "ann", "did 1")
  for i in 1..=101 { news.post(busy, "bo", "did {i}") }

  expect news.owed(:hosted("ann"), 0) == "* ann did 1\n"
  expect news.owed(busy, 100) == "* bo did 101\n"
  expect news.owed(:hosted("cy"), 0) == ""
}

type Count = Int where 1 <= it <= 60

// `tidy` forgets what came before the closes that the last `find_closes` found.
type Step = moves(Count) | close | find_closes | tidy
type Steps = List<(Step, Bool)> where it.size <= 12

test "a reader gets all of a yard's news in order or is told so, however it's tidied" (
  steps: Steps,
) {
  venues: List<Venue> = [:hosted("an"), :hosted("ann")]
  var news = News(), found = List<NoticeKey>()

  // For each yard, all of its lines, how many came before its last close, and how many may be gone.
  var history = [List<Text>(), List<Text>()], before_close = [0, 0], due = [0, 0], gone = [0, 0]
  for (step, is_second) in steps {
    at = if is_second { 1 } else { 0 }
    match step {
      :moves(count) => for i in 0..count {
        news.post(venues[at], "bo", "did {i}")
        history[at].push("* bo did {i}\n")
      }
      :close => {
        news.post(venues[at], "bo", closing)
        before_close[at] = history[at].size
        history[at].push("* bo closed the yard\n")
      }
      :find_closes => {
        found = news.untidied_closes()
        due = before_close
      }
      :tidy => {
        for close in found { news.forget_before(close) }
        gone = due
      }
    }
  }

  for at, lines in history {
    lost = max(gone[at], lines.size - 100)
    for seen in 0..=lines.size {
      warning = if seen < lost { "* you missed some moves, so look again\n" } else { "" }
      expect news.owed(venues[at], seen) == warning + lines[max(seen, lost)..].join("")
    }
  }
}

test "a close is only tidied once, so closed yards make no work later" {
  var news = News()
  for _ in 0..3 { news.post(:hosted("ann"), "ann", closing) }
  expect news.untidied_closes() == [("ann", 3)]

  news.forget_before(("ann", 3))
  expect news.untidied_closes().is_empty()
}
