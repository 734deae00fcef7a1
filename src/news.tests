test "a reader who falls far behind is told so, and gets the latest hundred" {
  var news = News()
  for i in 1..=101 { news.post(:common, "ann", "did {i}") }

  expect news.lines_after(:common, 101, none) == ""
  expect news.lines_after(:common, 1, none).starts_with("* ann did 2\n")
  expect news.lines_after(:common, 0, none)
    .starts_with("* you missed some moves, so look again\n* ann did 2\n")
}

test "each yard has its own news, and another's moves don't count toward falling behind" {
  busy = each(Venue.common, :hosted("an"), :hosted("ann2"))
  var news = News()
  news.post(:hosted("ann"), "ann", "did 1")
  for i in 1..=101 { news.post(busy, "bo", "did {i}") }

  expect news.lines_after(:hosted("ann"), 0, none) == "* ann did 1\n"
  expect news.lines_after(busy, 100, none) == "* bo did 101\n"
  expect news.lines_after(:hosted("cy"), 0, none) == ""
}
