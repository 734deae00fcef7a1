test "a reader who falls far behind is told so, and gets the latest hundred" {
  var news = News()
  for i in 1..=101 { news.post("ann", "did {i}") }

  expect news.lines_after(101, none) == ""
  expect news.lines_after(1, none).starts_with("* ann did 2\n")
  expect news.lines_after(0, none)
    .starts_with("* you missed some moves, so look again\n* ann did 2\n")
}
