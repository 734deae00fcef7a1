fn is_allowed(make_edit: fn(edit State)) -> Bool {
  var before = State.new()
  before.add_account("ann", Account { password_hash: "hers" })

  var after = copy before, tx = saved_state.fake_tx("", Moment.epoch())
  make_edit(edit after)
  saved_state.run_rules(before, after, edit tx)
  tx.broken_rule is none
}

test "an account can be added, but never replaced or removed" {
  expect is_allowed(game => game.accounts.put("bo", Account { password_hash: "his" }))
  expect not is_allowed(game => game.accounts.put("ann", Account { password_hash: "a thief's" }))
  expect not is_allowed(game => game.accounts.remove("ann"))
}

test "there's room for 100,000 players, who can all hold a piece and host a yard" {
  var game = State.new()
  for i in 1..=100_000 { game.add_account("p{i}", Account { password_hash: "" }) }
  expect game.add_account("late", Account { password_hash: "" }) fails :too_many_players
  expect game.hands.max_rows >= game.accounts.size()
  expect game.hosted.max_rows >= game.accounts.size()
}
