test "a name that was just taken, or a full server, is told before a password that's the name" {
  var game = State.new()
  open_account(edit game, "margarethe", "rusty-kettle", "a hash")
  expect open_account(edit game, "margarethe", "margarethe", "a hash") fails :name_taken

  for i in 2..=100_000 { game.add_account("p{i}", Account { password_hash: "" }) }
  expect open_account(edit game, "katherine", "katherine", "a hash") fails :too_many_players
}
