test "looking, trying and mistyping cost no time" {
  var game = Game.new(7, :bold)
  reply =
    game.respond(each("", "look", "help", "try aaaa", "try nudge dad", "aaaaa", "nudge pip", "run"))
  expect reply.last() == prompt and game == Game.new(7, :bold)
}

test "a player who never moves loses" {
  var game = Game.new(7, :bold), reply = List<Text>()
  while not game.is_over() { reply = game.respond(".") }
  expect reply.last() == "From the attic comes a small, smug crunch. Pip wins!"
}
