// A new game in which the Noodle Bar's first move lands on this shop's sign, and that move.
fn one_word_from(shop: Shop) -> (Game, Move) {
  var game = Game(3, :noodles)
  move = game.quilt.moves(origin)[0]
  match shop {
    :noodles => game.signs.noodles = move.landing()
    :tea => game.signs.tea = move.landing()
  }

  (game, move)
}

test "the signs start five steps off on opposite sides, out of reach of the first word" (
  seed: u32,
) {
  game = Game(seed, :tea)
  expect game.steps_from_home(:noodles) == 5 and game.steps_from_home(:tea) == 5
  expect distance(game.signs.noodles, game.signs.tea) == 10
  in_reach = game.quilt.moves(origin).map(move => move.landing())
  expect not in_reach.has(game.signs.noodles) and not in_reach.has(game.signs.tea)
}

test "the first word can't win, even on a quilt whose words reach every pair of places" {
  game = Game(each(102_244_178, 160_657_364, 191_984_245), :noodles)
  in_reach = game.moves().map(move => move.landing())
  expect not in_reach.has(game.signs.noodles) and not in_reach.has(game.signs.tea)
  expect game.steps_from_home(:noodles) == 5 and game.steps_from_home(:tea) == 5
}

test "landing on your own sign wins, and nothing more can be played" {
  (start, move) = one_word_from(:noodles)
  var game = start
  game.play(move)
  expect game.ending == Ending.landed(:noodles)
  expect game.play(copy game.promise.move) fails Refusal.game_over
}

test "landing on your rival's sign wins for nobody, even if they then stay there" {
  (start, move) = one_word_from(:tea)
  var game = start
  game.play(move)
  game.pass()
  expect game.ending is none
}

test "running over your own sign doesn't win" {
  (start, move) = one_word_from(:noodles)
  var game = start
  game.signs.noodles = move.path[1]
  game.play(move)
  expect game.ending is none
}

test "at closing time, the nearer sign wins" {
  (start, move) = one_word_from(:tea)
  var game = start
  game.play(move)
  for _ in 0..22 { game.pass() }
  expect game.ending is none
  game.pass()
  expect game.ending == Ending.nearer_at_closing(:tea)
}

test "a word on the last turn counts, whichever sign it lands on" {
  (shop, ending) =
    each((Shop.noodles, Ending.landed(:noodles)), (Shop.tea, Ending.nearer_at_closing(:tea)))
  (start, move) = one_word_from(shop)
  var game = start
  game.mover = :tea
  for _ in 0..23 { game.pass() }
  game.play(move)
  expect game.ending == ending
}

test "at closing time, equal distances are a draw" {
  var game = Game(3, :noodles)
  for _ in 0..24 { game.pass() }
  expect game.ending == Ending.level_at_closing
}

test "a word spends the needle's patch and all but its own last one, and a pass spends none" {
  var game = Game(7, :noodles)
  game.play(Move { word: "HER", path: [walk([0]), walk([0, 3]), walk([0, 3, 1])] })
  game.pass()
  expect game.turns[0].spent() == [origin, walk([0]), walk([0, 3])]
  expect game.turns[1].spent().is_empty()
}

test "however far the longest words carry the needle, the search finds the promised word" {
  var game = Game(u32(each(0..12)), :noodles)
  while game.ending is none {
    moves = game.moves()
    expect moves.has(game.promise.move)
    game.play(moves.max_by(move => move.landing().depth()) else panic("there's always a move"))
  }

  expect game.needle.depth() > 60 or game.ending is some(:landed(_))
}
