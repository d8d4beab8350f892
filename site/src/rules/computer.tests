import random

// Plays a game to its end by words alone, so as to judge just the choice of them. The shops take it
// in turns to open.
fn played_without_pulls(seed: u32, noodles: Skill, tea: Skill) -> Game {
  var game = Game(seed, if seed % 2 == 0 { :noodles } else { :tea }), rng = random.new(seed)
  while game.ending is none {
    game.play(choose_move(game, if game.mover == :noodles { noodles } else { tea }, edit rng))
  }

  game
}

test "each skill usually beats the one below it" {
  (stronger, weaker) = each((Skill.master, Skill.tailor), (Skill.tailor, Skill.apprentice))
  games = List.filled_by(60, seed => played_without_pulls(u32(seed), stronger, weaker))
  expect games.count(game => game.ending is some(:landed(:noodles) | :nearer_at_closing(:noodles)))
    >= 40
}

test "most games between good players end on a sign" {
  games = List.filled_by(60, seed => played_without_pulls(u32(seed), :master, :master))
  expect games.count(game => game.ending is some(:landed(_))) > 30
}

test "the master never misses a win" {
  seed = u32(each(0..20))
  var game = Game(seed, :noodles), rng = random.new(seed)
  while game.ending is none {
    can_win = game.quilt.moves(game.needle).any(move => move.landing() == game.signs.of(game.mover))
    game.play(choose_move(game, :master, edit rng))
    expect can_win == (game.ending is some(:landed(_)))
  }
}

// Here its last turn offers a win, and also a draw that would be the better move on another turn.
test "the master takes a win at closing time" {
  expect played_without_pulls(each(1_202, 39_480), :apprentice, :master).ending?.winner()
    == some(:tea)
}
