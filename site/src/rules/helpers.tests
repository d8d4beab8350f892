// Games for the rules' tests.
import ./game { Game }
import ./routes { distance }

// Plays each word on the path that typing gives it. A dash loses a turn, and < pulls.
pub fn after(turns: Str, seed: u32 = 7, allows_repeats: Bool = false) -> Game {
  var game = Game(seed, :noodles, is_older: allows_repeats)
  if allows_repeats { game.allow_pulls() }
  for word in turns.words() {
    if word == "-" {
      game.pass()
    } else if word == "<" {
      game.pull()
    } else {
      home = game.signs.of(game.mover)
      paths = game.moves().filter(move => move.word == word)
      game.play(paths.min_by(move => distance(move.landing(), home)) else panic("it's there"))
    }
  }

  game
}
