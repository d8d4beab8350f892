// The computer's play. It sees only the words that a person could, and can't foresee a relighting.
import random { Rng }
import ./game { Game }
import ./quilt { Move }
import ./relight { longest_laid }
import ./routes { distance }
import ./vocabulary { shortest }

// A weaker opponent notices fewer of the moves on offer, and doesn't guard against the reply.
pub table Skill | notices: Int | is_wary: Bool {
  apprentice    | 4            | false
  tailor        | 10           | false
  master        | 1000         | true
}

pub fn choose_move(game: Game, skill: Skill, edit rng: Rng) -> Move {
  require game.ending is none
  claim game.accepts(result)

  var moves = game.moves()
  rng.shuffle(edit moves)
  moves.truncate(min(skill.notices, moves.size))
  best: read Move? = moves.max_by(move => worth(game, move, skill))

  // So the panic below is never reached.
  prove best is not none
  best else panic("every turn offers a word")
}

fn worth(game: Game, move: Move, skill: Skill) -> Int {
  from_home = distance(move.landing(), game.signs.of(game.mover))
  if from_home == 0 { return Int.max_value() }

  // From these distances, relighting may hand the rival a winning word.
  from_rival = distance(move.landing(), game.signs.of(game.mover.rival()))
  risk = if skill.is_wary and shortest <= from_rival <= longest_laid { 8 } else { 0 }
  from_rival - 2 * from_home - risk
}
