// The computer's play. It sees only the words that a person could, and can't foresee a relighting.
import random { Rng }
import ./game { Game }
import ./quilt { Move }
import ./relight { longest_laid }
import ./routes { distance, steps_between }
import ./shops { Shop }
import ./vocabulary { shortest }

// A weaker opponent notices fewer of the moves on offer, doesn't guard against the reply, and
// pulls the needle back even when it's ahead.
pub table Skill | notices: Int    | is_wary: Bool | keeps_a_lead: Bool {
  apprentice    | 4               | false         | false
  tailor        | 10              | false         | true
  master        | Int.max_value() | true          | true
}

// Whether this move ends the game, with this shop as the winner.
spec fn wins(game: Game, move: Move, shop: Shop) -> Bool {
  game.ending_after(move) is some(ending) and ending.winner() == shop
}

// Whether it pulls the needle back instead of sewing.
pub fn chooses_to_pull(game: Game, skill: Skill) -> Bool {
  spec is_ahead = steps_between(game.needle, game.signs.of(game.mover))
    < steps_between(game.needle, game.signs.of(game.mover.rival()))
  claim result == (game.may_pull() and (skill == :apprentice or not is_ahead))

  is_nearer = game.steps_from_home(game.mover) < game.steps_from_home(game.mover.rival())
  game.may_pull() and not (skill.keeps_a_lead and is_nearer)
}

pub fn choose_move(game: Game, skill: Skill, edit rng: Rng) -> Move {
  require game.ending is none
  claim game.accepts(result)

  // The master never passes up a win, and only makes a losing move if it has no other.
  claim every move: Move {
    if skill == :master and game.accepts(move) {
      (wins(game, result, game.mover) or not wins(game, move, game.mover))
        and (wins(game, move, game.mover.rival()) or not wins(game, result, game.mover.rival()))
    }
  }

  var moves = game.moves()
  rng.shuffle(edit moves)
  moves.truncate(min(skill.notices, moves.size))
  best: read Move? = moves.max_by(move => (outcome(game, move), worth(game, move, skill)))

  // So the panic below is never reached.
  prove best is not none
  best else panic("every turn offers a word")
}

// The move that the computer makes. With this seed it comes back to the same word after a pause or
// a reload.
pub fn reply(game: Game, skill: Skill) -> Move {
  var rng = random.stream(game.quilt.seed, game.turns.size)
  choose_move(game, skill, edit rng)
}

// 1 if this move wins the game, -1 if it loses it, and otherwise 0.
fn outcome(game: Game, move: Move) -> Int {
  winner = game.ending_after(move)?.winner() else return 0
  if winner == game.mover { 1 } else { -1 }
}

fn worth(game: Game, move: Move, skill: Skill) -> Int {
  from_home = distance(move.landing(), game.signs.of(game.mover))

  // From these distances, relighting may hand the rival a winning word.
  from_rival = distance(move.landing(), game.signs.of(game.mover.rival()))
  risk = if skill.is_wary and shortest <= from_rival <= longest_laid { 8 } else { 0 }
  from_rival - 2 * from_home - risk
}
