// A game written down, so that it can be played back. It has no letters or signs, since those
// follow from the seed and the turns. So however it's been tampered with, only the rules can make a
// game of it.
import json { Json }
import ./computer { Skill, chooses_to_pull, reply }
import ./game { Game, Repeats, Turn }
import ./quilt { Move }
import ./shops { Shop }
import ./tiling { Patch }

// A word, and the side through which the needle left each patch on its way.
pub data Sewn is Json { word: Text, sides: List<Int> }

pub type Entry = sewed(Sewn) | pulled | lost
pub Entry is Json

// A game that was begun before there were pulls played its first turns without them. Likewise, one
// that was begun before words were used up could repeat them in its first turns.
pub data Transcript {
  seed: u32,
  opener: Shop,
  turns: List<Entry>,
  turns_before_pulls: Size,
  turns_allowing_repeats: Size,
}

pub Transcript is Json {
  version = 3
  fn upgrade(take old: TranscriptV2) -> Transcript {
    Transcript {
      seed: old.seed,
      opener: old.opener,
      turns: old.turns,
      turns_before_pulls: old.turns_before_pulls,
      turns_allowing_repeats: old.turns.size,
    }
  }
}

// This is how a game was kept before words were used up.
data TranscriptV2 { seed: u32, opener: Shop, turns: List<Entry>, turns_before_pulls: Size }

pub TranscriptV2 is Json {
  version = 2
  fn upgrade(take old: TranscriptV1) -> TranscriptV2 {
    turns = old.turns.map(turn => if turn is some(sewn) { Entry.sewed(sewn) } else { Entry.lost })
    TranscriptV2 { seed: old.seed, opener: old.opener, turns, turns_before_pulls: old.turns.size }
  }
}

// This is how a game was kept before there were pulls. A turn is none if it was lost.
data TranscriptV1 { seed: u32, opener: Shop, turns: List<Sewn?> }
pub TranscriptV1 is Json

fn Sewn.new(from: Patch, move: Move) -> Sewn {
  sides = List.filled_by(move.path.size, i => {
    left = if i == 0 { from } else { move.path[i - 1] }
    left.neighbors().find(move.path[i]) else panic("a move goes through adjoining patches")
  })

  Sewn { word: move.word, sides }
}

fn written(turn: Turn) -> Entry {
  match turn.deed {
    :sewed(move) => :sewed(Sewn(turn.from, move))
    :pulled(_) => :pulled
    :ran_out_of_time => :lost
  }
}

pub fn Transcript.new(game: Game, turns_before_pulls: Size = 0) -> Transcript {
  Transcript {
    seed: game.quilt.seed,
    opener: game.turns.first()?.shop else game.mover,
    turns: game.turns.map(written),
    turns_before_pulls,
    turns_allowing_repeats: if game.repeats is :barred_after(turns) {
      turns
    } else {
      game.turns.size
    },
  }
}

// The game that these turns lead to, unless it's over or they couldn't have been played. `rival` is
// the skill of the computer that plays the Tea House, if one does.
pub fn Transcript.replay(self, rival: Skill?) -> Game? {
  // No turn is dropped, added or changed.
  claim if result is some(game) {
    if Transcript(game, turns_before_pulls: @turns_before_pulls) returns transcript {
      transcript == self
    }
  }

  // It's under way, so by Game's own claims it offers a playable word.
  claim if result is some(game) { game.ending is none }

  // However old it is, its words are used up from now on.
  claim if result is some(game) {
    game.repeats == Repeats.barred_after(@turns_allowing_repeats)
  }

  if not (@turns_before_pulls <= @turns_allowing_repeats <= @turns.size) { return none }
  var game = Game(@seed, @opener, allows_repeats: true)
  for at, turn in @turns {
    invariant game.ending is none and game.turns.map(written) == @turns[..at]
    invariant (game.turns.first()?.shop else game.mover) == @opener
    invariant game.repeats
      == if at <= @turns_allowing_repeats {
        Repeats.allowed
      } else {
        Repeats.barred_after(@turns_allowing_repeats)
      }

    if at == @turns_allowing_repeats { game.bar_repeats() }
    computer = if game.mover == :tea { rival } else { none }
    if at < @turns_before_pulls {
      if turn == :pulled { return none }
    } else if computer is some(skill) and chooses_to_pull(game, skill) != (turn == :pulled) {
      return none
    }

    match turn {
      :sewed(sewn) => {
        choices: List<Move> = if computer is some(skill) {
          [reply(game, skill)]
        } else {
          game.moves()
        }

        move = try choices.first_where(move => Sewn(game.needle, move) == sewn)
        game.play(move) catch _ { panic("the game accepts the moves that it offers") }
      }
      :pulled => game.pull() catch _ { return none }

      // The computer never runs out of time.
      :lost => if computer is none { game.pass() } else { return none }
    }

    if game.ending is not none { return none }
  }

  if game.repeats == :allowed { game.bar_repeats() }

  // Nobody plays on a quilt that gives way to the next one.
  if game.quilt.seed == @seed { game } else { none }
}
