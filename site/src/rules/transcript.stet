// A game written down, so that it can be played back. It has no letters or signs, since those
// follow from the seed and the turns. So however it's been tampered with, only the rules can make a
// game of it.
import json { Json }
import ./computer { Skill, chooses_to_pull, reply }
import ./game { Game, Onset, Turn }
import ./quilt { Move }
import ./shops { Shop }
import ./tiling { Patch }

// A word, and the side through which the needle left each patch on its way.
pub data Sewn is Json { word: Text, sides: List<Int> }

pub type Entry = sewed(Sewn) | pulled | lost
pub Entry is Json

// A game that was begun before there were pulls played its first turns without them. Likewise, one
// that was begun before words were used up could repeat them in its first turns.
pub data Transcript {
  seed: u32,
  opener: Shop,
  turns: List<Entry>,
  turns_before_pulls: Size,
  turns_allowing_repeats: Size,
}

pub Transcript is Json {
  version = 3
  fn upgrade(take old: TranscriptV2) -> Transcript {
    Transcript {
      seed: old.seed,
      opener: old.opener,
      turns: old.turns,
      turns_before_pulls: old.turns_before_pulls,
      turns_allowing_repeats: old.turns.size,
    }
  }
}

// This is how a game was kept before words were used up.
data TranscriptV2 { seed: u32, opener: Shop, turns: List<Entry>, turns_before_pulls: Size }

pub TranscriptV2 is Json {
  version = 2
  fn upgrade(take old: TranscriptV1) -> TranscriptV2 {
    turns = old.turns.map(turn => if turn is some(sewn) { Entry.sewed(sewn) } else { Entry.lost })
    TranscriptV2 { seed: old.seed, opener: old.opener, turns, turns_before_pulls: old.turns.size }
  }
}

// This is how a game was kept before there were pulls. A turn is none if it was lost.
data TranscriptV1 { seed: u32, opener: Shop, turns: List<Sewn?> }
pub TranscriptV1 is Json

fn Sewn.new(from: Patch, move: Move) -> Sewn {
  sides = List.filled_by(move.path.size, i => {
    left = if i == 0 { from } else { move.path[i - 1] }
    left.neighbors().find(move.path[i]) else panic("a move goes through adjoining patches")
  })

  Sewn { word: move.word, sides }
}

fn written(turn: Turn) -> Entry {
  match turn.deed {
    :sewed(move) => :sewed(Sewn(turn.from, move))
    :pulled(_) => :pulled
    :ran_out_of_time => :lost
  }
}

fn turns_before(onset: Onset, game: Game) -> Size {
  if onset is :after(turns) { turns } else { game.turns.size }
}

pub fn Transcript.new(game: Game) -> Transcript {
  Transcript {
    seed: game.quilt.seed,
    opener: game.opener(),
    turns: game.turns.map(written),
    turns_before_pulls: turns_before(game.pulls_allowed, game),
    turns_allowing_repeats: turns_before(game.repeats_barred, game),
  }
}

// The game that these turns lead to, unless it's over or they couldn't have been played. `rival` is
// the skill of the computer that plays the Tea House, if one does.
pub fn Transcript.replay(self, rival: Skill?) -> Game? {
  // No turn is dropped, added or changed.
  claim if result is some(game) {
    if Transcript(game) returns transcript { transcript == self }
  }

  // It's under way, so by Game's own claims it offers a playable word.
  claim if result is some(game) { game.ending is none }

  // However old it is, it has pulls from now on, and its words are used up.
  claim if result is some(game) {
    game.pulls_allowed == Onset.after(@turns_before_pulls)
      and game.repeats_barred == Onset.after(@turns_allowing_repeats)
  }

  if not (@turns_before_pulls <= @turns_allowing_repeats <= @turns.size) { return none }

  // A game that was begun under today's rules has all of its turns in the last stretch.
  var game = Game(@seed, @opener, is_older: true)
  game = try play_back(game, @turns[..@turns_before_pulls], rival)
  game.allow_pulls()
  game = try play_back(game, @turns[@turns_before_pulls..@turns_allowing_repeats], rival)
  game.bar_repeats()
  game = try play_back(game, @turns[@turns_allowing_repeats..], rival)

  // Nobody plays on a quilt that gives way to the next one.
  if game.quilt.seed == @seed { game } else { none }
}

// The game after these further turns, unless they end it or couldn't have been played.
fn play_back(take game: Game, turns: [Entry], rival: Skill?) -> Game? {
  spec was = old game
  proved require game.ending is none
  claim if result is some(later) { goes_on_from(later, was, turns) }

  for at, turn in turns {
    invariant goes_on_from(game, was, turns[..at])

    has_played = if game.mover == :tea and rival is some(skill) {
      play_as_computer(edit game, turn, skill)
    } else {
      play_as_person(edit game, turn)
    }

    if not has_played or game.ending is not none { return none }
  }

  game
}

// Takes this turn, or returns false if the rules don't allow it.
fn play_as_person(edit game: Game, turn: Entry) -> Bool {
  match turn {
    :sewed(sewn) => return sew_among(edit game, game.moves(), sewn)
    :pulled => game.pull() catch _ { return false }
    :lost => game.pass()
  }

  true
}

// Takes this turn, or returns false if it isn't the one that the computer would have taken. The
// computer never runs out of time.
fn play_as_computer(edit game: Game, turn: Entry, skill: Skill) -> Bool {
  if chooses_to_pull(game, skill) { return turn == :pulled and play_as_person(edit game, turn) }
  turn is :sewed(sewn) and sew_among(edit game, [reply(game, skill)], sewn)
}

fn sew_among(edit game: Game, choices: [Move], sewn: Sewn) -> Bool {
  move = choices.first_where(move => Sewn(game.needle, move) == sewn) else return false
  game.play(move) catch _ { panic("the game accepts the moves that it offers") }
  true
}

// Whether `game` is `earlier` with just these turns added, and is still under way.
spec fn goes_on_from(game: Game, earlier: Game, turns: [Entry]) -> Bool {
  game.ending is none
    and game.turns.map(written) == earlier.turns.map(written) + turns
    and game.opener() == earlier.opener()
    and game.pulls_allowed == earlier.pulls_allowed
    and game.repeats_barred == earlier.repeats_barred
}
