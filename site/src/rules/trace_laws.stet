// What a player can count on, from the start of a turn until the word is sewn.
part of trace

// Whether `next` can follow `path` on the way to a move that the game accepts.
spec fn can_continue(game: Game, path: [Patch], next: Patch) -> Bool {
  any move: Move {
    game.accepts(move) and path.is_prefix_of(move.path) and move.path.get(path.size) == next
  }
}

pub proof fn just_what_can_continue_a_word_glimmers(game: Game, trace: Trace, patch: Patch) {
  require trace.is_for(game)
  claim trace.continuations().has(patch) == can_continue(game, trace.path, patch)
}

pub proof fn just_what_the_game_accepts_can_be_sewn(game: Game, trace: Trace, move: Move) {
  require trace.is_for(game)
  claim (trace.finished_move() == move) == (game.accepts(move) and move.path == trace.path)
}

pub proof fn nobody_is_left_stuck(game: Game, trace: Trace) {
  require trace.is_for(game), game.ending is none
  claim trace.finished_move() is not none or not trace.continuations().is_empty()
}
