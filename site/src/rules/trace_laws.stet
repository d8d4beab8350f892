// What a player can count on, from the start of a turn until the word is sewn.
part of trace

// Whether `next` can follow `path` on the way to a move that the game accepts.
spec fn can_continue(game: Game, path: [Patch], next: Patch) -> Bool {
  any move: Move {
    game.accepts(move) and path.is_prefix_of(move.path) and move.path.get(path.size) == next
  }
}

pub proof fn just_what_can_continue_a_word_glimmers(game: Game, trace: Trace, patch: Patch) {
  require trace.is_for(game)
  claim trace.continuations().has(patch) == can_continue(game, trace.path, patch)
}

pub proof fn just_what_the_game_accepts_can_be_sewn(game: Game, trace: Trace, move: Move) {
  require trace.is_for(game)
  claim (trace.finished_move() == move) == (game.accepts(move) and move.path == trace.path)
}

pub proof fn nobody_is_left_stuck(game: Game, trace: Trace) {
  require trace.is_for(game), game.ending is none
  claim trace.finished_move() is not none or not trace.continuations().is_empty()
}

spec fn has_a_key_for_each_patch(move: Move) -> Bool {
  move.word.size == move.path.size and every i in 0..move.word.size { 'A' <= move.word[i] <= 'Z' }
}

spec fn agree_on_letters(a: Move, b: Move) -> Bool {
  every i in 0..min(a.word.size, b.word.size) {
    a.path.get(i) != b.path.get(i) or a.word[i] == b.word[i]
  }
}

// A claim can't call a method that edits, so this acts the turn out. The page never calls it.
pub fn every_playable_move_can_be_typed(game: Game, move: Move) -> Move? {
  proved require game.accepts(move)
  claim result == move

  var trace = Trace(game)
  for i, letter in move.word.bytes {
    invariant trace.is_for(game) and trace.letters().bytes == move.word.bytes[..i]

    _ = trace.type_letter(letter)
  }

  // The letters may have gone along another path, so switch until they come round to this one.
  paths = paths_bearing(trace.moves, move.word)
  from = try paths.find(trace.path)
  to = try paths.find(move.path)
  for at in from..(if from <= to { to } else { to + paths.size }) {
    invariant trace.is_for(game) and trace.letters().bytes == move.word.bytes
    invariant paths == paths_bearing(trace.moves, move.word)
    invariant trace.path == paths[if at < paths.size { at } else { at - paths.size }]

    trace.switch_path()
  }

  trace.finished_move()
}
