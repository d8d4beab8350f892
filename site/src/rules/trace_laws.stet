// What a player can count on, from the start of a turn until the word is sewn.
part of trace

// Whether `next` can follow `path` on the way to a move that the game accepts.
spec fn can_continue(game: Game, path: [Patch], next: Patch) -> Bool {
  any move: Move {
    game.accepts(move) and path.is_prefix_of(move.path) and move.path.get(path.size) == next
  }
}

pub proof fn just_what_can_continue_a_word_glimmers(game: Game, trace: Trace, patch: Patch) {
  require trace.is_for(game)
  claim trace.continuations().has(patch) == can_continue(game, trace.path, patch)
}

pub proof fn just_what_the_game_accepts_can_be_sewn(game: Game, trace: Trace, move: Move) {
  require trace.is_for(game)
  claim (trace.finished_move() == move) == (game.accepts(move) and move.path == trace.path)
}

pub proof fn nobody_is_left_stuck(game: Game, trace: Trace) {
  require trace.is_for(game), game.ending is none
  claim trace.finished_move() is not none or not trace.continuations().is_empty()
}

pub proof fn each_path_of_a_whole_word_is_counted_once(
  game: Game,
  trace: Trace,
  path: List<Patch>,
) {
  require trace.is_for(game)

  spec paths = trace.paths_of_word()
  claim match trace.finished_move() {
    some(move) => paths.has(path) == game.accepts(Move { word: move.word, path })
    none => paths.is_empty()
  }

  claim every later in 0..paths.size {
    every earlier in 0..later { paths[earlier] != paths[later] }
  }

  move = trace.finished_move() else return
  prove every longer in trace.moves {
    if move.word.bytes.is_prefix_of(longer.word.bytes) and path == longer.path[..move.word.size] {
      game.accepts(Move { word: move.word, path })
    }
  } by {
    a_word_that_begins_a_move_is_one_too(game, Move { word: move.word, path }, longer)
  }
}

proof fn a_word_that_begins_a_move_is_one_too(game: Game, move: Move, longer: Move) {
  require game.accepts(longer), is_word(move.word), move.word.bytes.is_prefix_of(longer.word.bytes)
  require move.path == longer.path[..move.word.size], not game.is_used_up(move.word)
  claim game.accepts(move)

  prove are_distinct(move.path)
  prove game.quilt.spells(move)
}

spec fn has_a_key_for_each_patch(move: Move) -> Bool {
  move.word.size == move.path.size and every i in 0..move.word.size { 'A' <= move.word[i] <= 'Z' }
}

spec fn agree_on_letters(a: Move, b: Move) -> Bool {
  every i in 0..min(a.word.size, b.word.size) {
    a.path.get(i) != b.path.get(i) or a.word[i] == b.word[i]
  }
}

// A claim can't call a method that edits, so this acts the turn out. The page never calls it.
pub fn every_playable_move_can_be_typed(game: Game, move: Move) -> Move? {
  proved require game.accepts(move)
  claim result == move

  var trace = Trace(game)
  for i, letter in move.word.bytes {
    invariant trace.is_for(game) and trace.letters().bytes == move.word.bytes[..i]

    _ = trace.type_letter(letter)
  }

  // The letters may have gone along another path, so switch until they come round to this one.
  paths = paths_bearing(trace.moves, move.word)
  from = try paths.find(trace.path)
  to = try paths.find(move.path)
  for at in from..(if from <= to { to } else { to + paths.size }) {
    invariant trace.is_for(game) and trace.letters().bytes == move.word.bytes
    invariant paths == paths_bearing(trace.moves, move.word)
    invariant trace.path == paths[if at < paths.size { at } else { at - paths.size }]

    trace.switch_path()
  }

  trace.finished_move()
}
