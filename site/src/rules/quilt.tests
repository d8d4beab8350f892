import ./routes { walk }
import ./tiling { Side, origin }

// A quilt with `word` laid along the walk that takes these turns, and the move that spells it.
fn laid(word: Str, turns: [Side]) -> (Quilt, Move) {
  path = List.filled_by(turns.size, i => walk(turns[..=i]))
  var quilt = Quilt { seed: 1 }
  for i, patch in path { quilt.relit[patch] = word[i] }
  (quilt, Move { word, path })
}

test "a word may start beside the needle, and nowhere else" {
  (quilt, move) = laid("CAT", [0, 2, 1])
  expect quilt.allows(origin, move) and quilt.moves(origin).has(move)
  expect not quilt.allows(walk([2]), move)
}

test "the longest words are found" {
  (quilt, move) = laid("UMBRELLA", [0, 2, 1, 3, 2, 2, 1, 3])
  expect quilt.moves(origin).has(move)
}

test "a word has to be known, and to match its patches" {
  (quilt, move) = laid("CAZ", [0, 2, 1])
  expect not quilt.allows(origin, move)
  expect not quilt.allows(origin, Move { ..move, word: "CAT" })
}

test "a word can't use a patch twice, or the needle's own" {
  (quilt, move) = each(laid("EYE", [0, 2, 0]), laid("QUILT", [0, 1, 1, 1, 1]))
  expect quilt.spells(move)
  expect not quilt.allows(origin, move) and not quilt.moves(origin).has(move)
}

test "patches that only share a corner don't adjoin" {
  expect is_trail(origin, [walk([0]), walk([0, 2]), walk([0, 2, 1])])
  expect not is_trail(origin, [walk([0]), walk([0, 2, 1])])
}

// Tries every walk of `steps` steps, with no pruning.
fn plain_moves(quilt: Quilt, needle: Patch, steps: Int) -> List<Move> {
  var moves: List<Move> = [Move { word: "", path: [] }]
  for _ in 0..steps {
    moves = moves.flat_map(move => (move.path.last() else needle).neighbors().map(patch => Move {
      word: "{move.word}{Char(quilt.letter(patch))}",
      path: move.path + [patch],
    }))
  }

  moves.filter(move => quilt.allows(needle, move))
}

test "the search finds just what trying every walk does" {
  quilt = Quilt { seed: u32(each(0..6)) }
  needle = each(origin, walk([3, 1, 2, 3, 3, 2]))
  found = quilt.moves(needle)
  expect found.all(move => quilt.allows(needle, move))
  for steps in 1..=5 {
    expect found.filter(move => move.path.size == steps) == plain_moves(quilt, needle, steps)
  }
}
