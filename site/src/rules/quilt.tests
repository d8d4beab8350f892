import random
import ./game { Game }
import ./routes { walk }
import ./tiling { Side, origin }
import ./vocabulary { words }

// A quilt with `word` laid along the walk that takes these turns, and the move that spells it.
fn laid(word: Str, turns: [Side]) -> (Quilt, Move) {
  path = List.filled_by(turns.size, i => walk(turns[..=i]))
  var quilt = Quilt { seed: 1 }
  for i, patch in path { quilt.relit[patch] = word[i] }
  (quilt, Move { word, path })
}

test "a word may start beside the needle, and nowhere else" {
  (quilt, move) = laid("CAT", [0, 2, 1])
  expect quilt.allows(origin, move) and quilt.moves(origin).has(move)
  expect not quilt.allows(walk([2]), move)
}

test "the longest words are found" {
  (quilt, move) = laid("UMBRELLA", [0, 2, 1, 3, 2, 2, 1, 3])
  expect quilt.moves(origin).has(move)
}

test "a word has to be known, and to match its patches" {
  (quilt, move) = laid("CAZ", [0, 2, 1])
  expect not quilt.allows(origin, move)
  expect not quilt.allows(origin, Move { ..move, word: "CAT" })
}

test "a word can't use a patch twice, or the needle's own" {
  (quilt, move) = each(laid("EYE", [0, 2, 0]), laid("QUILT", [0, 1, 1, 1, 1]))
  expect quilt.spells(move)
  expect not quilt.allows(origin, move) and not quilt.moves(origin).has(move)
}

test "patches that only share a corner don't adjoin" {
  expect is_trail(origin, [walk([0]), walk([0, 2]), walk([0, 2, 1])])
  expect not is_trail(origin, [walk([0]), walk([0, 2, 1])])
}

// Tries every walk of `steps` steps, with no pruning.
fn plain_moves(quilt: Quilt, needle: Patch, steps: Int) -> List<Move> {
  var moves: List<Move> = [Move { word: "", path: [] }]
  for _ in 0..steps {
    moves = moves.flat_map(move => (move.path.last() else needle).neighbors().map(patch => Move {
      word: "{move.word}{Char(quilt.letter(patch))}",
      path: move.path + [patch],
    }))
  }

  moves.filter(move => quilt.allows(needle, move))
}

test "the search finds just what trying every walk does" {
  quilt = Quilt { seed: u32(each(0..6)) }
  needle = each(origin, walk([3, 1, 2, 3, 3, 2]))
  found = quilt.moves(needle)
  expect found.all(move => quilt.allows(needle, move))
  for steps in 1..=5 {
    expect found.filter(move => move.path.size == steps) == plain_moves(quilt, needle, steps)
  }
}

// Tries every trail of up to eight letters that goes on from `begun`. It shares neither the
// search's prefixes nor `allows`, so it checks them both.
fn moves_on_trails(quilt: Quilt, needle: Patch, begun: Move, known: Set<Text>) -> List<Move> {
  var found: List<Move> = if known.has(begun.word) { [begun] } else { [] }
  if begun.path.size == 8 { return found }
  for patch in (begun.path.last() else needle).neighbors() {
    if patch == needle or begun.path.has(patch) { continue }
    longer = Move { word: "{begun.word}{Char(quilt.letter(patch))}", path: begun.path + [patch] }
    found.append(moves_on_trails(quilt, needle, longer, known))
  }

  found
}

// The search's moves, once they've been compared with those on every trail.
fn checked_moves(quilt: Quilt, needle: Patch) -> List<Move> {
  found = quilt.moves(needle)
  expect found == moves_on_trails(quilt, needle, Move { word: "", path: [] }, Set.of(words))
  expect found.all(move => quilt.allows(needle, move))
  found
}

test "the search misses nothing in a whole game, whether it stays on relit patches or wanders" {
  set_time_limit(120s)
  var game = Game(u32(each(0..2)), :noodles)
  outward = each(-1, 1)
  while game.ending is none {
    moves = checked_moves(game.quilt, game.needle).filter(move => not game.is_used_up(move.word))
    game.play(moves.max_by(move => outward * move.landing().depth()) else panic("there's a move"))
  }
}

test "the search misses nothing where words of every size cross and curl round corners" {
  var rng = random.new(1), sizes_found = Set<Int>()
  for seed in 0..20 {
    var quilt = Quilt { seed: u32(seed) }
    for _ in 0..6 {
      size = rng.between(3, 8)
      word = rng.choice(words.filter(word => word.size == size)) else panic("each size has words")
      turns = List.filled_by(size, i => Side(rng.between(min(i, 1), 3)))
      for i in 0..size { quilt.relit[walk(turns[..=i])] = word[i] }
    }

    for move in checked_moves(quilt, origin) { sizes_found.add(move.word.size) }
  }

  expect sizes_found == Set.of([3, 4, 5, 6, 7, 8])
}
