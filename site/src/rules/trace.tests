import ./routes { route, walk }
import ./shops { Shop }
import ./tiling { origin }

// There are two Cs beside the needle. One begins CAT and CATCH, and the other COT and a second CAT.
fn sample() -> Trace {
  Trace {
    moves: [
      Move { word: "CAT", path: route(origin, walk([0, 2, 2])) },
      Move { word: "CATCH", path: route(origin, walk([0, 2, 2, 2, 2])) },
      Move { word: "COT", path: route(origin, walk([1, 2, 2])) },
      Move { word: "CAT", path: route(origin, walk([1, 1, 2])) },
    ],
    path: [],
  }
}

test "a word that begins a longer one is finished, and can also go on" {
  var trace = sample()
  expect trace.continuations() == [walk([0]), walk([1])] and trace.finished_move() is none
  expect trace.follow(route(origin, walk([0, 2, 2])))
  expect trace.finished_move()?.word == "CAT" and trace.continuations() == [walk([0, 2, 2, 2])]
}

test "a patch or a letter that leads to no word is refused" {
  var trace = sample()
  expect trace.type_letter('C')
  expect not trace.type_letter('T') and not trace.follow([walk([0]), walk([0, 1])])
  expect trace.path == [walk([0])] and trace.letters() == "C"
}

test "typing moves to another path only if it has to" {
  var trace = sample()
  expect trace.type_letter('C') and trace.type_letter('O')
  expect trace.path == [walk([1]), walk([1, 2])]
  trace.cut_to(1)
  expect trace.type_letter('A')
  expect trace.path == [walk([1]), walk([1, 1])]
}

test "the moves that end nearest the mover's own sign come first" (seed: u32, mover: Shop) {
  game = Game(seed, mover)
  steps = Trace(game).moves.map(move => distance(move.landing(), game.signs.of(mover)))
  expect steps == steps.sorted()
}

test "every word on offer can be typed, on every turn of a game" {
  var game = Game(u32(each(0..20)), :noodles)
  while game.ending is none {
    start = Trace(game)
    for move in start.moves {
      var trace = copy start
      for letter in move.word.bytes { expect trace.type_letter(letter) }
      expect trace.finished_move()?.word == move.word
    }

    game.play(start.moves[0])
  }
}

test "switching goes round the paths that bear the letters, even in the middle of a word" {
  var trace = sample()
  trace.switch_path()
  expect trace.path.is_empty() and trace.type_letter('C')
  for patch in [walk([1]), walk([0])] {
    trace.switch_path()
    expect trace.path == [patch]
  }

  expect trace.type_letter('O')
  trace.switch_path()
  expect trace.path == [walk([1]), walk([1, 2])]
}

test "a word's paths are counted once it's whole, and a longer word adds none" {
  var trace = sample()
  for (letter, paths) in [('C', 0), ('A', 0), ('T', 2), ('C', 0), ('H', 1)] {
    expect trace.type_letter(u8(letter)) and trace.paths_of_word().size == paths
  }
}
