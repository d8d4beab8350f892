import random
import ./routes { route, walk }
import ./tiling { origin }

// A quilt with nothing but Qs for four steps round the origin.
fn barren() -> Quilt {
  var quilt = Quilt { seed: 0 }
  for n in 0..256 {
    turns = [n % 4, n / 4 % 4, n / 16 % 4, n / 64]
    for size in 0..=4 {
      quilt.relit[walk(turns[..size].map(turn => tiling.Side(turn)))] = 'Q'
    }
  }

  quilt
}

test "a quilt with no words on it gets one along the spent patches" {
  var quilt = barren(), rng = random.new(each(0..10))
  expect quilt.moves(origin).is_empty()

  spent = route(origin, walk([0, 2, 2]))
  homeward = route(origin, walk([2, 2, 2, 2]))
  move = relight(edit quilt, origin, spent, homeward, edit rng)
  expect move.path == spent and quilt.moves(origin).has(move)
  expect homeward.all(patch => quilt.letter(patch) == 'Q')
}

test "the new word heads home where the letters there allow it" {
  var quilt = barren(), rng = random.new(each(0..10))
  quilt.relit[walk([0, 2, 1])] = 'X'
  move = relight(
    edit quilt,
    origin,
    route(origin, walk([0, 2, 2])),
    route(origin, walk([0, 2, 1])),
    edit rng,
  )
  expect move.landing() == walk([0, 2, 1]) and move.word.ends_with("X")
}

test "the new words vary, and none leads all the way back from an eight-letter word" {
  spent = route(origin, walk([0, 2, 2, 2, 2, 2, 2, 2]))
  var quilt = Quilt { seed: 0 }, rng = random.new(1), laid = Set<Text>(), sizes = Set<Int>()
  for _ in 0..40 {
    word = relight(edit quilt, origin, spent, spent, edit rng).word
    laid.add(word)
    sizes.add(word.size)
  }

  expect laid.size > 30 and sizes == Set.of([3, 4, 5])
}

test "spent patches get new letters even beyond the end of the new word" {
  spent = route(origin, walk([0, 2, 2, 2, 2, 2, 2, 2]))
  var quilt = Quilt { seed: 0 }, rng = random.new(1), letters = Set<Letter>()
  patch = spent[each(5..8)]
  for _ in 0..40 {
    _ = relight(edit quilt, origin, spent, spent, edit rng)
    letters.add(quilt.letter(patch))
  }

  expect letters.size > 10 and letters.keys().all(letter => letter is 'A'..='Z')
}

test "a barred word isn't laid, even if no other could head home" {
  var quilt = barren(), rng = random.new(each(0..10))
  (spent, homeward) = (route(origin, walk([0, 2, 2])), route(origin, walk([0, 2, 1])))
  quilt.relit[walk([0, 2, 1])] = 'X'
  barred = words.filter(word => word.size == 3 and word.ends_with("X"))
  move = relight(edit quilt, origin, spent, homeward, edit rng, barred: barred)
  expect move.path == spent and quilt.moves(origin).has(move) and not barred.has(move.word)
}

test "there's a spare word, even after 24 others" {
  barred = spare_words[..each(0..=24)]
  word = spare_word(barred)
  expect is_word(word) and word.size == 3 and not barred.has(word)
}
