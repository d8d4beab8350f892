// New letters for spent patches, chosen so that the next turn has a word to play.
import random { Rng }
import ./quilt { Move, Quilt, are_distinct, is_trail }
import ./tiling { Patch }
import ./vocabulary { Letter, is_word, shortest, words }

// The longest word that's laid on purpose. So a longer move than this can't simply be undone.
pub const longest_laid = 5

// The proof falls back on these words, since it can't search the vocabulary for another. There are
// more of them than a game can use up.
pub const spare_words: List<Text> = [
  "SEW", "HEM", "PIN", "RIP", "TIE", "DYE", "CUT", "FIT", "RAG", "RUG", "MAT", "NET", "BOW",
  "CAP", "HAT", "BAG", "BIB", "FUR", "PAD", "ROW", "DOT", "TAG", "TOP", "WEB", "ZIP",
]

const spare_words_fit: Bool = spare_words.filter(word => not is_short_word(word)).is_empty()

fn is_short_word(word: Str) -> Bool { is_word(word) and word.size == shortest }

// Gives each `spent` patch a letter, and returns a move that the quilt then allows. The spent
// patches are themselves a trail from the needle, so a word always fits along them. But where it
// can, this lays one along `homeward` instead, which keeps the game near the shops. The word is
// none of those `barred`.
pub fn relight(
  edit quilt: Quilt,
  needle: Patch,
  spent: [Patch],
  homeward: [Patch],
  edit rng: Rng,
  barred: [Text] = [],
) -> Move {
  proved require if is_trail(needle, spent) returns answer { answer }
  proved require spent.size >= shortest
  proved require barred.size < spare_words.size
  claim quilt.allows(needle, result) and not barred.has(result.word)
  claim quilt.differs_only_at(old quilt, spent)

  // Callers have proved that this can't be false. Running it shows that it doesn't overflow either,
  // as it would for a needle that's 2^63 patches out.
  if not is_trail(needle, spent) { panic("the spent patches are a trail") }

  scramble(edit quilt, spent, edit rng)
  reach = rng.between(shortest, longest_laid)
  proposed = propose(quilt, spent, homeward, reach, barred, edit rng)
    else propose(quilt, spent, spent, reach, barred, edit rng)
  move = if proposed is some(move) and can_lay(quilt, needle, spent, move) {
    move
  } else {
    Move { word: spare_word(barred), path: spent[..shortest] }
  }

  // Where the word runs past the spent patches, it uses the letters that were there already.
  prove every i in 0..move.path.size {
    spent.has(move.path[i]) or (old quilt).letter(move.path[i]) == move.word[i]
  }

  lay(edit quilt, move)
  move
}

fn spare_word(barred: [Text]) -> Text {
  proved require barred.size < spare_words.size
  claim is_short_word(result) and not barred.has(result)

  prove spare_words_fit
  prove every word in spare_words { is_short_word(word) }
  spare = spare_words.first_where(word => not barred.has(word))

  // Too few words are barred to cover them all, so the panic below is never reached.
  prove spare is not none by {
    if spare is none { pigeonhole(spare_words, word => word, barred) }
  }

  spare else panic("there's a word to spare")
}

// The letters are drawn from words, so that common ones come up more often.
fn scramble(edit quilt: Quilt, spent: [Patch], edit rng: Rng) {
  claim quilt.differs_only_at(old quilt, spent)

  for patch in spent {
    // Each pass changes one spent patch, so the rest keep their letters throughout.
    invariant quilt.differs_only_at(old quilt, spent)

    word = words[rng.below(words.size)]
    quilt.relit[patch] = word[rng.below(word.size)]
  }
}

// A word that goes as far along `route` as any can, up to `reach` patches.
fn propose(
  quilt: Quilt,
  spent: [Patch],
  route: [Patch],
  reach: Int,
  barred: [Text],
  edit rng: Rng,
) -> Move? {
  claim if result is some(move) { not barred.has(move.word) }

  for size in reverse shortest..=min(reach, route.size) {
    path = route[..size]
    kept = path.map(patch => if spent.has(patch) { none } else { some(quilt.letter(patch)) })
    if rng.choice(words.filter(word => fits(word, kept) and not barred.has(word))) is some(word) {
      return Move { word, path }
    }
  }

  none
}

fn fits(word: Str, kept: [Letter?]) -> Bool {
  word.size == kept.size and every i in 0..kept.size { kept[i] is none or kept[i] == word[i] }
}

// Whether relighting only the spent patches could make this move playable.
fn can_lay(quilt: Quilt, needle: Patch, spent: [Patch], move: Move) -> Bool {
  is_word(move.word)
    and is_trail(needle, move.path)
    and move.word.size == move.path.size
    and every i in 0..move.path.size {
      spent.has(move.path[i]) or quilt.letter(move.path[i]) == move.word[i]
    }
}

fn lay(edit quilt: Quilt, move: Move) {
  proved require move.word.size == move.path.size and are_distinct(move.path)
  claim quilt.spells(move) and quilt.differs_only_at(old quilt, move.path)

  for i, patch in move.path {
    invariant quilt.differs_only_at(old quilt, move.path)
    invariant every done in 0..i { quilt.letter(move.path[done]) == move.word[done] }

    quilt.relit[patch] = move.word[i]
  }
}
