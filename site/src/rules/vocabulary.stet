// The words that the game knows.
part vocabulary_laws

pub const shortest = 3

pub type Letter = u8

const source: Str = embed "words.txt"

// They're in capitals and in order, so those that begin alike lie side by side.
pub const words: List<Text> = source.upper_ascii().words().list().map(word => Text(word)).sorted()

pub fn is_word(text: Str) -> Bool { text.size >= shortest and words.any(word => word == text) }

// The first `size` letters of some words, which are those in `words[from..to]`.
pub data Prefix { size: Int, from: Int, to: Int }

// Whether this prefix covers just the words that begin with `letters`, and there are some.
pub spec fn Prefix.stands_for(self, letters: [Letter]) -> Bool {
  @size == letters.size
    and 0 <= @from < @to <= words.size
    and every i in 0..words.size { (@from <= i < @to) == letters.is_prefix_of(words[i].bytes) }
}

pub const no_letters = Prefix { size: 0, from: 0, to: words.size }

// This prefix with one more letter, or none if no word begins that way.
pub fn Prefix.then(self, letter: Letter) -> Prefix? {
  claim every letters: List<Letter> {
    if @stands_for(letters) {
      match result {
        some(longer) => longer.stands_for(letters + [letter])
        none => every word in words { not (letters + [letter]).is_prefix_of(word.bytes) }
      }
    }
  }

  prove every letters: List<Letter> {
    if @stands_for(letters) { @is_sorted_by_next_letter() }
  } by {
    sorted_by_next_letter(self, letters)
  }

  (at, candidates) = (@size, words[@from..@to])
  from = @from + candidates.partition_point(word => word.size == at or word[at] < letter)
  to = @from + candidates.partition_point(word => word.size == at or word[at] <= letter)
  if from < to { Prefix { size: at + 1, from, to } } else { none }
}

// The word that this prefix spells in full, if there is one.
pub fn Prefix.whole_word(self) -> Text? {
  claim every letters: List<Letter> {
    if @stands_for(letters) {
      match result {
        some(word) => word.bytes == letters and is_word(word)
        none => every word in words { word.bytes != letters }
      }
    }
  }

  prove every letters: List<Letter> {
    if @stands_for(letters) { @is_sorted_by_next_letter() }
  } by {
    sorted_by_next_letter(self, letters)
  }

  prove words_are_long_enough
  if words[@from].size == @size { words[@from] } else { none }
}

pub fn prefix_of(letters: [Letter]) -> Prefix? {
  var prefix = no_letters
  for letter in letters { prefix = try prefix.then(letter) }
  prefix
}
