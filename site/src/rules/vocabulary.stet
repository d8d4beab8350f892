// The words that the game knows.

pub const shortest = 3

pub type Letter = u8

const source: Str = embed "words.txt"

// They're in capitals and in order, so those that begin alike lie side by side.
pub const words: List<Text> = source.upper_ascii().words().list().map(word => Text(word)).sorted()

pub fn is_word(text: Str) -> Bool { text.size >= shortest and words.any(word => word == text) }

// The first `size` letters of some words, which are those in `words[from..to]`.
pub data Prefix { size: Int, from: Int, to: Int }

pub const no_letters = Prefix { size: 0, from: 0, to: words.size }

// This prefix with one more letter, or none if no word begins that way.
pub fn Prefix.then(self, letter: Letter) -> Prefix? {
  (at, candidates) = (@size, words[@from..@to])
  from = @from + candidates.partition_point(word => word.size == at or word[at] < letter)
  to = @from + candidates.partition_point(word => word.size == at or word[at] <= letter)
  if from < to { Prefix { size: at + 1, from, to } } else { none }
}

// The word that this prefix spells in full, if there is one.
pub fn Prefix.whole_word(self) -> Text? {
  if words[@from].size == @size { words[@from] } else { none }
}

pub fn prefix_of(letters: [Letter]) -> Prefix? {
  var prefix = no_letters
  for letter in letters { prefix = try prefix.then(letter) }
  prefix
}
