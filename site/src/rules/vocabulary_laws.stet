// Why a binary search finds the words that begin alike.
part of vocabulary

// The build works these out from words.txt, so a bad entry there fails the proof.
const words_are_sorted: Bool = words.sorted() == words
const words_are_long_enough: Bool = words.all(word => word.size >= shortest)

const words_are_short_enough: Bool = words.filter(word => word.size > 8).is_empty()
const words_are_capitals: Bool = words.filter(word => not is_in_capitals(word)).is_empty()

fn is_in_capitals(word: Str) -> Bool { word.bytes.all(letter => 'A' <= letter <= 'Z') }

pub proof fn no_word_has_over_eight_letters(word: Str) {
  require is_word(word)
  claim word.size <= 8

  prove words_are_short_enough
  prove every known in words { known.size <= 8 }
}

pub proof fn every_letter_has_a_key(word: Str) {
  require is_word(word)
  claim every i in 0..word.size { 'A' <= word[i] <= 'Z' }

  prove words_are_capitals
  prove every known in words { is_in_capitals(known) }
}

proof fn words_are_in_order(earlier: Int, later: Int) {
  require 0 <= earlier < later < words.size
  claim words[earlier] <= words[later]

  next_word_is_in_order(later)
  if earlier < later - 1 { words_are_in_order(earlier, later - 1) }
}

proof fn next_word_is_in_order(i: Int) {
  require 1 <= i < words.size
  claim words[i - 1] <= words[i]
  prove words_are_sorted
}

// Of two words that agree before `at`, one that ends there comes first, or else the lesser letter.
spec fn are_ordered_at(earlier: [Letter], later: [Letter], at: Int) -> Bool {
  earlier.size == at or (0 <= at < min(earlier.size, later.size) and earlier[at] <= later[at])
}

spec fn Prefix.is_sorted_by_next_letter(self) -> Bool {
  0 <= @from <= @to <= words.size and every later in @from..@to {
    every earlier in @from..later {
      are_ordered_at(words[earlier].bytes, words[later].bytes, @size)
    }
  }
}

proof fn sorted_by_next_letter(prefix: Prefix, letters: [Letter]) {
  require prefix.stands_for(letters)
  claim prefix.is_sorted_by_next_letter()

  prove every later in prefix.from..prefix.to {
    every earlier in prefix.from..later {
      are_ordered_at(words[earlier].bytes, words[later].bytes, prefix.size)
    }
  } by {
    words_are_in_order(earlier, later)
    less_past(words[later].bytes, words[earlier].bytes, prefix.size)
  }
}
