test "every word is 3 to 8 capitals, and is listed once" {
  for i, word in words {
    expect 3 <= word.size <= 8 and word.bytes.all(letter => letter is 'A'..='Z')
    expect i == 0 or words[i - 1] < word
  }
}

test "every word is found by its letters" {
  for word in words { expect prefix_of(word.bytes)?.whole_word() == word }
}

test "a prefix covers just the words that begin with it" (index: u16, size: u8, last: Letter) {
  word = words[index % words.size]
  letters = concat([word.bytes[..size % (word.size + 1)], ['A' + last % 26]])
  found = if prefix_of(letters) is some(prefix) { words[prefix.from..prefix.to] } else { [] }
  expect found == words.filter(other => other.bytes.starts_with(letters))
}

expect is_word("NEEDLE") and not is_word("NEEDL") and not is_word("")
expect prefix_of("NEEDL")?.whole_word() is none
