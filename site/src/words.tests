test "every word is four capitals, and the list is in order with no repeats" {
  for i, word in all() {
    expect word.size == 4 and word.bytes.all(letter => letter is 'A'..='Z')
    expect i == 0 or all()[i - 1] < word
  }
}

test "the list has all of the file's words, and no others" {
  expect all().join(" ") == file.utf8_lossy().trim().replace("\n", " ")
}

test "every word on the list is found" {
  expect all().size > 1900
  for word in all() { expect is_listed(word) }
}

expect is_listed(each("SALT", "MOLE", "MALT", "SOLE", "ABLE", "ZOOS"))
expect not is_listed(each("", "SAL", "SALTS", "OALT", "salt"))
