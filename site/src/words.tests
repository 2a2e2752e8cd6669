import codec
import sha256

test "every word is four capitals, and the list is in order with no repeats" {
  for i, word in all() {
    expect word.size == 4 and word.bytes.all(letter => letter is 'A'..='Z')
    expect i == 0 or all()[i - 1] < word
  }
}

test "the list has all of the file's words, and no others" {
  expect all().join(" ") == file.utf8_lossy().trim().replace("\n", " ")
}

test "every word on the list is found" {
  expect all().size > 1900
  for word in all() { expect is_listed(word) }
}

test "the list is its first edition, word for word, and the fourteen that joined it" {
  expect codec.hex(sha256.sha256(first_edition.join(" ")))
    == "57961b3228c9d396a637d42738f791b865aa7f68fc3bb12eed0d3af4f56eacbb"
  expect all().filter(word => not first_edition.has(word)).join(" ")
    == "BOOR BOTS COOT DOFF HOCK LIDO MIKE SATE TAMP TONG TORT VAMP WADI WEND"
}

expect is_listed(each("SALT", "MOLE", "MALT", "SOLE", "ABLE", "ZOOS"))
expect not is_listed(each("", "SAL", "SALTS", "OALT", "salt"))
