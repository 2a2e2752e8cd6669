// The game's list of words, which decides every crossing.

const file: [u8] = embed "words.txt"

// Every word on the list, in capitals and in alphabetical order.
pub const all: List<Text> = file.words().list().map(word => word.utf8_lossy())

const spellings: Set<List<u8>> = Set.of(all.map(word => word.into_bytes()))

pub fn is_listed(letters: [u8]) -> Bool { spellings.has(letters) }

// The words that start as the pattern does, where a question mark stands for any letter.
pub fn matching(pattern: Str) -> List<Text> {
  wanted = pattern.trim().upper_ascii()
  all.filter(word => fits(word, wanted))
}

fn fits(word: [u8], pattern: [u8]) -> Bool {
  if pattern.size > word.size { return false }
  for i, sign in pattern {
    if sign != '?' and sign != word[i] { return false }
  }

  true
}
