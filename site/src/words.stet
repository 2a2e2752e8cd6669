// The game's list of words, which decides every crossing.

const file: [u8] = embed "words.txt"

// The words, with a set in which to look them up quickly.
type Lexicon { listed: List<Text>, spellings: Set<List<u8>> }
  claim every letters: List<u8> {
    @spellings.has(letters) == any word in @listed { word.bytes == letters }
  }

fn Lexicon.new(take listed: List<Text>) -> Lexicon {
  spellings = Set.of(listed.map(word => word.into_bytes()))
  Lexicon { listed, spellings }
}

fn Lexicon.has(self, letters: [u8]) -> Bool {
  claim result == any word in @listed { word.bytes == letters }

  @spellings.has(letters)
}

const lexicon = Lexicon(file.words().list().map(word => word.utf8_lossy()))

// Every word on the list, in capitals and in alphabetical order.
pub fn all() -> [Text] { lexicon.listed }

// These joined the list in its second edition. Only an early wild card's draw tells them apart.
const newcomers: List<Text> = [
  "BOOR", "BOTS", "COOT", "DOFF", "HOCK", "LIDO", "MIKE", "SATE", "TAMP", "TONG", "TORT", "VAMP",
  "WADI", "WEND",
]

pub const first_edition: List<Text> = all().filter(word => not is_newcomer(word))

pub fn is_newcomer(letters: [u8]) -> Bool { newcomers.any(word => word.bytes == letters) }

pub fn is_listed(letters: [u8]) -> Bool {
  claim result == any word in all() { word.bytes == letters }

  lexicon.has(letters)
}

// The words that start as the pattern does, where a question mark stands for any letter.
pub fn matching(pattern: Str) -> List<Text> {
  wanted = pattern.trim().upper_ascii()
  all().filter(word => fits(word, wanted))
}

fn fits(word: [u8], pattern: [u8]) -> Bool {
  if pattern.size > word.size { return false }
  for i, sign in pattern {
    if sign != '?' and sign != word[i] { return false }
  }

  true
}
