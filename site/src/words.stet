// The game's list of words, which decides every crossing.

const file: [u8] = embed "words.txt"

// Every word on the list, in capitals and in alphabetical order.
pub const all: List<Text> = file.words().list().map(word => word.utf8_lossy())

const spellings: Set<List<u8>> = Set.of(all.map(word => word.into_bytes()))

pub fn is_listed(letters: [u8]) -> Bool { spellings.has(letters) }
