// The rules for a round of a player's own, whether it's set on the page or comes in a link.
import json { Json }
import ./championship { Fixture, Sky }
import ./field { Field }
import ./round { Round, longest_record }
import ./solver
import ./words

// A link's "word" can be any text, and shouldn't fill the screen.
const longest_quote = 30

pub type Record = Int where 1 <= it <= longest_record

// A friendly as it's saved. Its words decide its record, which is kept so that listing the
// friendlies needn't solve them all.
pub data Friendly { start: Field, orders: Field, record: Record }
pub Friendly is Json

// Returns none if its record isn't true, as when it was saved by hand.
pub fn Friendly.fixture(self) -> Fixture? {
  claim match result {
    some(billed) => billed.start == @start and billed.orders == @orders and billed.record == @record
    none => every solved: Round {
      solved.start != @start or solved.orders != @orders or solved.record() != @record
    }
  }

  solved = try round.solve(@start, @orders, @record)
  if solved.record() == @record { fixture_of(solved) } else { none }
}

// No word ever leaves the list, so a record that was once true is either still true or too high.
pub fn Friendly.restated(self) -> Friendly {
  claim result.start == @start and result.orders == @orders

  // Any friendly that can still be won in its saved record gets its true one, and can be opened.
  claim every solved: Round {
    if solved.start == @start and solved.orders == @orders and 1 <= solved.record() <= @record {
      result.record == solved.record() and result.fixture() is not none
    }
  }

  shorter = round.solve(@start, @orders, @record - 1) else return self
  record = Record.of(shorter.record()) else return self
  Friendly { ..self, record }
}

pub fn fixture_of(solved: Round) -> Fixture {
  Fixture("The Caravanserai", Sky.all[solved.record() % Sky.all.size], solved)
}

// Medals are saved under this, so changing it would take them from everyone who has one.
pub fn Friendly.name(self) -> Text { "{@start.spelled(" ")} to {@orders.spelled(" ")}" }

pub type Refusal =
  | incomplete
  | word_count(Int)
  | unlisted(Text)
  | stuck
  | unchanged
  | other_letters
  | too_far

pub fn Refusal.reason(self) -> Text {
  match self {
    :incomplete => "It needs both its starting words and its orders."
    :word_count(count) => "A round needs three or four words, not {count}."
    :unlisted(word) => "“{word.first_bytes(longest_quote)}” isn't on the word list."
    :stuck => "No crossing changes any of these words."
    :unchanged => "The orders are the same as the starting words."
    :other_letters => "The orders don't have the same letters as the starting words."
    :too_far => "It would take more than {longest_record} crossings, if it can be won at all."
  }
}

// Reads words in either case, with spaces or commas between them.
pub fn typed_start(typed: Str) -> Field {
  start =
    field_of(typed.upper_ascii().replace(",", " ").words().list().map(word => word.utf8_lossy()))
  if is_stuck(start) { fail Refusal.stuck }
  start
}

pub fn field_of(named: [Text]) -> Field {
  claim succeeds == (3 <= named.size <= 4 and every word in named { words.is_listed(word) })
  claim if succeeds { result.letters == named.flat_map(word => word.bytes) }

  if not 3 <= named.size <= 4 { fail Refusal.word_count(named.size) }
  var letters = List<u8>()
  for word in named {
    if not words.is_listed(word) { fail Refusal.unlisted(word) }
    letters.extend(word)
  }

  Field { letters }
}

// Trading a letter for its twin is allowed, but changes nothing.
fn is_stuck(start: Field) -> Bool {
  start.allowed_crossings().all(crossing => start.after(crossing) == start)
}

// The round with these starts and orders, if it may be set.
pub fn round_of(start: Field, orders: Field) -> Round {
  claim if succeeds { result.start == start and result.orders == orders }
  claim if succeeds { 1 <= result.record() <= 8 }

  // No round is refused that has something to do, and can be won in eight crossings.
  claim if fails {
    not start.is_all_words() or start == orders or solver.needs_more_than(start, orders, 8)
  }

  if start == orders { fail Refusal.unchanged }
  round.solve(start, orders, longest_record) else {
    has_same_letters = start.letters.sorted() == orders.letters.sorted()
    fail if has_same_letters { Refusal.too_far } else { Refusal.other_letters }
  }
}
