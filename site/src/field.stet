// The caravans on the dunes, and the one move of the game, which is a crossing.
import json { Json }
import ./words

pub const camels_in_caravan = 4
pub const max_caravans = 4

pub type Caravan = Int where 0 <= it < max_caravans

// A camel's place in its caravan. Place 0 is the leader, who carries the word's first letter.
pub type Place = Int where 0 <= it < camels_in_caravan

pub data Camel { caravan: Caravan, place: Place }
pub Camel is Json

// The two camels that touch, and so exchange their loads.
pub data Crossing { first: Camel, second: Camel }
pub Crossing is Json

// What every camel is carrying, a caravan at a time. There are three caravans or four.
pub data Field { letters: List<u8> } where letters.size == 12 or letters.size == 16
pub Field is Json

// Reads three or four words with spaces between them, such as "SALT MOLE DUNE".
pub fn Field.new(text: Str) -> Field { Field { letters: text.replace(" ", "").into_bytes() } }

pub fn Camel.index(self) -> Int { @caravan * camels_in_caravan + @place }

pub fn camel_at(index: Int) -> Camel {
  require 0 <= index < max_caravans * camels_in_caravan

  Camel { caravan: index / camels_in_caravan, place: index % camels_in_caravan }
}

pub fn Field.caravan_count(self) -> Int {
  // Every letter is in some caravan.
  claim 4 * result == @letters.size

  @letters.size / camels_in_caravan
}

pub fn Field.letter(self, camel: Camel) -> u8 { @letters[camel.index()] }

pub fn Field.word(self, caravan: Caravan) -> [u8] {
  // A caravan's word is its own four camels' letters, from the leader back.
  claim result.size == 4
  claim every place: Place { result[place] == @letter(Camel { caravan, place }) }

  @letters[caravan * camels_in_caravan..(caravan + 1) * camels_in_caravan]
}

pub fn Field.text(self, caravan: Caravan) -> Text { @word(caravan).utf8_lossy() }

pub fn Field.spelled(self, between_words: Str) -> Text {
  List.filled_by(@caravan_count(), caravan => @text(caravan)).join(between_words)
}

// Whether both camels are on this field, and in different caravans.
pub fn Field.can_meet(self, crossing: Crossing) -> Bool {
  spec have_loads = max(crossing.first.index(), crossing.second.index()) < @letters.size
  claim result == (have_loads and crossing.first.caravan != crossing.second.caravan)

  (first, second) = (crossing.first.caravan, crossing.second.caravan)
  first != second and first < @caravan_count() and second < @caravan_count()
}

// The field as it would be after a crossing, whether or not that's allowed. This is the preview.
pub fn Field.after(self, crossing: Crossing) -> Field {
  require @can_meet(crossing)

  // No letter is gained or lost.
  claim is_permutation(result.letters, @letters)

  // The two camels exchange loads, and every other camel keeps its own.
  claim result.letter(crossing.first) == @letter(crossing.second)
  claim result.letter(crossing.second) == @letter(crossing.first)
  claim every camel: Camel {
    if camel.caravan < @caravan_count() and camel != crossing.first and camel != crossing.second {
      result.letter(camel) == @letter(camel)
    }
  }

  var letters = @letters
  letters.swap(crossing.first.index(), crossing.second.index())
  Field { letters }
}

// A crossing is allowed exactly when both caravans come away as words on the list.
pub fn Field.allows(self, crossing: Crossing) -> Bool {
  if not @can_meet(crossing) { return false }
  next = @after(crossing)
  words.is_listed(next.word(crossing.first.caravan))
    and words.is_listed(next.word(crossing.second.caravan))
}

pub fn Field.is_all_words(self) -> Bool {
  claim result == every caravan in 0..@caravan_count() { words.is_listed(@word(caravan)) }

  for caravan in 0..@caravan_count() {
    if not words.is_listed(@word(caravan)) { return false }
  }

  true
}

// Every crossing that's allowed, with the earlier caravan first.
pub fn Field.allowed_crossings(self) -> List<Crossing> {
  claim every crossing in result { @allows(crossing) }
  claim has_all_before(self, result, @letters.size, 0)

  var found = List<Crossing>()
  for first in 0..@letters.size {
    for second in first + 1..@letters.size {
      invariant has_all_before(self, found, first, second)

      crossing = Crossing { first: camel_at(first), second: camel_at(second) }
      if @allows(crossing) { found.push(crossing) }
    }
  }

  found
}

// The camels that this one may cross with to get a different letter.
pub fn Field.partners(self, camel: Camel) -> List<Camel> {
  claim every other: Camel {
    result.has(other)
      == (@allows(Crossing { first: camel, second: other }) and @letter(other) != @letter(camel))
  }

  // This is what the prompt promises, whichever of the two camels the crossing names first.
  claim every other: Camel {
    crossing = Crossing { first: camel, second: other }
    result.has(other) == makes_two_new_words(self, crossing)
      and result.has(other) == makes_two_new_words(self, crossing.flipped())
  }

  List.filled_by(@letters.size, index => camel_at(index)).filter(other => {
    @allows(Crossing { first: camel, second: other }) and @letter(other) != @letter(camel)
  })
}

pub spec fn makes_two_new_words(field: Field, crossing: Crossing) -> Bool {
  (first, second) = (crossing.first.caravan, crossing.second.caravan)
  field.allows(crossing)
    and field.after(crossing).word(first) != field.word(first)
    and field.after(crossing).word(second) != field.word(second)
}

// Whether `found` has each allowed crossing that comes before this pair of camels' indexes.
pub spec fn has_all_before(field: Field, found: [Crossing], first: Int, second: Int) -> Bool {
  every crossing: Crossing {
    (a, b) = (crossing.first.index(), crossing.second.index())
    is_before = a < first or (a == first and b < second)
    if a < b and is_before and field.allows(crossing) { found.has(crossing) }
  }
}

// The camel that has this one's load after the crossing, which is also the one that had it before.
pub fn Crossing.passes_to(self, camel: Camel) -> Camel {
  if camel == @first { @second } else if camel == @second { @first } else { camel }
}

pub fn Crossing.flipped(self) -> Crossing { Crossing { first: @second, second: @first } }

pub proof fn order_of_camels_is_irrelevant(field: Field, crossing: Crossing) {
  require field.allows(crossing)
  claim field.allows(crossing.flipped())
  claim field.after(crossing.flipped()) == field.after(crossing)
}

// This states the rule again without `allows`' choice of which two caravans to look at.
pub proof fn allowed_just_when_all_stay_words(field: Field, crossing: Crossing) {
  require field.is_all_words() and field.can_meet(crossing)
  claim field.allows(crossing) == field.after(crossing).is_all_words()
}

// No crossing is a dead end, since the same two camels can always trade back.
pub proof fn can_trade_back(field: Field, crossing: Crossing) {
  require field.is_all_words() and field.allows(crossing)
  claim field.after(crossing).after(crossing) == field
  claim field.after(crossing).allows(crossing)
}

// A field has nothing in it but its caravans' words.
pub proof fn words_decide_the_field(one: Field, other: Field) {
  require one.caravan_count() == other.caravan_count()
  claim (one == other)
    == every caravan in 0..one.caravan_count() { one.word(caravan) == other.word(caravan) }

  if every caravan in 0..one.caravan_count() { one.word(caravan) == other.word(caravan) } {
    prove every index in 0..one.letters.size { one.letters[index] == other.letters[index] } by {
      prove one.word(index / 4)[index % 4] == other.word(index / 4)[index % 4]
    }
  }
}
