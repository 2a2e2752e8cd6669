test "starting words may be in either case, have spaces or commas between them, and repeat" {
  expect typed_start(each("salt, mole rope", " SALT,MOLE,,\tRope, ")) == Field("SALT MOLE ROPE")
  expect typed_start("SALT SALT MOLE SALT") == Field("SALT SALT MOLE SALT")
}

test "starting words are refused for their number, then the first unlisted, then for being stuck" {
  expect typed_start(" , ") fails Refusal.word_count(0)
  expect typed_start("SALT MOLX") fails Refusal.word_count(2)
  expect typed_start("SALT MOLE ROPE DUNE MOLX") fails Refusal.word_count(5)
  expect typed_start("SALT molx ROPX") fails Refusal.unlisted("MOLX")
  expect typed_start("SAL TMOLE ROPE") fails Refusal.unlisted("SAL")
  expect typed_start("JINX QUIZ écho") fails Refusal.unlisted("éCHO")

  // The two Is can be traded, but that changes no word.
  expect typed_start("JINX QUIZ ECHO") fails Refusal.stuck
}

test "a round may be set if its record is 1 to 8" {
  start = Field("SALT MOLE ROPE")
  expect round_of(start, Field("MALT SOLE ROPE")).record() == 1
  expect round_of(start, Field("PALL MOTE ROSE")).record() == 8
  expect round_of(start, start) fails Refusal.unchanged
  expect round_of(start, Field("PALS MOTE ROLE")) fails Refusal.too_far
  expect round_of(start, Field("MALT POLE RISE")) fails Refusal.other_letters
  expect round_of(start, Field("MALT POLE ROSE ROSE")) fails Refusal.other_letters
  expect round_of(Field("COLD WARM HAND"), Field("WARM COLD HAND")) fails Refusal.too_far
}

test "a record that's too high is restated, and one that's true or too low is left" {
  (saved, restated) = each((8, 3), (4, 3), (3, 3), (1, 1))
  own = Friendly { start: Field("SEAR HATE GIVE"), orders: Field("GEAR SITE HAVE"), record: saved }
  expect own.restated() == Friendly { ..own, record: restated }
  expect Friendly { ..own, orders: own.start }.restated().fixture() is none
}
