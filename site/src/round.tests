import ./field { Field }

expect solve(Field("SALT MOLE ROPE"), Field("MALT POLE ROSE"), 8)?.record() == 2

test "there's no round that starts from a word that isn't listed" {
  expect solve(Field("SALT MOLE XXXX"), Field("MALT SOLE XXXX"), 8) is none
}

test "there's no round whose letters are right but can't be traded into place" {
  expect solve(Field("JAZZ QUIZ LYNX"), Field("QUIZ JAZZ LYNX"), 8) is none
}
