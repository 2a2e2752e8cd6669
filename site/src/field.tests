import ./helpers { between }

const sample = Field("SALT MOLE DUNE")

test "SALT and MOLE, meeting nose to nose, walk on as MALT and SOLE" {
  noses = between((0, 0), (1, 0))
  expect sample.allows(noses)
  expect sample.after(noses) == Field("MALT SOLE DUNE")
}

test "the camels that touch can be at different places in their caravans" {
  crossing = between((0, 3), (1, 2))
  expect Field("SEAT MOLE DUNE").allows(crossing)
  expect Field("SEAT MOLE DUNE").after(crossing) == Field("SEAL MOTE DUNE")
}

test "one word isn't enough, whichever caravan has it" {
  expect sample.after(between((0, 0), (2, 2))) == Field("NALT MOLE DUSE")
  expect not sample.allows(between((0, 0), (2, 2)))
  expect sample.after(between((1, 0), (2, 0))) == Field("SALT DOLE MUNE")
  expect not sample.allows(between((1, 0), (2, 0)))
  expect not sample.allows(between((2, 0), (1, 0)))
}

test "a caravan can't cross itself, even to make SLAT, or one that isn't there" {
  expect not sample.allows(between((0, 1), (0, 2)))
  expect not sample.allows(between((0, 0), (3, 0)))
}

test "trading a letter for the same letter leaves two words, so it's allowed" {
  expect sample.allowed_crossings() == [
    between((0, 0), (1, 0)),  // MALT and SOLE
    between((0, 2), (1, 2)),  // An L for an L
    between((0, 3), (1, 3)),  // SALE and MOLT
    between((1, 1), (2, 1)),  // MULE and DONE
    between((1, 3), (2, 3)),  // An E for an E
  ]
}

expect sample.is_all_words()
expect not Field("SALT MOLE DUNE XYZW").is_all_words()
