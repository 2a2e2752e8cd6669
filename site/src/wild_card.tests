import codec
import sha256
import ./run

test "a wild card has the caravans that were asked for, takes some thought, and can be won" {
  (seed, caravans) = (each(0, first_fresh_seed) + each(0..20) * 5263, each(3, 4))
  drawn = draw(seed, caravans)
  expect drawn.start.caravan_count() == caravans and drawn.record() >= caravans
  named = (drawn.start.letters + drawn.orders.letters).chunks(4).map(word => word.utf8_lossy())
  expect Set.of(named).size == 2 * caravans
  expect run.following(drawn, drawn.record_plan).is_won()
}

test "the seed decides the round" {
  expect draw(7, 3) == fixture(7, 3).round() and draw(7, 3) != draw(8, 3)
}

// A saved run has only its seed, so a change to these would resume it in some other round.
test "a seed goes on giving the same words" {
  (three, four) = (draw(7, 3), draw(7, 4))
  expect three.start == Field("POST LAND PREP") and three.orders == Field("PAST REND PLOP")
  expect four.start == Field("DANK NOSE INTO WANT") and four.orders == Field("TANK SANE ONTO WIND")
}

// The digests are from the last build with the first edition. slow/ has those of every early seed.
test "the first hundred early seeds give the words that they gave before the newcomers" {
  set_time_limit(120s)
  (caravans, digest) = each(
    (3, "1a039536bbe835c577b25edfea20c65b0c30a309a21a112e8bdcae830e96859c"),
    (4, "fda87273c53a651c0c15f078bcdbb90084fdbbcce92e15ca34d85788df84aad9"),
  )
  cards = List.filled_by(100, seed => spelled(draw(seed, caravans)))
  expect codec.hex(sha256.sha256(cards.join(", "))) == digest
}

test "an early seed keeps its round though a newcomer is a short cut, and has the true record" {
  // Each of these had a record of 5.
  (seed, caravans, card, record) = each(
    (296, 3, "SEAR HATE GIVE to GEAR SITE HAVE", 3),
    (14893, 3, "LOON RATE LOSE to SOON LATE LORE", 2),
    (600, 4, "COOS LOVE MATH BEAN to BOOT COVE MASH LEAN", 3),
  )
  drawn = draw(seed, caravans)
  expect spelled(drawn) == card and drawn.record() == record
}

test "a fresh seed may have newcomers among its starts and orders, and goes on giving them" {
  expect spelled(draw(100_018, 3)) == "POSE DATE TAME to PATE SATE DOME"
  expect spelled(draw(100_058, 4)) == "CLAM SATE TART WEND to DRAM LANE WATT SECT"
}

fn spelled(drawn: Round) -> Text { "{drawn.start.spelled(" ")} to {drawn.orders.spelled(" ")}" }
