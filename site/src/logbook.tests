import ./field { Field }
import ./helpers { between }

test "the text that either version of the page saved is read as the same run" {
  text = each(
    `{"entered":{"championship":1},"plan":[{"first":{"caravan":1,"place":1},"second":{"caravan":2,"place":1}}],"was_guided":true}`,
    `{"stet_version":2,"last_played":{"championship":1},"begun":[{"entered":{"championship":1},"plan":[{"first":{"caravan":1,"place":1},"second":{"caravan":2,"place":1}}],"was_guided":true}]}`,
  )
  saved = json.decode_saved<Logbook>(text)
  expect saved.bookmark(saved.last_played)
    == Bookmark { entered: :championship(1), plan: [between((1, 1), (2, 1))], was_guided: true }
}

test "an erased run comes back, unless its round has a newer one" {
  first = Bookmark { plan: [between((0, 0), (1, 0))], was_guided: true }
  (newer, comes_back) = each(
    (Bookmark {}, true),
    (Bookmark { entered: :championship(1), was_guided: true }, true),
    (Bookmark { was_guided: true }, false),
    (Bookmark { plan: [between((1, 1), (2, 1))] }, false),
  )
  var book = Logbook { begun: [first] }
  expect book.erase(first.entered) == first and book.begun == []
  book.note(newer)
  expect book.bring_back(first) == comes_back
  expect book.bookmark(first.entered) == if comes_back { first } else { newer }
}

test "a friendly that was listed under two records is listed once, with its later run" {
  own = Friendly { start: Field("SEAR HATE GIVE"), orders: Field("GEAR SITE HAVE"), record: 3 }
  stale = Friendly { ..own, record: 5 }
  earlier = Bookmark { entered: :friendly(own), plan: [between((0, 0), (1, 0))] }
  later = Bookmark { entered: :friendly(stale), plan: [between((0, 3), (1, 2))] }
  book = Logbook { last_played: later.entered, begun: [earlier, later], friendlies: [own, stale] }
  expect book.restated() == Logbook {
    last_played: :friendly(own),
    begun: [Bookmark { ..later, entered: :friendly(own) }],
    friendlies: [own],
    word_count: 1931,
  }
}

test "a merge opens at this tab's round if it has played there, but never at a removed friendly" {
  own = Friendly { start: Field("GOLD SAND TENT"), orders: Field("SOLD TANG DENT"), record: 3 }
  (first, second) = (Entry.championship(0), Entry.championship(1))
  base = Logbook { friendlies: [own] }
  (at_second, at_friendly) =
    (Logbook { ..base, last_played: second }, Logbook { ..base, last_played: :friendly(own) })
  (mine, theirs, opens_at) = each(
    (base, at_second, second),
    (Logbook { ..base, begun: [Bookmark { was_guided: true }] }, at_second, first),
    (at_friendly, at_second, Entry.friendly(own)),
    (at_friendly, Logbook { last_played: second }, second),
    (Logbook {}, at_friendly, first),
  )
  expect mine.merged(base, theirs)?.last_played == opens_at
}
