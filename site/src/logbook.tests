import ./field { Field }
import ./helpers { between }

test "the text that either version of the page saved is read as the same run" {
  text = each(
    `{"entered":{"championship":1},"plan":[{"first":{"caravan":1,"place":1},"second":{"caravan":2,"place":1}}],"was_guided":true}`,
    `{"stet_version":2,"last_played":{"championship":1},"begun":[{"entered":{"championship":1},"plan":[{"first":{"caravan":1,"place":1},"second":{"caravan":2,"place":1}}],"was_guided":true}]}`,
  )
  saved = json.decode_saved<Logbook>(text)
  expect saved.bookmark(saved.last_played)
    == Bookmark { entered: :championship(1), plan: [between((1, 1), (2, 1))], was_guided: true }
}

test "an erased run comes back, unless its round has a newer one" {
  first = Bookmark { plan: [between((0, 0), (1, 0))], was_guided: true }
  (newer, comes_back) = each(
    (Bookmark {}, true),
    (Bookmark { entered: :championship(1), was_guided: true }, true),
    (Bookmark { was_guided: true }, false),
    (Bookmark { plan: [between((1, 1), (2, 1))] }, false),
  )
  var runs = Logbook { begun: [first] }
  expect runs.erase(first.entered) == first and runs.begun == []
  runs.note(newer)
  expect runs.bring_back(first) == comes_back
  expect runs.bookmark(first.entered) == if comes_back { first } else { newer }
}

test "a friendly that was listed under two records is listed once, with its later run" {
  own = Friendly { start: Field("SEAR HATE GIVE"), orders: Field("GEAR SITE HAVE"), record: 3 }
  stale = Friendly { ..own, record: 5 }
  earlier = Bookmark { entered: :friendly(own), plan: [between((0, 0), (1, 0))] }
  later = Bookmark { entered: :friendly(stale), plan: [between((0, 3), (1, 2))] }
  runs = Logbook { last_played: later.entered, begun: [earlier, later], friendlies: [own, stale] }
  expect runs.restated() == Logbook {
    last_played: :friendly(own),
    begun: [Bookmark { ..later, entered: :friendly(own) }],
    friendlies: [own],
    word_count: 1931,
  }
}
