import ./helpers { between }

test "the text that either version of the page saved is read as the same run" {
  text = each(
    `{"entered":{"championship":1},"plan":[{"first":{"caravan":1,"place":1},"second":{"caravan":2,"place":1}}],"was_guided":true}`,
    `{"stet_version":2,"last_played":{"championship":1},"begun":[{"entered":{"championship":1},"plan":[{"first":{"caravan":1,"place":1},"second":{"caravan":2,"place":1}}],"was_guided":true}]}`,
  )
  saved = json.decode_saved<Logbook>(text)
  expect saved.bookmark(saved.last_played)
    == Bookmark { entered: :championship(1), plan: [between((1, 1), (2, 1))], was_guided: true }
}
