import ./championship { fixtures }
import ./field { Field }
import ./friendly { Friendly }
import ./helpers { between }

const first = Entry.championship(0)

fn kept(rivals: Rivals) -> Text? {
  rivals.rival(first, fixtures[0].round()).map(theirs => link.plan_text(theirs.plan))
}

test "a run is read as caravan, camel, caravan, camel, counted from 1" {
  expect run_of(fixtures[0].round(), "1121-2133")?.plan
    == [between((0, 0), (1, 0)), between((1, 0), (2, 2))]
}

test "a run that's malformed, refused, short or too long is dropped, and leaves the rival as it was" {
  crossings = each(
    "1121",
    "1131-1121-2133",
    "1121-2133-2232",
    "1121-2133-2232-2232",
    "1121-2133-1131",
    "1141",
    "banana",
    "",
    "1121-2133-",
    "11212133",
    "1121 2133",
    "2111-2133",
    "1112-1121-2133",
    "0121-2133",
    "1125-2133",
    "1151",
    "1121-213",
    "1121-21333",
  )
  var rivals = Rivals {}
  expect not rivals.meet(first, fixtures[0].round(), crossings) and kept(rivals) is none
  expect rivals.meet(first, fixtures[0].round(), "1323-1323-1323-1121-2133")
  expect not rivals.meet(first, fixtures[0].round(), crossings)
  expect kept(rivals) == "1323-1323-1323-1121-2133"
}

test "a round keeps its shortest rival, and the earlier on a tie" {
  var rivals = Rivals {}
  for (crossings, shortest) in [
    ("1323-1121-2133", "1323-1121-2133"),
    ("2232-1121-2133", "1323-1121-2133"),
    ("1121-2133", "1121-2133"),
    ("2232-1121-2133", "1121-2133"),
  ] {
    expect rivals.meet(first, fixtures[0].round(), crossings) and kept(rivals) == shortest
  }

  expect rivals.rival(:championship(1), fixtures[1].round()) is none
}

test "a saved rival that doesn't win isn't shown, and gives way to one that does" {
  var rivals = Rivals { challenges: [Challenge { entered: first, crossings: "1121" }] }
  expect kept(rivals) is none
  expect rivals.meet(first, fixtures[0].round(), "1121-2133") and kept(rivals) == "1121-2133"
}

test "a friendly's rival is found, beaten and forgotten, whatever record it was saved with" {
  played = friendly.round_of(Field("SEAR HATE GIVE"), Field("GEAR SITE HAVE"))
  own = Friendly { start: played.start, orders: played.orders, record: 3 }
  earlier = Challenge {
    entered: :friendly(Friendly { ..own, record: 5 }),
    crossings: "1423-2232-1121-1423-1131",
  }

  var rivals = Rivals { challenges: [earlier] }
  expect rivals.rival(:friendly(own), played)?.plan.size == 5

  // These share only its starts, or only its orders.
  rivals.forget(:friendly(Friendly { ..own, orders: Field("HEAR SATE GIVE") }))
  rivals.forget(:friendly(Friendly { ..own, start: Field("HEAR SATE GIVE") }))
  expect rivals.challenges == [earlier]

  if each(false, true) {
    expect rivals.meet(:friendly(own), played, "1121-1131-2232")
    expect rivals.rival(:friendly(own), played)?.plan.size == 3
  }

  rivals.forget(:friendly(own))
  expect rivals.challenges == []
}
