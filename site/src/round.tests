import ./deal { deal }

test "marks are taken in turn, and only once" {
  var played = deal(1)
  played.mark(1, 30)
  played.mark(0, 10)
  played.mark(0, 20)
  expect played.marks == [10] and played.next_turn() == 1

  for turn in 1..shot_count { played.mark(turn, 0) }
  expect played.next_turn() is none
}

test "a saved round reads back, unless it no longer keeps the rules" {
  saved = json.encode(deal(1))
  expect json.try_decode<Round>(saved) == deal(1)

  unbalanced = saved.replace(`"roof":"plain"`, `"roof":"crosswise"`)
  expect json.try_decode<Round>(unbalanced) is none

  too_short = saved.replace("\"run_up\":{deal(1).shot(0).kick.run_up}", `"run_up":600`)
  expect json.try_decode<Round>(too_short) is none
}

test "a round's kind is saved, and one that was saved without a kind is ordinary" {
  saved = json.encode(deal(1, kind: :blind))
  expect json.try_decode<Round>(saved)?.kind == :blind
  expect json.try_decode<Round>(saved.replace(`,"kind":"blind"`, "")) == deal(1, kind: :ordinary)
  expect json.try_decode<Round>(saved.replace("blind", "blend")) is none
}
