// Sizes the pot, and gives its height and belly.
fn sized(edit draft: Draft, way: Way, amount: Str) -> (Int, Int) {
  draft.typed = amount
  _ = draft.size(way)
  (draft.pot.height, draft.pot.belly)
}

// The usual mug, once sizing has rounded it to another proportion.
fn small_mug() -> Draft {
  var draft = Draft()
  draft.room = 10
  expect sized(edit draft, :both, "90") == (74, 69)
  draft
}

test "sizings by both in a row use the proportion from before the first" {
  var draft = small_mug()
  expect sized(edit draft, :both, "350") == (109, 101)
}

test "a refused sizing, or a change that leaves the height and belly alone, doesn't end the row" {
  var draft = small_mug()
  expect sized(edit draft, :height, "5000") == (74, 69)
  expect sized(edit draft, :belly, "lots") == (74, 69)
  draft.slide(:wall, 6)
  draft.slide(:shrinkage, 12)
  expect sized(edit draft, :both, "350") == (109, 101)
}

test "a height or a belly that's set in another way starts a new row" {
  for feature in [Feature.height, Feature.belly] {
    var draft = small_mug()
    draft.slide(feature, draft.pot.size_of(feature))
    expect sized(edit draft, :both, "350") == (108, 101)
  }

  for way in [Way.height, Way.belly] {
    var draft = small_mug()
    expect sized(edit draft, way, "93") == (74, 69)
    expect sized(edit draft, :both, "350") == (108, 101)
  }
}

test "another form is sized in its own proportion" {
  var draft = small_mug()
  draft.choose_form(:jug)
  draft.slide(:shrinkage, 15)
  draft.room = 25
  expect sized(edit draft, :both, "1000") == (203, 148)
}

test "a plan opens as it was kept, but for an amount that isn't valid" {
  entries: [(Unit, Str, Str)] = [
    (:ml, "1,000", "1000"), (:oz, "16", "16"), (:oz, "8.5", "8.5"), (:oz, "12.25", ""),
    (:ml, "", ""),
  ]
  for (chosen, typed, restored) in entries {
    var draft = small_mug()
    draft.choose_unit(chosen)
    draft.typed = typed
    opened = Draft.of(draft.named("Cup"))
    expect (opened.pot, opened.room, opened.unit) == (draft.pot, 10, chosen)
    expect opened.typed == restored
  }
}

test "an opened plan is sized in its own proportion" {
  var draft = Draft.of(small_mug().named("Cup"))
  expect sized(edit draft, :both, "350") == (108, 101)
}
