fn plan(name: Str, height: pot.Height = 95) -> Plan {
  Plan {
    name: read_name(name) else panic("not a name"),
    pot: Pot { ..Pot.usual(:mug), height },
    room: 10,
    unit: :oz,
    wanted: 473,
  }
}

fn full_list() -> Plans {
  var kept = Plans()
  for number in 1..=30 {
    kept.add(plan("Mug {number}")) catch _ { panic("refused") }
  }

  kept
}

test "a name has 1 to 40 characters, once it's trimmed" {
  expect read_name(" Diner mug\u{a0}") == "Diner mug"
  for letter in ["a", "é", "🏺"] {
    expect read_name(" {letter.repeat(40)} ") == letter.repeat(40)
    expect read_name(letter.repeat(41)) is none
  }

  for blank in ["", "   ", "\u{3000}\t"] { expect read_name(blank) is none }
}

test "a name is taken whatever its case, but only A to Z have a case" {
  var kept = Plans()
  kept.add(plan("Café mug"))
  expect kept.add(plan("CAFé MUG")) fails Refusal.taken("Café mug")
  kept.add(plan("CAFÉ MUG"))
  expect kept.all == [plan("CAFÉ MUG"), plan("Café mug")]
}

test "a replaced plan takes the new spelling, and goes to the top" {
  var kept = Plans()
  for name in ["Cup", "Diner mug", "Litre jug"] { kept.add(plan(name)) }
  kept.replace(plan("DINER MUG", height: 125))
  expect kept.all == [plan("DINER MUG", height: 125), plan("Litre jug"), plan("Cup")]
}

test "a full list refuses a new name until one is deleted, but a plan can be replaced" {
  var kept = full_list()
  expect kept.add(plan("Cup")) fails Refusal.full
  expect kept.replace(plan("Cup")) fails Refusal.full
  expect kept.add(plan("mug 1")) fails Refusal.taken("Mug 1")
  expect kept.delete("Cup") fails Refusal.gone
  expect kept == full_list()
  kept.replace(plan("mug 1"))
  kept.delete("Mug 2")
  kept.add(plan("Cup"))
  expect kept.all == [plan("Cup"), plan("mug 1")] + full_list().all[..28]
}

const cup = `{"name":"Cup","pot":{"form":"mug","height":95,"belly":88,"wall":6,"shrinkage":12},`
  + `"room":0,"unit":"ml"}`

test "a save that the page couldn't have made isn't read" {
  saved = json.encode(full_list())
  expect json.try_decode<Plans>(saved) == full_list()
  expect json.try_decode<Plans>(`{"all":[` + cup + "]}") is not none
  damages: [(Str, Text)] = [
    (`"height":95`, `"height":300`),
    (`"belly":88`, `"belly":60`),
    (`"room":10`, `"room":31`),
    (`"wanted":473`, `"wanted":0`),
    (`"oz"`, `"pint"`),
    (`"Mug 7"`, `""`),
    ("Mug 7", "a".repeat(41)),
    ("Mug 7", "MUG 8"),
    ("[", "[{cup},"),
  ]
  for (from, to) in damages {
    expect json.try_decode<Plans>(saved.replace(from, to)) is none
  }
}
