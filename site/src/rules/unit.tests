test "an amount is whole millilitres, from 1 to 20,000" {
  amounts: [(Str, Int)] = [
    ("1", 1), (" 350 ", 350), ("2000", 2000), ("2,000", 2000), ("20,000", 20_000),
  ]
  for (typed, amount) in amounts { expect Unit.ml.read(typed) == amount }
}

test "ounces have at most one decimal, and are rounded to the nearest millilitre" {
  amounts: [(Str, Int)] = [
    ("0.1", 3), (".5", 15), ("12", 355), ("12.0", 355), ("16", 473), ("676.2", 19_998),
  ]
  for (typed, amount) in amounts { expect Unit.oz.read(typed) == amount }
}

test "anything else isn't an amount" {
  for typed in ["350.5", "350.0", "20001", "3,50", "350,", ",350"] {
    expect Unit.ml.read(typed) is none
  }

  for typed in ["12.25", "12.50", "676.3", "0.0", "12,5", "12.", "1.2.3", "1.-"] {
    expect Unit.oz.read(typed) is none
  }

  for typed in ["", " ", "0", ".", "-5", "+5", "1e2", "1 2", "12 oz", "99999999999999999999999"] {
    expect Unit.all.all(unit => unit.read(typed) is none)
  }
}

test "any text can be typed" (unit: Unit, typed: Text) { _ = unit.read(typed) }

test "every amount that can be typed is written back as it was" {
  for amount in 1..=20_000 { expect Unit.ml.read(Unit.ml.write(amount)) == amount }
  for tenths in 1..=6762 {
    typed = (F64(tenths) / 10.0).to_fixed(1).without_trailing_zeros()
    amount = Unit.oz.read(typed) else panic("refused")
    expect F64(amount).is_near(F64(tenths) * 2.95735, 0.5) and Unit.oz.write(amount) == typed
  }
}

test "479 ml are 16.2 oz" { expect tenths_in(479) == 162 }
