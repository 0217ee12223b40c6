// The question's controls, and the verdict on each kind of answer.
import test_tabs { css, open_tab, role }
import ../helpers/clicks { answer_in_ml, read }
import ../helpers/saves { open_at }
import ../helpers/students { twins }
import ../rules/pot { Feature, Pot }
import ../rules/question { Stretch }

with test_tabs

test "the generous mug comes back small" {
  tab = open_tab("/")
  expect read(tab, "h2") == ["How much will this mug hold once it’s fired?"]
  answer_in_ml(tab, "450")
  expect read(tab, ".verdict [role=status] > *")
    == ["Fooled", "It holds 317 ml.", "You said 450 ml. You saw 42% more room than there is."]
  tab.click("Next pot")
  expect read(tab, ".eyebrow") == ["Load 1 · pot 2 of 10"]
}

test "the verdict accounts for every millilitre that the mug seemed to have" {
  tab = open_tab("/")
  answer_in_ml(tab, "450")

  // 674 − 192 is 482, and 482 × 0.87³ is 317.
  expect read(tab, ".losses dd") == ["674 ml", "−192 ml", "−165 ml", "317 ml"]
  expect read(tab, ".losses figcaption")
    == ["Losing 13% up, across and back leaves 0.87³, or 66% of the room."]
  widths = ["kept", "shrunk", "clay"].map(part => tab.bounding_box(css(".bar .{part}")).width)
  expect (widths[0] / widths[1]).is_near(317.0 / 165.0, 0.02)
  expect (widths[0] / widths[2]).is_near(317.0 / 192.0, 0.02)
}

test "an amount that's missing or makes no sense isn't marked" {
  tab = open_tab("/")
  tab.click("Fire it and fill it")
  expect tab.texts(role(:alert)) == ["Type an amount first, or slide to one."]
  for nonsense in ["", "0", "-300", "lots", "20001"] {
    tab.type("Millilitres", "300")
    answer_in_ml(tab, nonsense)
    expect tab.count(css(".verdict")) == 0
  }

  answer_in_ml(tab, "317")
  expect read(tab, ".explanation") == ["You said 317 ml. You couldn’t have done better."]
}

test "a half-full line has to be moved, and is marked by the water below it" {
  tab = open_at(:half_line(Pot.usual(:flared_bowl)))
  tab.click("Fire it and fill it")
  expect tab.texts(role(:alert)) == ["Move the line first."]
  tab.type("Height of the line", "40")
  expect tab.attribute(css(".line line"), "y1") == "-46"
  tab.click("Fire it and fill it")
  expect read(tab, "h2") == ["It’s half full 74% of the way up."]
  expect read(tab, ".explanation") == [
    "Half of it is 190 ml, and there’s 87 ml below your line. You saw 118% more room than there is.",
  ]
}

test "the tip after a line sends the potter toward the widest part, and not all the way to it" {
  // This tumbler is 119 mm deep, and widest at its rim.
  tab = open_at(:half_line(Pot.usual(:tumbler)))
  tab.type("Height of the line", "107")
  tab.click("Fire it and fill it")
  expect read(tab, ".grade") == ["Fooled"]
  expect read(tab, "h2") == ["It’s half full 63% of the way up."]
  expect read(tab, ".verdict > .muted") == [
    "A slice that’s twice as wide holds four times as much, so start half way up and move toward the widest part.",
  ]
}

test "a stretch is marked by what the stretched pot holds" {
  tab = open_at(:stretch(Stretch { start: Pot.usual(:mug), pull: :up, target: 400 }))
  expect read(tab, "h2") == ["Pull this mug taller, so that it will hold 400 ml."]
  tab.type("Height", "130")
  expect tab.attribute(css(".studio"), "aria-label")?.contains("13.0") == true
  tab.click("Fire it and fill it")
  expect read(tab, "h2") == ["Yours holds 358 ml."]
  expect read(tab, ".losses .kept dd") == ["358 ml"]
  expect read(tab, ".explanation") == [
    "For 400 ml it had to be 14.5 cm tall, and you made it 13.0 cm. You saw 12% more room than there is.",
  ]
}

test "a pot that's to be widened has to be stretched, and is marked by its new belly" {
  tab = open_at(:stretch(Stretch {
    start: Pot { ..Pot.usual(:mug), belly: 70 },
    pull: :out,
    target: 257,
  }))

  expect read(tab, "h2") == ["Widen this mug, so that it will hold 257 ml."]
  tab.click("Fire it and fill it")
  expect tab.texts(role(:alert)) == ["Stretch the pot first."]
  tab.type("Belly width", "88")
  tab.click("Fire it and fill it")
  expect read(tab, ".explanation") == [
    "For 257 ml it had to be 8.8 cm wide, and you made it 8.8 cm. You couldn’t have done better.",
  ]
}

test "a pair says what its one difference is, and what that did" {
  tab = open_at(twins(Pot.usual(:mug), :wall, 11))
  expect read(tab, "h2") == ["The first mug will hold 257 ml. How much will its twin hold?"]
  expect read(tab, ".hint") == ["The twin has thicker walls. Everything else is the same."]
  answer_in_ml(tab, "220")
  expect read(tab, "h2") == ["The twin holds 181 ml."]
  expect read(tab, ".explanation") == [
    "Wall thickness went from 6 mm to 11 mm, which took away 30%. You said 220 ml. You saw 22% more room than there is.",
  ]
}

test "from 200% over, a miss is given as so many times the truth, wherever it's shown" {
  // The first mug holds 317 ml.
  misses = [
    ("949", "You saw 199% more room than there is.", "+199%"),
    ("950", "You saw 3.0 times as much room as there is.", "×3.0"),
  ]
  for (amount, sentence, label) in misses {
    tab = open_tab("/", browser: amount)
    answer_in_ml(tab, amount)
    expect read(tab, ".explanation") == ["You said {amount} ml. {sentence}"]
    expect read(tab, ".shelf strong") == [label]
    tab.click("Notebook")
    expect read(tab, "tbody strong") == [label]
    tab.close()
  }
}

test "a twin that holds more says how much its difference added" {
  differences: [(Feature, Int, Str, Str)] = [
    (:height, 150, "416", "Height went from 9.5 cm to 15.0 cm, which added 62%."),
    (:wall, 3, "310", "Wall thickness went from 6 mm to 3 mm, which added 21%."),
    (:shrinkage, 7, "304", "Shrinkage went from 12% to 7%, which added 18%."),
  ]
  for (feature, size, holds, effect) in differences {
    tab = open_at(twins(Pot.usual(:mug), feature, size))
    answer_in_ml(tab, holds)
    expect read(tab, "h2") == ["The twin holds {holds} ml."]
    expect read(tab, ".explanation")
      == ["{effect} You said {holds} ml. You couldn’t have done better."]
    tab.close()
  }
}
