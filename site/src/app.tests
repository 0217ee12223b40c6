import test_tabs { css, open_tab, role }
import ./helpers/clicks { answer_in_ml, read, start_over_in }
import ./helpers/saves { open_at, open_saved }
import ./helpers/students { twins }
import ./rules/pot { Pot }
import ./rules/question { Stretch }

with test_tabs

test "the generous mug comes back small" {
  tab = open_tab("/")
  expect read(tab, "h2") == ["How much will this mug hold once it’s fired?"]
  answer_in_ml(tab, "450")
  expect read(tab, ".verdict [role=status] > *")
    == ["Fooled", "It holds 317 ml.", "You said 450 ml. You saw 42% more room than there is."]
  tab.click("Next pot")
  expect read(tab, ".eyebrow") == ["Load 1 · pot 2 of 10"]
}

test "the verdict accounts for every millilitre that the mug seemed to have" {
  tab = open_tab("/")
  answer_in_ml(tab, "450")

  // 674 − 192 is 482, and 482 × 0.87³ is 317.
  expect read(tab, ".losses dd") == ["674 ml", "−192 ml", "−165 ml", "317 ml"]
  expect read(tab, ".losses figcaption")
    == ["Losing 13% up, across and back leaves 0.87³, or 66% of the room."]
  widths = ["kept", "shrunk", "clay"].map(part => tab.bounding_box(css(".bar .{part}")).width)
  expect (widths[0] / widths[1]).is_near(317.0 / 165.0, 0.02)
  expect (widths[0] / widths[2]).is_near(317.0 / 192.0, 0.02)
}

test "the slider and the field give the same amount, whichever was used last" {
  tab = open_tab("/")
  tab.type("Millilitres", "900")
  expect tab.value("Slide to an amount") == "90"
  tab.type("Slide to an amount", "50")
  expect tab.value("Millilitres") == "300"
  tab.press_in("Millilitres", "enter")
  expect read(tab, ".explanation") == ["You said 300 ml. You saw 5% less room than there is."]
}

test "an amount that's missing or makes no sense isn't marked" {
  tab = open_tab("/")
  tab.click("Fire it and fill it")
  expect tab.texts(role(:alert)) == ["Type an amount first, or slide to one."]
  for nonsense in ["", "0", "-300", "lots", "20001"] {
    tab.type("Millilitres", "300")
    answer_in_ml(tab, nonsense)
    expect tab.count(css(".verdict")) == 0
  }

  answer_in_ml(tab, "317")
  expect read(tab, ".explanation") == ["You said 317 ml. You couldn’t have done better."]
}

test "a half-full line has to be moved, and is marked by the water below it" {
  tab = open_at(:half_line(Pot.usual(:flared_bowl)))
  tab.click("Fire it and fill it")
  expect tab.texts(role(:alert)) == ["Move the line first."]
  tab.type("Height of the line", "40")
  expect tab.attribute(css(".line line"), "y1") == "-46"
  tab.click("Fire it and fill it")
  expect read(tab, "h2") == ["It’s half full 74% of the way up."]
  expect read(tab, ".explanation") == [
    "Half of it is 190 ml, and there’s 87 ml below your line. You saw 118% more room than there is.",
  ]
}

test "the tip after a line sends the potter toward the widest part, and not all the way to it" {
  // This tumbler is 119 mm deep, and widest at its rim.
  tab = open_at(:half_line(Pot.usual(:tumbler)))
  tab.type("Height of the line", "107")
  tab.click("Fire it and fill it")
  expect read(tab, ".grade") == ["Fooled"]
  expect read(tab, "h2") == ["It’s half full 63% of the way up."]
  expect read(tab, ".verdict > .muted") == [
    "A slice that’s twice as wide holds four times as much, so start half way up and move toward the widest part.",
  ]
}

test "a stretch is marked by what the stretched pot holds" {
  tab = open_at(:stretch(Stretch { start: Pot.usual(:mug), pull: :up, target: 400 }))
  expect read(tab, "h2") == ["Pull this mug taller, so that it will hold 400 ml."]
  tab.type("Height", "130")
  expect tab.attribute(css(".studio"), "aria-label")?.contains("13.0") == true
  tab.click("Fire it and fill it")
  expect read(tab, "h2") == ["Yours holds 358 ml."]
  expect read(tab, ".losses .kept dd") == ["358 ml"]
  expect read(tab, ".explanation") == [
    "For 400 ml it had to be 14.5 cm tall, and you made it 13.0 cm. You saw 12% more room than there is.",
  ]
}

test "a pot that's to be widened has to be stretched, and is marked by its new belly" {
  tab = open_at(:stretch(Stretch {
    start: Pot { ..Pot.usual(:mug), belly: 70 },
    pull: :out,
    target: 257,
  }))

  expect read(tab, "h2") == ["Widen this mug, so that it will hold 257 ml."]
  tab.click("Fire it and fill it")
  expect tab.texts(role(:alert)) == ["Stretch the pot first."]
  tab.type("Belly width", "88")
  tab.click("Fire it and fill it")
  expect read(tab, ".explanation") == [
    "For 257 ml it had to be 8.8 cm wide, and you made it 8.8 cm. You couldn’t have done better.",
  ]
}

test "a pair says what its one difference is, and what that did" {
  tab = open_at(twins(Pot.usual(:mug), :wall, 11))
  expect read(tab, "h2") == ["The first mug will hold 257 ml. How much will its twin hold?"]
  expect read(tab, ".hint") == ["The twin has thicker walls. Everything else is the same."]
  answer_in_ml(tab, "220")
  expect read(tab, "h2") == ["The twin holds 181 ml."]
  expect read(tab, ".explanation") == [
    "Wall thickness went from 6 mm to 11 mm, which took away 30%. You said 220 ml. You saw 22% more room than there is.",
  ]
}

test "a reload keeps the pot, and gives no second try" {
  tab = open_tab("/")
  answer_in_ml(tab, "450")
  tab.reload()
  expect read(tab, "h2") == ["It holds 317 ml."]
  tab.click("Next pot")
  second = tab.attribute(css(".cut"), "d")
  tab.reload()
  expect tab.attribute(css(".cut"), "d") == second
}

test "two tabs share one drill, and a half-made answer doesn't pass to the next pot" {
  (one, other) = (open_tab("/"), open_tab("/"))
  one.type("Millilitres", "60")
  answer_in_ml(other, "450")
  expect read(one, "h2") == ["It holds 317 ml."]
  other.click("Next pot")
  one.click("Fire it and fill it")
  expect one.texts(role(:alert)) == ["Move the line first."]
}

test "a save that can't be read gives way to a fresh drill" {
  tab = open_saved(`{"number": -4}`)
  answer_in_ml(tab, "450")
  expect read(tab, "h2") == ["It holds 317 ml."]
}

test "a pot is drawn to the same scale as the hand" {
  tab = open_at(:capacity(Pot.usual(:bottle)))
  hand = tab.bounding_box(css(".hand .measure"))
  cut = tab.bounding_box(css(".cut"))
  expect (cut.height / hand.height).is_near(195.0 / 180.0, 0.01)
  expect (cut.width / hand.height).is_near(110.0 / 180.0, 0.01)
}

test "the wall is drawn as thick as it is" {
  tab = open_at(:capacity(Pot { ..Pot.usual(:jar), wall: 11 }))
  (cut, hollow) = (tab.bounding_box(css(".cut")), tab.bounding_box(css(".hollow")))
  expect (hollow.width / cut.width).is_near((135.0 - 22.0) / 135.0, 0.01)
}

test "the drill goes on when the browser can't save it" {
  tab = open_tab("/")
  tab.set_storage_full(true)
  answer_in_ml(tab, "450")
  tab.click("Next pot")
  expect read(tab, ".shelf strong") == ["+42%"]
  expect read(tab, ".eyebrow") == ["Load 1 · pot 2 of 10"]
}

test "starting over in one tab takes the other back to a wet mug" {
  (one, other) = (open_tab("/"), open_tab("/"))
  answer_in_ml(one, "450")
  start_over_in(other)
  other.click("Notebook")
  expect one.count(css(".water")) == 0
  expect read(one, ".asked-pot .caption")[0] == "Wet stoneware"
  answer_in_ml(one, "317")
  expect read(other, "tbody strong") == ["0%"]
}

test "every screen fits a small phone" {
  tab = open_at(twins(Pot.usual(:flared_bowl), :belly, 240))
  tab.resize(340, 700)
  expect not tab.overflows_horizontally(css("html"))
  answer_in_ml(tab, "20000")
  for screen in ["Your eye", "Notebook", "Plan a pot", "Drill"] {
    tab.click(screen)
    expect not tab.overflows_horizontally(css("html"))
  }
}

test "nothing that's clicked or typed at random breaks the page" {
  set_time_limit(5m)
  simulate(only: [], () => {
    tab = open_tab("/")
    tab.set_frame_rate(4)
    tab.run_random_steps(40)
  })
}
