// What the kiln says when a load is finished.
import test_tabs { css }
import ../helpers/clicks { choose, read }
import ../helpers/saves { open_after, saved_drill }
import ../helpers/students { mug_answers, times_the_truth }
import ../rules/form { Form }
import ../rules/pot { Pot }

with test_tabs

test "the kiln shows this load's misses, and compares them with the last load's" {
  this_load = [257, 270, 231, 283, 308, 193, 334, 360, 514, 1028]
  tab = open_after(mug_answers(List.filled(10, 386) + this_load))
  tab.click("Unload the kiln")
  expect read(tab, ".shelf strong")
    == ["0%", "+5%", "−10%", "+10%", "+20%", "−25%", "+30%", "+40%", "+100%", "×4.0"]
  expect read(tab, "h2") == ["You were typically 23% out."]
  expect read(tab, ".explanation")
    == ["4 of 10 came within 15%. Your typical miss is down from 50% in the last load."]
}

test "the first kiln explains a plus, and a later one says if the typical miss is the same or up" {
  first_load = List.filled(10, 283)
  kilns: [(List<Int>, Int, Str)] = [
    ([], 10, "10 of 10 came within 15%. A plus means that you saw more room than there was."),
    (first_load, 10, "10 of 10 came within 15%. That’s the same as in the last load."),
    (
      List.filled(10, 308),
      20,
      "0 of 10 came within 15%. Your typical miss is up from 10% in the last load.",
    ),
  ]
  for (second_load, miss, explanation) in kilns {
    tab = open_after(mug_answers(first_load + second_load))
    tab.click("Unload the kiln")
    expect read(tab, "h2") == ["You were typically {miss}% out."]
    expect read(tab, ".explanation") == [explanation]
    tab.close()
  }
}

test "a miss of 15% is counted as within 15%, and one of 16% isn't" {
  tab = open_after(mug_answers(List.filled(3, 296) + List.filled(7, 297)))
  tab.click("Unload the kiln")
  expect tab.has_text(css(".explanation"), "3 of 10 came within 15%.")
}

test "the kiln's findings and the next pot follow the clay that's chosen now" {
  // From 12%, a miss on pots that shrink 5% looks like one on shrinkage, and from 5% it doesn't.
  pots = Form.all.map(shape => Pot { ..Pot.usual(shape), shrinkage: 5 })
  answers = (pots + pots + pots[..4]).map(shown => times_the_truth(:capacity(shown), 0.5))
  for (clay, is_exaggerated) in [("Any", true), ("5%", false)] {
    tab = open_after(answers)
    tab.click("Unload the kiln")
    choose(tab, clay)
    if clay == "5%" {
      expect read(tab, ".biases li > *") == [
        "You see less room than there is.",
        "Seen on 8 forms. With ordinary walls and 5% shrinkage, a pot holds about three fifths of the space that it took up wet.",
      ]
    }

    tab.click("Throw the next load")
    expect (saved_drill(tab).deal.question.pot().shrinkage >= 18) == is_exaggerated
    tab.close()
  }
}
