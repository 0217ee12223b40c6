import test_tabs { BrowserTab, css, open_tab }
import ../helpers/clicks { answer_in_ml, answer_well, read, shows_picture_and }
import ../helpers/saves { open_after, open_at, saved_drill }
import ../helpers/students { mug_answers }
import ../rules/pot { Pot }
import ../rules/question { Question }
import ../rules/reading { Cue }

with test_tabs

test "a whole load can be played, and the next one starts with an empty shelf" {
  tab = open_tab("/")
  for count in 1..=10 {
    answer_well(tab)
    expect read(tab, ".grade") == ["Spot on"]
    expect (tab.count(css(".shelf .ware")), tab.count(css(".vacant"))) == (count, 10 - count)
    tab.click(if count < 10 { "Next pot" } else { "Unload the kiln" })
  }

  expect tab.has_text(css(".explanation"), "10 of 10 came within 15%.")
  tab.click("Throw the next load")
  expect read(tab, ".eyebrow") == ["Load 2 · pot 1 of 10"] and tab.count(css(".vacant")) == 10
}

test "a double click neither skips the verdict nor passes the kiln by" {
  tab = open_tab("/")
  tab.type("Millilitres", "450")
  tab.double_click("Fire it and fill it")
  expect read(tab, "h2") == ["It holds 317 ml."]
  tab.close()

  last = open_after(mug_answers(List.filled(10, 257)))
  last.double_click("Unload the kiln")
  expect read(last, ".eyebrow") == ["Load 1 is out of the kiln"]
}

test "the keyboard alone goes from pot to pot" {
  tab = open_tab("/")
  expect tab.is_focused("Millilitres")
  answer_in_ml(tab, "300")
  tab.press("enter")
  expect tab.is_focused("Height of the line")
  tab.press("right")
  tab.press("enter")
  expect tab.is_focused("Next pot")
}

test "the shelf draws the pots that were fired, to one scale" {
  tall = Pot { ..Pot.usual(:mug), height: 150, shrinkage: 20 }
  tab = open_after(mug_answers([257]) + [(Question.capacity(tall), 300)])
  heights = [1, 2].map(
    place => tab.bounding_box(css(".shelf li:nth-child({place}) .ware path:not([class])")).height
  )
  expect (heights[1] / heights[0]).is_near((150.0 * 0.8) / (95.0 * 0.88), 0.02)
}

test "the label names what was exaggerated" {
  labels: [(Cue, Str)] = [
    (:height, "height"), (:belly, "belly width"), (:wall, "wall thickness"),
    (:shrinkage, "shrinkage"), (:taper, "taper"),
  ]
  for (cue, label) in labels {
    tab = open_at(:capacity(Pot.usual(:jug)), aimed_at: cue)
    expect read(tab, ".aim") == ["Exaggerated for you: {label}"]
    tab.close()
  }
}

test "two potters aren't dealt the same pots" {
  seconds = ["one", "other"].map(name => {
    tab = open_tab("/", browser: name)
    answer_well(tab)
    tab.click("Next pot")
    saved_drill(tab).deal
  })

  expect seconds[0] != seconds[1]
}

test "on a phone that's held sideways, the pot is in sight as it's filled" {
  tab = open_tab("/")
  tab.resize(700, 360)
  answer_in_ml(tab, "450")
  picture = tab.bounding_box(css(".studio"))
  expect picture.y >= 0.0 and picture.y + picture.height <= 360.0
}

test "in a window of any shape, the pot stays in sight of the control that's being used" {
  set_time_limit(3m)
  for width in [320, 570, 720, 850, 1280] {
    for height in [320, 480, 620, 900] {
      tab = open_tab("/", browser: "{width} by {height}")
      tab.resize(width, height)
      tab.set_reduced_motion(true)
      tab.type("Millilitres", "450")
      tab.press("enter")
      expect shows_picture_and(tab, "Next pot", height)
      tab.press("enter")
      expect shows_picture_and(tab, "Height of the line", height)
      expect not tab.overflows_horizontally(css("html"))
      tab.click("Plan a pot")
      for control in ["Shrinkage", "Size by both", "Room at the top", "Height"] {
        tab.focus(control)
        expect shows_picture_and(tab, control, height)
      }

      tab.close()
    }
  }
}
