import test_tabs { open_tab }
import ../helpers/clicks { answer_in_ml, read }
import ../helpers/saves { open_at }
import ../helpers/students { twins }
import ../rules/pot { Feature, Pot }

with test_tabs

test "from 200% over, a miss is given as so many times the truth, wherever it's shown" {
  // The first mug holds 317 ml.
  misses = [
    ("949", "You saw 199% more room than there is.", "+199%"),
    ("950", "You saw 3.0 times as much room as there is.", "×3.0"),
  ]
  for (amount, sentence, label) in misses {
    tab = open_tab("/", browser: amount)
    answer_in_ml(tab, amount)
    expect read(tab, ".explanation") == ["You said {amount} ml. {sentence}"]
    expect read(tab, ".shelf strong") == [label]
    tab.click("Notebook")
    expect read(tab, "tbody strong") == [label]
    tab.close()
  }
}

test "a twin that holds more says how much its difference added" {
  differences: [(Feature, Int, Str, Str)] = [
    (:height, 150, "416", "Height went from 9.5 cm to 15.0 cm, which added 62%."),
    (:wall, 3, "310", "Wall thickness went from 6 mm to 3 mm, which added 21%."),
    (:shrinkage, 7, "304", "Shrinkage went from 12% to 7%, which added 18%."),
  ]
  for (feature, size, holds, effect) in differences {
    tab = open_at(twins(Pot.usual(:mug), feature, size))
    answer_in_ml(tab, holds)
    expect read(tab, "h2") == ["The twin holds {holds} ml."]
    expect read(tab, ".explanation")
      == ["{effect} You said {holds} ml. You couldn’t have done better."]
    tab.close()
  }
}
