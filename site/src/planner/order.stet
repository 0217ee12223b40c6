// The amount that's wanted, and the ways to size the pot to it.
import ../rules/draft { Draft }
import ../rules/serving
import ../rules/sizing { Way }
import ../rules/unit { Unit }
import ../words
import ./bench { Outcome }

fn size(way: Way) {
  bench.size(way)

  // On a phone, the buttons can be at the very bottom of the window.
  Window.scroll_into_view("sizing-outcome")
}

pub view Order() {
  <form class="part order" on.submit={size(:both)}>
    <div class="wanted">
      <label for="wanted">"Amount wanted"</label>
      <input
        id="wanted"
        inputmode={if bench.current.unit == :ml { "numeric" } else { "decimal" }}
        autocomplete="off"
        value={bench.current.typed}
        on.input={bench.type_amount(value)}
      />
      <select aria-label="Unit" value={bench.current.unit} on.change={bench.choose_unit(value)}>
        for choice in Unit.all { <option value={choice.name}>{choice.label}</option> }
      </select>
    </div>
    <div class="ways">
      <button type="button" on.click={size(:height)}>"Size by height"</button>
      <button type="button" on.click={size(:belly)}>"Size by belly"</button>
      <button>"Size by both"</button>
    </div>
    <div id="sizing-outcome" role="status">
      if bench.outcome is some(outcome) {
        <p class="note" class.danger={outcome.found?.pot() is none}>
          {sentence(outcome, bench.current)}
        </p>
      }
    </div>
  </form>
}

fn sentence(outcome: Outcome, sized: Draft) -> Text {
  (some(found), some(wanted)) = (outcome.found, sized.wanted()) else return help(sized.unit)
  way = outcome.way.name
  match found {
    :fitted(_) => "By {way}, this is the least size that serves {words.ml(wanted)}."
    :smallest(least) => "By {way}, even the smallest serves {words.amount(serving.serves(least, sized.room), sized.unit)}."
    :out_of_reach(most) =>
      "By {way}, no size serves {words.ml(wanted)}. The most is {words.most(most, sized.unit)}."
  }
}

table help(chosen: Unit) -> Str {
  :ml => "Type a whole number of millilitres, from 1 to 20,000."
  :oz => "Type the ounces with at most one decimal, from 0.1 to 676.2."
}
