// A field and a slider for an amount of water.
import ../rules/volume { Millilitres }
import ../words

// The slider's stops get farther apart as they grow, so a cup is as easy to set as a jug.
pub const stops: List<Int> = spaced(20, 100, 4)
  + spaced(100, 200, 5)
  + spaced(200, 500, 10)
  + spaced(500, 1000, 20)
  + spaced(1000, 2000, 50)
  + spaced(2000, 5100, 100)

fn spaced(from: Int, to: Int, gap: Int) -> List<Int> {
  List.filled_by((to - from) / gap, step => from + step * gap)
}

fn stop_at(millilitres: Int) -> Int {
  min(stops.partition_point(stop => stop < millilitres), stops.size - 1)
}

table Landmark | label: Str    | millilitres: Int {
  espresso     | "espresso"    | 60
  teacup       | "teacup"      | 180
  can          | "can"         | 330
  wine         | "wine bottle" | 750
  soda         | "big soda"    | 2000
}

pub view AmountField(initial: Millilitres?, takes_focus: Bool, on.pick: Millilitres?) {
  var amount = initial

  fn slide_to(stop: Int) {
    @amount = stops[stop]
    on.pick(@amount)
  }

  <label class="amount">
    <span class="sr-only">"Millilitres"</span>
    <input
      inputmode="numeric"
      autocomplete="off"
      placeholder="?"
      autofocus={takes_focus}
      value={edit @amount}
      on.input={on.pick(@amount)}
    />
    <span aria-hidden="true">"ml"</span>
  </label>
  <div class="scale">
    <input
      type="range"
      aria-label="Slide to an amount"
      aria-valuetext={@amount.map(given => words.ml(given))}
      min="0"
      max={stops.size - 1}
      value={stop_at(@amount else 0)}
      on.input={slide_to(value)}
    />
    <ul aria-label="For comparison">
      for landmark in Landmark.all {
        <li style.left="{100 * stop_at(landmark.millilitres) / (stops.size - 1)}%">
          {landmark.label}
          <small>{landmark.millilitres.with_commas()}</small>
        </li>
      }
    </ul>
  </div>
}
