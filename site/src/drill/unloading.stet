// What's said when a load of ten pots is finished.
import ../eye/findings
import ../rules/bias { Bias }
import ../rules/drill { Drill }
import ../rules/loads { load_of }
import ../rules/misses { typical_miss }
import ../rules/pot { OwnClay }
import ./panel { Onward }

pub view Unloading(course: Drill, biases: List<Bias>, ordinary_clay: OwnClay) {
  live load = load_of(course.number)
  live attempts = course.attempts_in(@load)
  live close = @attempts.count(it => it.mark().grade() is :spot_on | :close)

  <div class="verdict">
    <div role="status">
      if typical_miss(@attempts) is some(miss) {
        <h2>"You were typically {miss}% out."</h2>
        <p class="explanation">
          "{@close} of {@attempts.size} came within 15%. "
          {comparison(miss, typical_miss(course.attempts_in(@load - 1)))}
        </p>
      }
    </div>
    if biases.is_empty() {
      <p class="muted">
        "There’s no bias to report. One has to appear on {bias.forms_needed} different forms before it counts, "
        "and the next load will follow up any sign of one."
      </p>
    } else {
      <ul class="biases" aria-label="Your biases">
        for found in biases key found.cue {
          <li>
            <strong>{findings.headline(found)}</strong>
            <span class="muted">
              "Seen on {found.forms.size} forms. {findings.advice(found.cue, ordinary_clay)}"
            </span>
          </li>
        }
      </ul>
    }
    <Onward>"Throw the next load"</Onward>
  </div>
}

fn comparison(miss: Int, last_time: Int?) -> Text {
  before = last_time else return "A plus means that you saw more room than there was."
  if miss == before { return "That’s the same as in the last load." }
  "Your typical miss is {if miss < before { "down" } else { "up" }} from {before}% in the last load."
}
