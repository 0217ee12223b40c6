// What's said when a load of ten pots is finished.
import ../rules/drill { Drill }
import ./panel { Onward }

pub view Unloading(course: Drill) {
  live load = drill.load_of(course.number)
  live attempts = course.attempts_in(@load)
  live close = @attempts.count(it => it.mark().grade() is :spot_on | :close)

  <div class="verdict">
    <div role="status">
      if drill.typical_miss(@attempts) is some(miss) {
        <h2>"You were typically {miss}% out."</h2>
        <p class="explanation">
          "{@close} of {@attempts.size} came within 15%. "
          {comparison(miss, drill.typical_miss(course.attempts_in(@load - 1)))}
        </p>
      }
    </div>
    <Onward>"Throw the next load"</Onward>
  </div>
}

fn comparison(miss: Int, last_time: Int?) -> Text {
  before = last_time else return "A plus means that you saw more room than there was."
  if miss == before { return "That’s the same as in the last load." }
  "Your typical miss is {if miss < before { "down" } else { "up" }} from {before}% in the last load."
}
