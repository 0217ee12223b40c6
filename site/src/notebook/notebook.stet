// The record of every pot: how the loads went, which shapes were hardest, and each answer.
import widgets/dialog
import ../picture/ware { Ware }
import ../rules/drill { Attempt }
import ../rules/form { Form }
import ../rules/loads { load_of }
import ../rules/misses { typical_miss }
import ../rules/pot { Pot }
import ../rules/question
import ../session
import ./entries { Entries }

const loads_shown = 6

live attempts = session.course.attempts

action start_over() {
  skip if running

  detail = "This forgets all of your answers, and what they showed about your eye."
  if await dialog.confirm(
    "Start over?",
    detail: detail,
    accept: "Forget it all",
    is_destructive: true,
  ) {
    session.start_over()
  }
}

pub view Notebook() {
  <div class="report">
    if @attempts.last() is some(latest) {
      <div class="summaries">
        <Shapes attempts={@attempts}/>
        <Loads latest={load_of(latest.number)}/>
      </div>
      <header>
        <hgroup>
          <h2>"Every pot"</h2>
          <p>"Your last {drill.attempts_kept} answers are kept, in this browser only."</p>
        </hgroup>
        <button on.click={start_over()}>"Start over"</button>
      </header>
      <Entries attempts={@attempts}/>
    } else {
      <p class="empty">
        "Your notebook is empty. Each pot that you fire in the drill is written down here."
      </p>
    }
  </div>
}

// These misses have no sign, since which way a potter leans is a bias, and needs more than one
// form.
view Shapes(attempts: List<Attempt>) {
  live room = ware.room_for(Form.all.map(Pot.usual))

  <section class="card">
    <h2>"Typical miss, by shape"</h2>
    <ul class="shelf shapes">
      for shape in Form.all {
        own = attempts.filter(it => it.pot().form == shape)
        miss = typical_miss(own)
        <li
          data-grade={miss.map(percent => question.grade_of(percent).name)}
          class.untried={miss is none}
        >
          <Ware pot={Pot.usual(shape)} room={@room}/>
          <strong>
            if miss is some(percent) { "{percent}%" } else { "–" }
          </strong>
          <span>{shape.label}</span>
          <small>{own.size.with_noun("pot", "pots")}</small>
        </li>
      }
    </ul>
  </section>
}

view Loads(latest: Int) {
  <section class="card">
    <h2>"By load"</h2>
    <ol class="loads">
      for load in max(1, latest - loads_shown + 1)..=latest {
        miss = typical_miss(session.course.attempts_in(load)) else continue
        <li data-grade={question.grade_of(miss).name}>
          <span>"Load {load}"</span>
          <span class="track"><span style.width="{min(100, miss * 2)}%"></span></span>
          <strong>"{miss}%"</strong>
        </li>
      }
    </ol>
  </section>
}
