// The drill's screen.
import ../rules/dealer { load_size }
import ../rules/drill
import ../session
import ./panel { Asking, Verdict }
import ./scene { Scene }

pub view Wheel() {
  live course = session.course
  live marked = @course.marked()
  live answer = @marked?.answer else session.draft else session.asked.starting_point()

  <div class="workspace" key={@course.number}>
    <div class="stage">
      <Scene
        asked={session.asked}
        answer={@answer}
        is_marked={@marked is not none}
        on.drag={session.set_draft(value)}
      />
    </div>
    <section class="panel">
      <p class="eyebrow">
        "Load {drill.load_of(@course.number)} · pot {(@course.number - 1) % load_size + 1} of {load_size}"
      </p>
      if @marked is some(attempt) {
        <Verdict attempt={attempt}/>
      } else {
        <Asking asked={session.asked}/>
      }
    </section>
  </div>
}
