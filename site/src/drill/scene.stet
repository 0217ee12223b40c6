// The picture of a question.
import ../picture/exhibit { Exhibit, Line, Shortfall, Spill }
import ../picture/layout { Layout }
import ../picture/showing { Showing }
import ../picture/studio { Studio }
import ../rules/pot { Pot }
import ../rules/profile
import ../rules/question { Mark, Question }
import ../words
import ./grip { Grip }

// `answer` is the one that was given, or else the one that's being worked on.
pub view Scene(asked: Question, answer: Int, is_marked: Bool, on.drag: Int) {
  var is_held = false
  var elapsed = 0.0

  live layout = layout_of(asked)
  live shown = asked.pot_after(answer)
  live can_drag = not is_marked and asked is :half_line(_) | :stretch(_)
  live progress = Showing.after(if is_marked { @elapsed } else { 0.0 })

  task show_the_truth {
    run while is_marked

    @elapsed = if Window.matches_media("(prefers-reduced-motion: reduce)") {
      showing.seconds
    } else {
      0.0
    }

    var last_frame = await Window.next_frame()
    while @elapsed < showing.seconds {
      now = await Window.next_frame()
      @elapsed += (now - last_frame) / 1000.0
      last_frame = now
    }
  }

  fn follow(pointer: PointerEvent) {
    if @is_held and @can_drag and grip.answer_under(pointer, asked, @layout) is some(dragged) {
      on.drag(dragged)
    }
  }

  <Studio
    layout={@layout}
    aria-label={description(asked, @shown)}
    class.draggable={@can_drag}
    on.pointerdown={
      @is_held = event.button == 0
      follow(event)
    }
    on.pointermove={follow(event)}
    on.pointerup={@is_held = false}
    on.pointercancel={@is_held = false}
  >
    if asked is :twin(pair) {
      <Exhibit
        pot={pair.known}
        id="known-pot"
        x={@layout.places[0]}
        layout={@layout}
        progress={@progress}
        pour={pair.known.capacity()}
        heading="Will hold {words.ml(pair.known.capacity())}"
      />
    }
    <Exhibit
      pot={@shown}
      id="asked-pot"
      x={@layout.places[@layout.places.size - 1]}
      layout={@layout}
      progress={@progress}
      pour={water_for(asked, answer)}
      heading={if asked is :twin(_) { "Its twin" } else { "" }}
    >
      if asked is :half_line(_) {
        <Line pot={@shown} depth={F64(answer)} label="Your line"/>
      } else if @progress.poured == 1.0 {
        <ExpectedLevel pot={@shown} mark={asked.mark(answer)} layout={@layout}/>
      }
      if @can_drag { <Grip asked={asked} answer={answer} layout={@layout}/> }
    </Exhibit>
  </Studio>
}

// A stretch is framed for the most that it could be, so the frame neither moves nor hints.
fn layout_of(asked: Question) -> Layout {
  if asked is :twin(pair) { return Layout.of([pair.known, pair.twin]) }
  Layout.of([asked.pot_after(asked.limits().1)])
}

fn description(asked: Question, shown: Pot) -> Text {
  this_one = "{shown.form.label}, {words.measurements(shown)}"
  if asked is not :twin(pair) { return "A hand beside a {this_one}, when wet" }
  "A hand beside a {shown.form.label}, {words.measurements(pair.known)}, and a second {this_one}, when wet"
}

// A half-full line gets half of the pot's water. Any other pot gets all that the potter expected it
// to hold, and then more if it isn't full.
fn water_for(asked: Question, answer: Int) -> Int {
  mark = asked.mark(answer)
  if asked is :half_line(_) { mark.judged } else { max(mark.judged, mark.actual) }
}

// Where the water that the potter expected came up to, or else how much of it went over the brim.
view ExpectedLevel(pot: Pot, mark: Mark, layout: Layout) {
  spilled = mark.judged - mark.actual

  if spilled > 0 {
    <Spill pot={pot} layout={layout} label="{words.ml(spilled)} spilled"/>
  } else if spilled < 0 {
    depth = profile.depth_at(pot.inside(), mark.ratio())
    <Shortfall pot={pot} depth={depth} label={words.ml(mark.judged)}/>
  }
}
