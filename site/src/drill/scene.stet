// The picture of a question.
import ../picture/cut_pot { CutPot }
import ../picture/layout { Layout }
import ../picture/paths
import ../picture/studio { Studio }
import ../rules/pot { Pot }
import ../rules/question { Question }
import ../words
import ./grip { Grip }

// `answer` is the one that was given, or else the one that's being worked on.
pub view Scene(asked: Question, answer: Int, is_marked: Bool, on.drag: Int) {
  var is_held = false

  live layout = layout_of(asked)
  live shown = asked.pot_after(answer)
  live can_drag = not is_marked and asked is :half_line(_) | :stretch(_)

  fn follow(pointer: PointerEvent) {
    if @is_held and @can_drag and grip.answer_under(pointer, asked, @layout) is some(dragged) {
      on.drag(dragged)
    }
  }

  <Studio
    layout={@layout}
    aria-label={description(asked, @shown)}
    class.draggable={@can_drag}
    on.pointerdown={
      @is_held = event.button == 0
      follow(event)
    }
    on.pointermove={follow(event)}
    on.pointerup={@is_held = false}
    on.pointercancel={@is_held = false}
  >
    if asked is :twin(pair) {
      <Place
        layout={@layout}
        index={0}
        pot={pair.known}
        heading="Will hold {words.ml(pair.known.capacity())}"
      >
        <CutPot pot={pair.known} id="known-pot"/>
      </Place>
    }
    <Place
      class="asked"
      layout={@layout}
      index={@layout.places.size - 1}
      pot={@shown}
      heading={if asked is :twin(_) { "Its twin" } else { "" }}
    >
      <CutPot pot={@shown} id="asked-pot"/>
      if asked is :half_line(_) {
        <Line pot={@shown} depth={F64(answer)} label="Your line"/>
      }
    </Place>
  </Studio>
}

// A stretch is framed for the most that it could be, so the frame neither moves nor hints.
fn layout_of(asked: Question) -> Layout {
  if asked is :twin(pair) { return Layout.of([pair.known, pair.twin]) }
  Layout.of([asked.pot_after(asked.limits().1)])
}

fn description(asked: Question, shown: Pot) -> Text {
  this_one = "{shown.form.label}, {words.measurements(shown)}"
  if asked is not :twin(pair) { return "A hand beside a wet {this_one}" }
  "A hand beside a wet {shown.form.label}, {words.measurements(pair.known)}, and a second {this_one}"
}

// A pot's place on the table, with a heading above it and its clay's name below.
view Place(layout: Layout, index: Int, pot: Pot, heading: Str, children: view(), ...g) {
  <g transform="translate({layout.places[index]} 0)" ...>
    children()
    <text class="heading" y={-paths.silhouette_height(pot) - layout.font_size()}>{heading}</text>
    <text class="caption" y={layout.font_size() * 2.2}>
      "Wet {cut_pot.clay_of(pot.shrinkage).label}"
    </text>
    <text class="caption" y={layout.font_size() * 2.2} dy="1.25em">"shrinks {pot.shrinkage}%"</text>
  </g>
}

// A level across the pot, `depth` above its floor.
view Line(pot: Pot, depth: F64, label: Str) {
  live y = -F64(pot.wall) - depth
  live reach = F64(pot.belly) / 2.0 + 8.0

  <g class="line">
    <line x1={-@reach} x2={@reach} y1={@y} y2={@y}/>
    <text x={-@reach - 3.0} y={@y} dy="0.35em">{label}</text>
  </g>
}
