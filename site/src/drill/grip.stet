// Answering by dragging in the picture.
import ../picture/layout { Layout }
import ../rules/pot { Pot }
import ../rules/question { Question }

// The answer that a pointer in the picture stands for, if the question is one to drag.
pub fn answer_under(pointer: PointerEvent, asked: Question, layout: Layout) -> Int? {
  zoom = layout.width / pointer.width
  across = pointer.x * zoom - layout.places[0]
  up = -(pointer.y * zoom + layout.top())
  length = match asked {
    :half_line(shown) => up - F64(shown.wall)
    :stretch(stretch) => if stretch.pull == :up { up } else { across.abs() * 2.0 }
    else => return none
  }

  length.round().to_int()
}

// A knob that shows where to take hold, and which way to drag.
pub view Grip(asked: Question, answer: Int, layout: Layout) {
  shown = asked.pot_after(answer)
  (x, y, turn) = match asked {
    :half_line(_) => (0, -shown.wall - answer, 0)
    :stretch(stretch) if stretch.pull == :up => (0, -shown.height, 0)
    :stretch(_) => (-shown.belly / 2, -widest_level(shown), 90)
    else => return
  }

  <g class="grip" transform="translate({x} {y}) rotate({turn}) scale({layout.font_size() / 16.0})">
    <circle r="15"/>
    <path d="M-5-3 0-8 5-3M-5 3 0 8 5 3"/>
  </g>
}

// This goes by the form's usual belly, so that the knob stays level as it's dragged.
fn widest_level(shown: Pot) -> Int {
  outside = Pot { ..shown, belly: shown.form.usual_belly }.outside()
  outside.find(outside.max() else 0) else panic("a pot has a widest part")
}
