// A small picture of a finished pot, whole and glazed.
import ../rules/pot { Pot }
import ./paths

// The side of a square that any of these pots would fit in, so they can be drawn to one scale.
pub fn room_for(pots: [Pot]) -> F64 {
  sizes = pots.map(it => max(F64(it.height), F64(it.belly) + 2.0 * paths.handle_reach(it)))
  max(200.0, sizes.max() else 0.0) + 10.0
}

// The style sheet has a glaze for each form.
pub view Ware(pot: Pot, room: F64) {
  <svg
    class="ware"
    data-form={pot.form.name}
    viewBox="{-room / 2.0} {-room} {room} {room}"
    aria-hidden="true"
  >
    <g transform="scale({F64(pot.fired_scale()) / 100.0})">
      if paths.handle(pot) is some(handle) { <path class="handle" d={handle}/> }
      <path d={paths.outline(pot)}/>
      <path class="gleam" d={paths.outline(pot)} transform="translate(0 -4) scale(0.62 0.92)"/>
    </g>
  </svg>
}
