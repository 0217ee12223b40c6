// The wall, the table and the hand that every pot is drawn beside.
import ./layout { Layout }

const table_edge = -12.0

// The hand is 180 mm from the crease of its wrist, at y = 0, to the tip of its middle finger.
const hand_outline =
  "M-29 30L-28 0C-36-15-43-40-42-70C-42-82-45-92-48-104L-55-135C-57-146-43-150-40-139"
    + "L-29-100Q-27-96-26-101L-29-161C-29-173-13-174-12-162L-6-107Q-4-103-3-107"
    + "L-1-171C0-183 16-183 16-171L17-106Q18-102 20-106L28-158C30-170 46-167 44-155"
    + "L39-95C38-82 38-70 42-62C46-58 50-64 54-72C58-82 64-93 73-95C80-96 82-90 79-84"
    + "C74-72 72-60 64-46C56-30 42-14 29 0L30 30Z"

const hand_creases = "M-19 0Q0 3 20 0M36-70Q6-56 6-10M34-76Q4-74-22-52M-40-76Q-10-76 12-92"
  + "M-47-117l9-2M-24-132l11-1M-24-151l9-1M2-135h12M3-157h10M27-128l11 1M30-146l10 1M59-72l9 5"

pub view Studio(layout: Layout, children: view(), ...svg) {
  <svg
    class="studio"
    role="img"
    viewBox="0 {layout.top()} {layout.width} {layout.height}"
    font-size={layout.font_size()}
    ...
  >
    <Paints/>
    <rect fill="url(#wall-paint)" y={layout.top()} width={layout.width} height={layout.height}/>
    <Hand x={layout.hand_x}/>
    <rect
      fill="url(#table-paint)"
      y={table_edge}
      width={layout.width}
      height={layout.height * 0.22}
    />
    <text class="caption" x={layout.hand_x} y={layout.font_size() * 2.9}>"An 18 cm hand"</text>
    children()
  </svg>
}

view Hand(x: F64) {
  <g class="hand" transform="translate({x} {table_edge - 6.0})">
    <path class="skin" d={hand_outline}/>
    <path class="creases" d={hand_creases}/>
    <path class="measure" d="M-74 0h8m-4 0V-180m-4 0h8"/>
  </g>
}

view Paints() {
  <defs>
    <radialGradient id="wall-paint" cx="0.62" cy="0.55" r="0.8">
      <stop class="wall-lit" offset="0"/>
      <stop class="wall-shaded" offset="1"/>
    </radialGradient>
    <linearGradient id="table-paint" x2="0" y2="1">
      <stop class="table-far" offset="0"/>
      <stop class="table-near" offset="1"/>
    </linearGradient>
    <linearGradient id="hollow-shade">
      <stop offset="0" stop-color="#1c0e04" stop-opacity="0.5"/>
      <stop offset="0.35" stop-color="#1c0e04" stop-opacity="0.14"/>
      <stop offset="0.68" stop-color="#fff" stop-opacity="0.2"/>
      <stop offset="1" stop-color="#1c0e04" stop-opacity="0.26"/>
    </linearGradient>
  </defs>
}
