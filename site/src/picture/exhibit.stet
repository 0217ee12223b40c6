// A pot in its place on the table, at any moment from wet to fired and filled.
import ../rules/pot { Pot }
import ../rules/profile
import ../words
import ./cut_pot { CutPot }
import ./layout { Layout }
import ./paths
import ./showing { Showing }

// `pour` is how many millilitres go in, which may be more than fit. `heading` stands above the pot
// until the water comes, and the children are drawn on the pot and shrink with it. `level` is how
// deep the water stands, if that's known, since a rounded amount can be well out in a narrow neck.
pub view Exhibit(
  pot: Pot,
  id: Literal,
  x: F64,
  layout: Layout,
  progress: Showing,
  pour: Int,
  heading: Str,
  level: F64? = none,
  children: view(),
) {
  live capacity = pot.capacity()
  live inside = pot.inside()
  live wet_outline = paths.outline(pot)
  live scale = 1.0 - F64(pot.shrinkage) / 100.0 * progress.fired
  live poured = progress.poured_of(pour, @capacity)
  live depth = level else profile.depth_at(@inside, F64(@poured) / F64(@capacity))

  <g
    class={id}
    transform="translate({x} 0)"
    style.--fired={progress.fired}
    style.--heat={progress.heat()}
  >
    if @poured > @capacity {
      <Puddle pot={pot} share={F64(@poured - @capacity) / F64(@capacity)} room={layout.width - x}/>
    }
    if progress.fired > 0.0 { <path class="wet-outline" d={@wet_outline}/> }
    <g class="shrinking" transform="scale({@scale.round_to(4)})">
      <CutPot pot={pot} id={id}>
        if @poured > 0 {
          <Water pot={pot} depth={@depth} radius={paths.radius_at(@inside, @depth)}/>
        }
      </CutPot>
      if progress.is_pouring() {
        <path class="stream" d="M0 {layout.top() / @scale}V{-F64(pot.wall) - @depth}"/>
      }
      children()
    </g>
    <text class="heading" class.of-water={progress.poured > 0.0} y={heading_y(pot, layout)}>
      if progress.poured > 0.0 { {words.ml(min(@poured, @capacity))} } else { {heading} }
    </text>
    <Caption pot={pot} is_fired={progress.fired == 1.0} y={layout.font_size() * 2.2}/>
  </g>
}

fn heading_y(pot: Pot, layout: Layout) -> F64 {
  -paths.silhouette_height(pot) - layout.font_size() * 0.8
}

view Water(pot: Pot, depth: F64, radius: F64) {
  live surface = F64(pot.wall) + depth

  <rect class="water" x={-pot.belly} width={2 * pot.belly} y={-@surface} height={depth}/>
  <path class="surface" d="{paths.far_arc(radius, @surface)}Z"/>
}

// `share` is what's been spilled, as a share of what the pot holds. `room` is how far it is from
// the pot's middle to the frame.
view Puddle(pot: Pot, share: F64, room: F64) {
  live spread = min(share, 1.0).sqrt()
  live smallest = paths.mm(pot.outside()[0]) + 8.0

  // The drop ends up to 16 mm beyond the puddle, and stays 4 mm inside the frame.
  live radius = @smallest + min(55.0, room - 20.0 - @smallest) * @spread

  <g class="puddle">
    <ellipse cy="-1" rx={@radius} ry={3.0 + 6.0 * @spread}/>
    <ellipse cx={@radius + 9.0} cy="2" rx={7.0 * @spread} ry={1.8 * @spread}/>
  </g>
}

view Caption(pot: Pot, is_fired: Bool, y: F64) {
  (state, shrinks) = if is_fired { ("Fired", "shrank") } else { ("Wet", "shrinks") }

  <text class="caption" y={y}>"{state} {cut_pot.clay_of(pot.shrinkage).label}"</text>
  <text class="caption" y={y} dy="1.25em">"{shrinks} {pot.shrinkage}%"</text>
}

// A level across the pot, `depth` above its floor.
pub view Line(pot: Pot, depth: F64, label: Str) {
  <Level pot={pot} depth={depth}>
    <text x={-reach(pot) - 3.0} y={-F64(pot.wall) - depth} dy="0.35em">{label}</text>
  </Level>
}

// The level that too little water came to. Beside the pot, its label could reach a neighbour, so
// it's on the pot, on whichever side of the line has more room.
pub view Shortfall(pot: Pot, depth: F64, label: Str) {
  live is_high = 2.0 * depth > F64(pot.height - pot.wall)

  <Level pot={pot} depth={depth}>
    <text
      class="shortfall"
      y={-F64(pot.wall) - depth}
      dy={if @is_high { "1.2em" } else { "-0.5em" }}
    >
      {label}
    </text>
  </Level>
}

// A level at the fired pot's brim. Its label is too long to fit beside the pot, so it stands above
// the heading, which doesn't shrink with the pot.
pub view Spill(pot: Pot, layout: Layout, label: Str) {
  live y = (heading_y(pot, layout) - layout.font_size() * 1.9) * 100.0 / F64(pot.fired_scale())

  <Level pot={pot} depth={F64(pot.height - pot.wall)}>
    <text class="spill" y={@y}>{label}</text>
  </Level>
}

// A level with no label of its own.
pub view Level(pot: Pot, depth: F64, children: view()) {
  live y = -F64(pot.wall) - depth

  <g class="line">
    <line x1={-reach(pot)} x2={reach(pot)} y1={@y} y2={@y}/>
    children()
  </g>
}

fn reach(pot: Pot) -> F64 { F64(pot.belly) / 2.0 + 6.0 }
