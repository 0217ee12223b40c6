// A pot on the table, cut in half to show its wall.
import ../rules/pot { Pot }
import ./paths

// Clays that shrink alike are drawn alike. The style sheet has each one's colors.
pub table Clay | label: Str {
  earthenware  | "earthenware"
  stoneware    | "stoneware"
  porcelain    | "porcelain"
}

pub table clay_of(shrinkage: Int) -> Clay {
  0..=9   => :earthenware
  10..=14 => :stoneware
  else    => :porcelain
}

// `id` has to be unique on the page. The children are drawn inside the pot.
pub view CutPot(pot: Pot, id: Literal, children: view()) {
  live hollow = paths.hollow(pot)
  live foot = paths.mm(pot.outside()[0])

  <g class="pot" data-clay={clay_of(pot.shrinkage).name}>
    <clipPath id={id}><path d={@hollow}/></clipPath>
    <ellipse class="shadow" cx="5" cy="-1" rx={@foot + 14.0} ry="6"/>
    if paths.handle(pot) is some(handle) {
      <path class="handle-edge" d={handle}/>
      <path class="handle" d={handle}/>
    }
    <path class="back" d={paths.back(pot)}/>
    <path class="rim" d={paths.rim(pot)}/>
    <path class="hollow" d={@hollow}/>
    <g clip-path="url(#{id})">
      <path fill="url(#hollow-shade)" d={@hollow}/>
      <path class="rings" d={paths.throwing_rings(pot)}/>
      <path class="floor" d={paths.floor(pot)}/>
      children()
    </g>
    <path class="cut" d={paths.cut_face(pot)}/>
  </g>
}
