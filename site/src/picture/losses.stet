// How a pot gets from the size that it looks to the amount that it holds.
import ../rules/pot { Pot }
import ../words

pub view Losses(pot: Pot) {
  live bulk = pot.bulk()
  live wet = pot.wet_capacity()
  live clay = pot.walls_and_floor()
  live fired = pot.capacity()
  live side = F64(pot.fired_scale()) / 100.0

  <figure class="losses">
    <div class="bar" aria-hidden="true">
      <span class="kept" style.flex-grow={@fired}></span>
      <span class="shrunk" style.flex-grow={@wet - @fired}></span>
      <span class="clay" style.flex-grow={@clay}></span>
    </div>
    <dl>
      <div><dt>"The wet pot, clay and all"</dt><dd>{words.ml(@bulk)}</dd></div>
      <div class="clay"><dt>"Walls and floor"</dt><dd>"−{words.ml(@clay)}"</dd></div>
      <div class="shrunk"><dt>"Shrinkage"</dt><dd>"−{words.ml(@wet - @fired)}"</dd></div>
      <div class="kept"><dt>"Room for water"</dt><dd>{words.ml(@fired)}</dd></div>
    </dl>
    <figcaption>
      "Losing {pot.shrinkage}% up, across and back leaves "
      "{@side.to_fixed(2)}³, or {(@side.powi(3) * 100.0).to_fixed(0)}% of the room."
    </figcaption>
  </figure>
}
