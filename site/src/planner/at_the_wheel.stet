// What to measure and weigh, to throw the planned pot.
import ../rules/measures
import ../rules/pot { Pot }
import ../rules/serving { Room }
import ../words

pub view AtTheWheel(planned: Pot, room: Room) {
  <section class="part at-the-wheel">
    <h2>"At the wheel"</h2>
    <dl class="figures">
      <div><dt>"Inside depth"</dt><dd>{words.cm(measures.inside_depth(planned))}</dd></div>
      <div><dt>"Inside rim width"</dt><dd>{words.cm(measures.inside_rim(planned))}</dd></div>
      <div><dt>"Clay to weigh out"</dt><dd>{words.grams(measures.clay_grams(planned))}</dd></div>
    </dl>
    <p class="muted note">
      "The clay leaves out trimmings and any handle."
      if room > 0 {
        " The fill line is {words.mm(serving.line_drop(planned, room))} down the wet pot, which leaves {words.mm(room)} once it’s fired."
      }
    </p>
  </section>
}
