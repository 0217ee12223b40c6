// What the drill has learned about the potter's eye.
import ../rules/bias { Bias }
import ../rules/drill
import ../rules/fit { Fit }
import ../rules/form { Form }
import ../rules/reading { Cue, Reading }
import ../session
import ./findings
import ./plot { Plot }

pub view Eye() {
  live fitted = Fit.of(session.readings)

  <div class="report">
    <hgroup>
      <h2>"What misleads your eye"</h2>
      <p>
        "A bias is reported only once it has appeared on {bias.forms_needed} different forms. "
        "Each dot is one of your last {drill.attempts_fitted} answers, with the other features’ share of its miss taken out."
      </p>
    </hgroup>
    <Forms forms={Form.all} aria-label="Key to the dots"/>
    <div class="cues">
      for cue in Cue.all {
        found = copy session.biases.first_where(it => it.cue == cue)
        <article id="cue-{cue.name}" class="cue" class.found={found is not none}>
          <h3 class="eyebrow">{cue.label}</h3>
          <Plot cue={cue} readings={session.readings} fit={@fitted} effect={found?.effect}/>
          if found is some(reported) {
            <Finding found={reported}/>
          } else {
            <p class="standing">{standing(session.readings, @fitted, cue)}</p>
          }
          if cue == :overall {
            <p>"An ordinary pot is in a clay that shrinks {session.ordinary_clay}%."</p>
          }
          <p class="advice muted">{findings.advice(cue, session.ordinary_clay)}</p>
        </article>
      }
    </div>
  </div>
}

fn standing(readings: [Reading], fit: Fit, cue: Cue) -> Text {
  forms_tested = bias.forms_tested(readings, cue).size
  if forms_tested == 0 { return "Not tested yet." }
  verdict = if bias.is_ruled_out(readings, fit, cue) { "No steady bias" } else { "Too soon to say" }
  "{verdict}, after {forms_tested.with_noun("form", "forms")}."
}

view Finding(found: Bias) {
  <div class="finding">
    <strong>{findings.headline(found)}</strong>
    <p>{findings.extent(found)}</p>
    <Forms forms={found.forms} aria-label="Forms that it appeared on"/>
  </div>
}

view Forms(forms: [Form], ...ul) {
  <ul class="forms" ...>
    for shape in forms { <li data-form={shape.name}>{shape.label}</li> }
  </ul>
}
