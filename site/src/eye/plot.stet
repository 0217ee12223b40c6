// A potter's misses, plotted against one cue.
import ../rules/fit { Fit }
import ../rules/reading { Cue, Reading }
import ./findings

// The plot reaches this many steps and this large a miss from its middle, and holds anything that's
// farther out at its edge.
const widest_step = 3.0
const widest_miss = 0.9

fn x_of(step: F64) -> F64 {
  (170.0 + step.clamp(-widest_step, widest_step) * 40.0).round_to(1)
}

fn y_of(miss: F64) -> F64 {
  (62.0 - miss.clamp(-widest_miss, widest_miss) * 60.0).round_to(1)
}

// `effect` is the slope of the line to draw, and is given only for a bias that's been reported.
pub view Plot(cue: Cue, readings: List<Reading>, fit: Fit, effect: F64?) {
  live bearing = readings.filter(it => it.step(cue) != 0.0)

  <svg
    class="plot"
    viewBox="0 0 300 138"
    role="img"
    aria-label="{cue.label}: a plot of {@bearing.size.with_noun("answer", "answers")}"
  >
    for (label, ratio) in [("+50%", 1.5), ("right", 1.0), ("−50%", 0.5)] key label {
      <line
        class={if ratio == 1.0 { "axis" } else { "rule" }}
        x1="44"
        x2="296"
        y1={y_of(ratio.ln())}
        y2={y_of(ratio.ln())}
      />
      <text x="38" y={y_of(ratio.ln())} dy="0.35em" text-anchor="end">{label}</text>
    }
    if effect is some(slope) { <Trend cue={cue} effect={slope}/> }
    for at, it in @bearing key at {
      // Every answer is one step of `overall`, so those are spread out in the order they came.
      step = if cue == :overall {
        widest_step * ((2.0 * F64(at) + 1.0) / F64(@bearing.size) - 1.0)
      } else {
        it.step(cue)
      }
      <circle data-form={it.form.name} cx={x_of(step)} cy={y_of(fit.miss_due_to(cue, it))} r="3.6"/>
    }
    <text x="44" y="134">{findings.axis_ends(cue).0}</text>
    <text x="296" y="134" text-anchor="end">{findings.axis_ends(cue).1}</text>
  </svg>
}

view Trend(cue: Cue, effect: F64) {
  reach = if cue == :overall { widest_step } else { min(widest_step, widest_miss / effect.abs()) }
  (left, right) = if cue == :overall { (effect, effect) } else { (-reach * effect, reach * effect) }

  <line class="trend" x1={x_of(-reach)} y1={y_of(left)} x2={x_of(reach)} y2={y_of(right)}/>
}
