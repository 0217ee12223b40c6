// A pot of the potter's own, to see what it will hold before they throw it.
import ../picture/exhibit { Exhibit, Level }
import ../picture/layout { Layout }
import ../picture/losses { Losses }
import ../picture/showing { Showing }
import ../picture/studio { Studio }
import ../rules/form { Form }
import ../rules/pot { Feature, Pot }
import ../rules/serving
import ../words
import ./at_the_wheel { AtTheWheel }
import ./bench
import ./keeping { Keeping }
import ./order { Order }

live planned = bench.current.pot
live room = bench.current.room

// The frame fits the largest pot of the form, so that it stays still while the sliders move.
fn layout_for(shape: Form) -> Layout {
  (tallest, widest) = (pot.limits(shape, :height).1, pot.limits(shape, :belly).1)
  Layout.of([Pot.usual(shape).resized(:height, tallest).resized(:belly, widest)])
}

pub view Planner() {
  live layout = layout_for(@planned.form)
  live depth = F64(serving.line_depth(@planned, @room))

  <div class="workspace">
    <div class="stage">
      <Studio
        layout={@layout}
        aria-label="A hand beside the fired {@planned.form.label}, with {words.ml(bench.served)} of water in it"
      >
        <Exhibit
          pot={@planned}
          id="planned-pot"
          x={@layout.places[0]}
          layout={@layout}
          progress={Showing { fired: 1.0, poured: 1.0 }}
          pour={bench.served}
          level={@depth}
          heading=""
        >
          if @room > 0 and bench.served > 0 { <Level pot={@planned} depth={@depth}/> }
        </Exhibit>
      </Studio>
    </div>
    <section class="panel planner">
      <label class="choice" id="planner-top" tabindex="-1">
        <span>"Throw a"</span>
        <select value={@planned.form} on.change={bench.choose_form(value)}>
          for shape in Form.all { <option value={shape.name}>{shape.label}</option> }
        </select>
      </label>
      for feature in Feature.all { <SizeSlider feature={feature}/> }
      <RoomSlider/>
      <dl class="figures amounts">
        <div><dt>"Serves"</dt><dd>{words.amount(bench.served, bench.current.unit)}</dd></div>
        <div><dt>"To the brim"</dt><dd>{words.ml(@planned.capacity())}</dd></div>
      </dl>
      <Order/>
      <AtTheWheel planned={@planned} room={@room}/>
      <Losses pot={@planned}/>
      <p class="muted fired-size">
        "Sizes are for the wet pot. It fires to {fired(@planned.height)} by {fired(@planned.belly)}."
      </p>
      <Keeping/>
    </section>
  </div>
}

view SizeSlider(feature: Feature) {
  live limits = pot.limits(@planned.form, feature)
  live shown = words.size(feature, @planned.size_of(feature))

  <label class="size">
    <span>{feature.label}</span>
    <input
      type="range"
      aria-label={feature.label}
      aria-valuetext={@shown}
      min={@limits.0}
      max={@limits.1}
      value={@planned.size_of(feature)}
      on.input={bench.slide(feature, value)}
    />
    <strong>{@shown}</strong>
  </label>
}

view RoomSlider() {
  <label class="size">
    <span>"Room at the top"</span>
    <input
      type="range"
      aria-label="Room at the top"
      aria-valuetext={words.mm(@room)}
      min="0"
      max={serving.most_room}
      value={@room}
      on.input={bench.leave_room(value)}
    />
    <strong>{words.mm(@room)}</strong>
  </label>
}

// A length of the planned pot, as it will be after firing.
fn fired(wet: Int) -> Text { words.cm((wet * @planned.fired_scale() + 50) / 100) }
