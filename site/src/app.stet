import ./picture/cut_pot { CutPot }
import ./picture/layout { Layout }
import ./picture/studio { Studio }
import ./rules/form { Form }
import ./rules/pot { Pot }

var chosen = Form.mug

view Page() {
  live shown = Pot.usual(@chosen)
  live layout = Layout.of([@shown])

  <main class="flow">
    <h1>"How Much Will It Hold"</h1>
    <select aria-label="Form" value={edit @chosen}>
      for form in Form.all { <option value={form.name}>{form.label}</option> }
    </select>
    <Studio layout={@layout} aria-label="A wet {@chosen.label} beside a hand">
      <g transform="translate({@layout.places[0]} 0)"><CutPot pot={@shown} id="asked-pot"/></g>
    </Studio>
  </main>
}
