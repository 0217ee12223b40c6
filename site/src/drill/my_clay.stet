// The choice of the clay that the drill deals its pots in.
import ../rules/pot
import ../session
import ../words

pub view MyClay() {
  <div class="my-clay">
    <label for="my-clay">"My clay"</label>
    <select
      id="my-clay"
      aria-describedby="my-clay-note"
      value={session.chosen_clay}
      on.change={session.choose_clay(value)}
    >
      <option value="">"Any"</option>
      for shrinkage in pot.least_own_clay..=pot.most_own_clay {
        <option value={shrinkage}>{words.size(:shrinkage, shrinkage)}</option>
      }
    </select>
    <small id="my-clay-note" class="muted">
      "How much it shrinks. A change counts from the next pot, and at once in Your eye. Pots that test shrinkage still use other clays."
    </small>
  </div>
}
