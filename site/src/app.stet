import ./rules/form { Form }
import ./rules/pot { Pot }

view Page() {
  <main class="flow narrow">
    <h1>"How Much Will It Hold"</h1>
    <ul>
      for form in Form.all {
        <li>"A {form.label} holds {Pot.usual(form).capacity()} ml."</li>
      }
    </ul>
  </main>
}
