// A drill that trains potters to judge what a wet pot will hold once it's fired.
import widgets/dialog
import widgets/tabs
import ./drill/wheel { Wheel }
import ./eye/eye { Eye }
import ./notebook/notebook { Notebook }
import ./planner/kept
import ./planner/planner { Planner }
import ./session
import ./unsaved { Unsaved }

// The drill starts over, and a plan is replaced or deleted, only once the potter has agreed to it.
claim before session.start_over() { dialog.confirm returned true }
claim before kept.replace(_) { dialog.confirm returned true }
claim before kept.delete(_) { dialog.confirm returned true }

// No screen saves by itself.
claim never uses Storage.set except [
  session.submit,
  session.advance,
  session.start_over,
  session.choose_clay,
  kept.add,
  kept.replace,
  kept.delete,
]

table Screen | label: Str {
  drill      | "Drill"
  eye        | "Your eye"
  notebook   | "Notebook"
  planner    | "Plan a pot"
}

var screen = Screen.drill

view Page() {
  <div class="page">
    <header class="masthead">
      <hgroup>
        <h1>"How Much Will It Hold"</h1>
        <p>
          "Clay shrinks in every direction. Train your eye to see the fired pot in the wet one."
        </p>
      </hgroup>
      <tabs.Tabs
        id="screens"
        aria-label="Screens"
        items={Screen.all}
        selected={@screen}
        on.select={@screen = value}
      >
        view label(choice) {
          {choice.label}
          if choice == :eye and not session.biases.is_empty() {
            <span class="badge primary">{session.biases.size.with_noun("bias", "biases")}</span>
          }
        }
      </tabs.Tabs>
    </header>
    <main>
      if session.is_unreadable {
        <p class="alert warning" role="alert">
          "Your saved answers couldn’t be read, so this is a fresh drill. Firing a pot will replace them."
        </p>
      }
      if kept.is_unreadable {
        <p class="alert warning" role="alert">
          "Your kept plans couldn’t be read, so none are listed. Keeping a plan will replace them."
        </p>
      }
      <tabs.Panel id="screens">
        match @screen {
          :drill => <Wheel/>
          :eye => <Eye/>
          :notebook => <Notebook/>
          :planner => <Planner/>
        }
      </tabs.Panel>
      <Unsaved/>
    </main>
    <dialog.ConfirmDialog/>
  </div>
}
