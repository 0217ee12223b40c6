// Keeps the planned pot under a name, and opens or deletes one that's been kept.
import widgets/dialog
import ../rules/plans { Plan, Refusal }
import ./bench
import ./kept
import ./plan_list { PlanList }

data Notice { text: Text, is_problem: Bool = false }

var typed_name = ""

pub view Keeping() {
  var notice: Notice? = none

  // A pot that's been changed since is no longer the one that was kept.
  task forget_notice {
    restart on bench.current

    @notice = none
  }

  fn tell(said: Notice) {
    @notice = said
    Window.scroll_into_view("keeping-notice")
  }

  action keep() {
    skip if running

    @notice = none
    name = plans.read_name(@typed_name) else {
      tell(Notice { text: "Give the plan a name of 1 to 40 characters.", is_problem: true })
      return
    }

    plan = bench.current.named(name)
    was_kept = await keep_or_replace(plan) catch refusal {
      tell(Notice { text: explain(refusal), is_problem: true })
      return
    }

    if was_kept { tell(outcome(plan, bench.current.typed, kept.are_unsaved)) }
  }

  fn open(name: Str) {
    plan = kept.all.first_where(it => it.name == name) else return
    bench.open(plan)
    (@typed_name, @notice) = (plan.name, none)
    Window.focus("planner-top")
  }

  action delete(name: Text) {
    skip if running

    @notice = none
    if await dialog.confirm("Delete “{name}”?", accept: "Delete it", is_destructive: true) {
      kept.delete(name) catch refusal {
        tell(Notice { text: explain(refusal) })
        return
      }

      if kept.are_unsaved {
        text = "Deleting “{name}” wasn’t saved, so a reload may bring it back."
        tell(Notice { text, is_problem: true })
      }
    }
  }

  <section class="part keeping" tabindex="-1">
    <h2>"Kept plans"</h2>
    <form on.submit={keep()}>
      <label for="plan-name">"Name"</label>
      <input id="plan-name" autocomplete="off" value={edit @typed_name} on.input={@notice = none}/>
      <button>"Keep this plan"</button>
    </form>
    <div id="keeping-notice" role="status">
      if @notice is some(said) {
        <p class="note" class.danger={said.is_problem}>{said.text}</p>
      }
    </div>
    if not kept.all.is_empty() {
      <PlanList listed={kept.all} on.open={open(value)} on.delete={delete(value)}/>
    } else if kept.is_unreadable {
      <p class="muted note">"None are listed, since they couldn’t be read."</p>
    } else {
      <p class="muted note">"There are none yet. A plan that you keep stays in this browser."</p>
    }
  </section>
}

// Returns false if the name is taken, and the potter would rather keep the plan that has it.
fn keep_or_replace(plan: Plan) -> Bool {
  kept.add(plan) catch :taken(other) {
    detail = "A plan with this name has been kept already. This one would take its place."
    if not await dialog.confirm(
      "Replace “{other}”?",
      detail: detail,
      accept: "Replace it",
      is_destructive: true,
    ) {
      return false
    }

    kept.replace(plan)
  }

  true
}

fn explain(refusal: Refusal) -> Text {
  match refusal {
    :taken(other) => "There’s already a plan called “{other}”."
    :full =>
      "There’s room for {plans.most_plans} plans. Delete one, or replace one by using its name."
    :gone => "That plan had already been deleted."
  }
}

fn outcome(plan: Plan, typed_amount: Str, is_unsaved: Bool) -> Notice {
  lacks_amount = plan.wanted is none and not typed_amount.is_blank()
  Notice { text: describe(plan.name, is_unsaved, lacks_amount), is_problem: is_unsaved }
}

const no_amount = "without the amount wanted, which isn’t a valid one"

table describe(name: Str, is_unsaved: Bool, lacks_amount: Bool) -> Text {
  _ | false | false => "Kept “{name}”."
  _ | false | true  => "Kept “{name}”, {no_amount}."
  _ | true  | false => "“{name}” wasn’t saved, so a reload would lose it."
  _ | true  | true  => "“{name}” wasn’t saved, so a reload would lose it. It’s listed {no_amount}."
}
