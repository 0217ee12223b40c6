// Keeps the planned pot under a name, and opens or deletes one that's been kept.
import ../rules/plans { Plan }
import ./bench
import ./keeping_words { Notice, agrees_to_delete, agrees_to_replace }
import ./kept
import ./plan_list { PlanList }

var typed_name = ""

// The form and the list share one notice. Each sends what's to be shown there, or none to clear it.
pub view Keeping() {
  var notice: Notice? = none

  // A pot that's been changed since is no longer the one that was kept.
  task forget_notice {
    restart on bench.current

    @notice = none
  }

  fn show(said: Notice?) {
    @notice = said
    if said is not none { Window.scroll_into_view("keeping-notice") }
  }

  <section class="part keeping" tabindex="-1">
    <h2>"Kept plans"</h2>
    <KeepForm on.notice={show(value)}/>
    <div id="keeping-notice" role="status">
      if @notice is some(said) {
        <p class="note" class.danger={said.is_problem()}>{said.sentence()}</p>
      }
    </div>
    <KeptPlans on.notice={show(value)}/>
  </section>
}

view KeepForm(on.notice: Notice?) {
  action keep() {
    skip if running

    on.notice(none)
    said = await keep_planned_pot()
    await on.notice(said)
  }

  <form on.submit={keep()}>
    <label for="plan-name">"Name"</label>
    <input id="plan-name" autocomplete="off" value={edit @typed_name} on.input={on.notice(none)}/>
    <button>"Keep this plan"</button>
  </form>
}

// There's no notice if the name is taken, and the potter would rather keep the plan that has it.
fn keep_planned_pot() -> Notice? {
  name = plans.read_name(@typed_name) else return :needs_name
  lacks_amount = bench.current.has_invalid_amount()
  was_kept = await keep_or_replace(bench.current.named(name)) catch refusal {
    return :refused(refusal)
  }

  if not was_kept { return none }
  if kept.are_unsaved { :keep_unsaved(name, lacks_amount) } else { :kept(name, lacks_amount) }
}

fn keep_or_replace(plan: Plan) -> Bool {
  kept.add(plan) catch :taken(other) {
    if not await agrees_to_replace(other) { return false }
    kept.replace(plan)
  }

  true
}

view KeptPlans(on.notice: Notice?) {
  fn open(name: Str) {
    plan = kept.all.first_where(it => it.name == name) else return
    bench.open(plan)
    @typed_name = plan.name
    on.notice(none)
    Window.focus("planner-top")
  }

  action delete(name: Text) {
    skip if running

    on.notice(none)
    said = await delete_if_agreed(name)
    await on.notice(said)
  }

  if not kept.all.is_empty() {
    <PlanList listed={kept.all} on.open={open(value)} on.delete={delete(value)}/>
  } else if kept.is_unreadable {
    <p class="muted note">"None are listed, since they couldn’t be read."</p>
  } else {
    <p class="muted note">"There are none yet. A plan that you keep stays in this browser."</p>
  }
}

// The list shows that a plan has gone, so there's a notice only if something went wrong.
fn delete_if_agreed(name: Text) -> Notice? {
  if not await agrees_to_delete(name) { return none }
  kept.delete(name) catch refusal { return :refused(refusal) }
  if kept.are_unsaved { :delete_unsaved(name) } else { none }
}
