// The table of kept plans.
import fields
import extra/data_table
import ../rules/plans { Plan }
import ../rules/serving
import ../words

data Row { name: Text, form: Text, size: Text, serves: Text }

Row is fields.Fields

fn Row.of(plan: Plan) -> Row {
  Row {
    name: plan.name,
    form: plan.pot.form.label,
    size: "{words.cm(plan.pot.height)} by {words.cm(plan.pot.belly)}",
    serves: words.amount(serving.serves(plan.pot, plan.room), plan.unit),
  }
}

// Each handler is sent the plan's name.
pub view PlanList(listed: List<Plan>, on.open: Text, on.delete: Text) {
  live rows = listed.map(Row.of)
  live columns = [
    data_table.column("name", "Name", sortable: false, cell_class: "wrap"),
    data_table.column("form", "Form", sortable: false),
    data_table.column("size", "Wet height by belly", sortable: false),
    data_table.column("serves", "Serves", sortable: false),
    data_table.actions_column("Open or delete"),
  ]
  live table = data_table.table(@rows, row => row.name, @columns, data_table.Query {
    page_size: plans.most_plans,
  })

  <data_table.Table table={@table} label="Kept plans" class="plans in-pane">
    view cell(row, field) {
      if field == "actions" {
        <button class="small" aria-label="Open {row.name}" on.click={on.open(row.name)}>
          "Open"
        </button>
        <button class="small ghost" aria-label="Delete {row.name}" on.click={on.delete(row.name)}>
          "Delete"
        </button>
      } else {
        "{@table.cell_text(row, field)}"
      }
    }
  </data_table.Table>
}
