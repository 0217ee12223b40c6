// What the potter is asked before a plan is replaced or deleted, and what they're told afterward.
import widgets/dialog
import ../rules/plans { Refusal }

pub fn agrees_to_replace(name: Str) -> Bool {
  await dialog.confirm(
    "Replace “{name}”?",
    detail: "A plan with this name has been kept already. This one would take its place.",
    accept: "Replace it",
    is_destructive: true,
  )
}

pub fn agrees_to_delete(name: Str) -> Bool {
  await dialog.confirm("Delete “{name}”?", accept: "Delete it", is_destructive: true)
}

// What came of keeping or deleting a plan. One lacks its amount if what was typed wasn't valid.
pub type Notice =
  | needs_name
  | refused(Refusal)
  | kept(name: Text, lacks_amount: Bool)
  | keep_unsaved(name: Text, lacks_amount: Bool)
  | delete_unsaved(name: Text)

pub fn Notice.sentence(self) -> Text {
  no_amount = "without the amount wanted, which isn’t a valid one"
  match self {
    :needs_name => "Give the plan a name of 1 to {plans.longest_name} characters."
    :refused(:taken(other)) => "There’s already a plan called “{other}”."
    :refused(:full) =>
      "There’s room for {plans.most_plans} plans. Delete one, or replace one by using its name."
    :refused(:gone) => "That plan had already been deleted."
    :kept(name, lacks_amount) if lacks_amount => "Kept “{name}”, {no_amount}."
    :kept(name, _) => "Kept “{name}”."
    :keep_unsaved(name, lacks_amount) => {
      warning = "“{name}” wasn’t saved, so a reload would lose it."
      if lacks_amount { "{warning} It’s listed {no_amount}." } else { warning }
    }
    :delete_unsaved(name) => "Deleting “{name}” wasn’t saved, so a reload may bring it back."
  }
}

// A plan that had already gone is no problem, since the potter wanted it deleted.
pub fn Notice.is_problem(self) -> Bool { self is not :kept(_, _) | :refused(:gone) }
