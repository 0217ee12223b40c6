// The warning that a reload would lose something, which stays until that has been saved.
import ./planner/kept
import ./session

live names = [
  ("your answers", session.are_answers_unsaved),
  ("your plans", kept.are_unsaved),
  ("your choice of clay", session.is_clay_unsaved),
]
  .filter(it => it.1)
  .map(it => it.0)

pub view Unsaved() {
  if not @names.is_empty() {
    <p class="alert warning unsaved" role="alert">
      "Unsaved: {@names.join(", ")}. This browser couldn’t store the latest changes, so a reload would lose them."
    </p>
  }
}
