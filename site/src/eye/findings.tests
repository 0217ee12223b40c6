import ../rules/form { Form }
import ../rules/pot { Feature, Pot }

fn gain(usual: Pot, feature: Feature, size: Int) -> F64 {
  F64(usual.resized(feature, size).capacity()) / F64(usual.capacity()) - 1.0
}

test "the rules of thumb hold for every form" (form: Form) {
  usual = Pot.usual(form)
  expect (F64(usual.capacity()) / F64(usual.bulk())).is_near(0.5, 0.06)
  expect gain(usual, :height, (usual.height * 11 + 5) / 10).is_near(0.1, 0.025)
  expect gain(usual, :belly, (usual.belly * 11 + 5) / 10).is_near(0.2, 0.05)
  expect gain(Pot.usual(:mug), :wall, 7).is_near(-0.07, 0.01)
}

test "seeing too much room means overrating what adds room, or underrating what takes it away" (
  feature: Feature,
) {
  usual = Pot.usual(:jug)
  adds_room = gain(usual, feature, usual.size_of(feature) * 3 / 2) > 0.0
  (over, under) = if adds_room { ("too much", "too little") } else { ("too little", "too much") }
  expect headline_for(reading.cue_of(feature), :over).contains(over)
  expect headline_for(reading.cue_of(feature), :under).contains(under)
}
