import random
import ../rules/form { Form }
import ../rules/pot { Feature, OwnClay }
import ../rules/throwing

test "the slider reaches every pot that's thrown" (
  seed: Int,
  form: Form,
  feature: Feature,
  is_extreme: Bool,
  clay: OwnClay?,
) {
  var rng = random.new(seed)
  alone = throwing.single(edit rng, form, feature, clay: clay)
  twin = throwing.twins(edit rng, form, feature, is_extreme, clay: clay).twin
  for thrown in [alone, twin] { expect stops[0] < thrown.capacity() < stops[stops.size - 1] }
}
