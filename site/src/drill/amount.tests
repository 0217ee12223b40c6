import random
import ../rules/form { Form }
import ../rules/pot { Feature }
import ../rules/throwing

test "the slider reaches every pot that's thrown" (
  seed: Int,
  form: Form,
  feature: Feature,
  is_extreme: Bool,
) {
  var rng = random.new(seed)
  alone = throwing.single(edit rng, form, feature)
  twin = throwing.twins(edit rng, form, feature, is_extreme).twin
  for thrown in [alone, twin] { expect stops[0] < thrown.capacity() < stops[stops.size - 1] }
}
