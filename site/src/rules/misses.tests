import ./pot { Pot }

test "the typical miss is the median" {
  // This mug holds 257 ml, so these miss by 0%, 10%, 20% and 100%.
  attempts = [257, 231, 308, 514].map(answer => Attempt {
    number: 1,
    question: :capacity(Pot.usual(:mug)),
    answer,
  })

  expect typical_miss(attempts) == 15
  expect typical_miss(attempts[1..]) == 20
  expect typical_miss([]) is none
}
