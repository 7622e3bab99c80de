import ./cast { sample_response }

expect line([]).is_empty()

test "a small request from the field beats a large one from elsewhere, which beats any bid" {
  responses = [
    sample_response(:dealers, 900_000), sample_response(:company, 50_000),
    sample_response(:field, 0.01),
  ]
  expect line(responses) == [2, 1, 0]
}

test "within a circle the higher value comes first, and in a tie the earlier response" {
  responses = [
    sample_response(:company, 100), sample_response(:company, 100.01),
    sample_response(:company, 100),
  ]
  expect line(responses) == [1, 0, 2]
}

test "value is the amount per unit, and equal fractions tie" {
  responses = [
    sample_response(:company, 162_000, quantity: 90),
    sample_response(:company, 100_000, quantity: 50),
    sample_response(:company, 9_000, quantity: 5),
  ]
  expect line(responses) == [1, 0, 2] and line(responses.reversed()) == [1, 0, 2]
}

test "values per unit are told apart however close they are" {
  expect line([sample_response(:dealers, 3_333.33), sample_response(:dealers, 10_000, quantity: 3)])
    == [1, 0]

  // Per unit, `lowest` is a trillionth of a cent below `lower`.
  lower = sample_response(:dealers, 999_999_999.99, quantity: 1_000_000)
  higher = sample_response(:dealers, 999_999_000, quantity: 999_999)
  lowest = sample_response(:dealers, 999_998_999.99, quantity: 999_999)
  expect line([lowest, lower, higher]) == [2, 1, 0]
}

test "a response that's been taken back isn't in line" {
  gone = Response { ..sample_response(:field, 500), status: :taken_back(Moment.epoch()) }
  expect line([gone, sample_response(:dealers, 1)]) == [1]
}
