import ../share/circles { Circle }
import ../share/items { Quantity }
import ../share/money { Amount }
import ./cast { exactly }

fn response(circle: Circle, amount: Amount, quantity: Quantity = 1) -> Response {
  Response {
    author_id: "",
    post: if circle is :dealers { :dealer("Dee Salvage") } else { :engineer("mesa") },
    circle,
    want: exactly(quantity),
    amount,
    note: "A new one",
    made_at: Moment.epoch(),
  }
}

expect line([]).is_empty()

test "a small request from the field beats a large one from elsewhere, which beats any bid" {
  responses = [response(:dealers, 900_000), response(:company, 50_000), response(:field, 0.01)]
  expect line(responses) == [2, 1, 0]
}

test "within a circle the higher value comes first, and in a tie the earlier response" {
  responses = [response(:company, 100), response(:company, 100.01), response(:company, 100)]
  expect line(responses) == [1, 0, 2]
}

test "value is the amount per unit, and equal fractions tie" {
  responses = [
    response(:company, 162_000, quantity: 90),
    response(:company, 100_000, quantity: 50),
    response(:company, 9_000, quantity: 5),
  ]
  expect line(responses) == [1, 0, 2] and line(responses.reversed()) == [1, 0, 2]
}

test "values per unit are told apart however close they are" {
  expect line([response(:dealers, 3_333.33), response(:dealers, 10_000, quantity: 3)]) == [1, 0]

  // Per unit, `lowest` is a trillionth of a cent below `lower`.
  lower = response(:dealers, 999_999_999.99, quantity: 1_000_000)
  higher = response(:dealers, 999_999_000, quantity: 999_999)
  lowest = response(:dealers, 999_998_999.99, quantity: 999_999)
  expect line([lowest, lower, higher]) == [2, 1, 0]
}

test "a response that's been taken back isn't in line" {
  gone = Response { ..response(:field, 500), status: :taken_back(Moment.epoch()) }
  expect line([gone, response(:dealers, 1)]) == [1]
}
