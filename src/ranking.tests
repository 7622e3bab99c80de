import ../share/circles { Circle }
import ../share/money { Amount }
import ./cast { exactly }

fn response(circle: Circle, amount: Amount) -> Response {
  Response {
    author_id: "",
    post: if circle is :dealers { :dealer("Dee Salvage") } else { :engineer("mesa") },
    circle,
    want: exactly(1),
    amount,
    note: "A new one",
    made_at: Moment.epoch(),
  }
}

expect line([]).is_empty()

test "a small request from the field beats a large one from elsewhere, which beats any bid" {
  responses = [response(:dealers, 900_000), response(:company, 50_000), response(:field, 0.01)]
  expect line(responses) == [2, 1, 0]
}

test "within a circle the higher value comes first, and in a tie the earlier response" {
  responses = [response(:company, 100), response(:company, 100.01), response(:company, 100)]
  expect line(responses) == [1, 0, 2]
}

test "a response that's been taken back isn't in line" {
  gone = Response { ..response(:field, 500), status: :taken_back(Moment.epoch()) }
  expect line([gone, response(:dealers, 1)]) == [1]
}
