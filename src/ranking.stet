// The order in which responses are served.
import ./records { Response }

// The numbers of the responses that are waiting, with the first in line first.
pub fn line(responses: [Response]) -> List<Size> {
  claim every number in result {
    number < responses.size and responses[number].status is :waiting
  }

  claim every number in 0..responses.size {
    if responses[number].status is :waiting { result.has(number) }
  }

  claim every later in 0..result.size {
    every earlier in 0..later { is_ahead(responses, result[earlier], result[later]) }
  }

  claim every at, number in result { count_ahead(responses, number) == at }

  var numbers = List<Size>()
  for number, response in responses {
    invariant every found in numbers { found < number and responses[found].status is :waiting }

    invariant every later in 0..numbers.size {
      every earlier in 0..later { numbers[earlier] < numbers[later] }
    }

    invariant numbers == range_list(0, number).filter(it => responses[it].status is :waiting)

    if response.status is :waiting { numbers.push(number) }
  }

  numbers.sort_with((one, other) => goes_before(responses, one, other))
  prove every at, number in numbers { count_ahead(responses, number) == at } by {
    counts_those_before(responses, numbers, at)
  }

  numbers
}

// Each amount is multiplied by the other's quantity, since dividing by its own would round.
fn goes_before(responses: [Response], one: Size, other: Size) -> Bool {
  (first, second) = (responses[one], responses[other])
  (Int(first.circle), second.amount.units * first.want.quantity, one)
    < (Int(second.circle), first.amount.units * second.want.quantity, other)
}

// The closer circle wins, then the higher amount per unit, and then whichever came first.
pub spec fn is_ahead(responses: [Response], one: Size, other: Size) -> Bool {
  (first, second) = (responses[one], responses[other])
  if first.circle != second.circle { return first.circle is :field or second.circle is :dealers }
  is_worth_more(first, second) or (not is_worth_more(second, first) and one < other)
}

// Whether one's amount per unit is higher, as an exact fraction.
spec fn is_worth_more(one: Response, other: Response) -> Bool {
  one.amount.units * other.want.quantity > other.amount.units * one.want.quantity
}

// How many of the responses that are waiting rank above this one.
pub spec fn count_ahead(responses: [Response], number: Size) -> Int {
  range_list(0, responses.size).count(other => {
    responses[other].status is :waiting and is_ahead(responses, other, number)
  })
}

// In a sorted line, those who rank above a response are just those who stand before it.
proof fn counts_those_before(responses: [Response], numbers: [Size], at: Size) {
  require at < numbers.size
  require every number in numbers { number < responses.size }
  require is_permutation(
    numbers,
    range_list(0, responses.size).filter(it => responses[it].status is :waiting),
  )
  require every later in 0..numbers.size {
    every earlier in 0..later { is_ahead(responses, numbers[earlier], numbers[later]) }
  }

  claim count_ahead(responses, numbers[at]) == at

  count_join(numbers[..at], numbers[at..], it => is_ahead(responses, it, numbers[at]))
  prove numbers[..at].count(it => is_ahead(responses, it, numbers[at])) == at
  prove numbers[at..].count(it => is_ahead(responses, it, numbers[at])) == 0
  prove numbers.count(it => is_ahead(responses, it, numbers[at])) == at
}
