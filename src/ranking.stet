// The order in which responses are served.
import ./records { Response }

// The numbers of the responses that are waiting, with the first in line first.
pub fn line(responses: [Response]) -> List<Size> {
  claim every number in result {
    number < responses.size and responses[number].status is :waiting
  }

  claim every number in 0..responses.size {
    if responses[number].status is :waiting { result.has(number) }
  }

  claim every later in 0..result.size {
    every earlier in 0..later { is_ahead(responses, result[earlier], result[later]) }
  }

  var numbers = List<Size>()
  for number, response in responses {
    invariant every found in numbers { found < number and responses[found].status is :waiting }
    invariant every done in 0..number {
      if responses[done].status is :waiting { numbers.has(done) }
    }

    invariant every later in 0..numbers.size {
      every earlier in 0..later { numbers[earlier] < numbers[later] }
    }

    if response.status is :waiting { numbers.push(number) }
  }

  numbers.sort_by(
    number => (Int(responses[number].circle), -responses[number].amount.units, number)
  )
  numbers
}

// The closer circle wins, then the higher value, and then whichever came first.
pub spec fn is_ahead(responses: [Response], one: Size, other: Size) -> Bool {
  (first, second) = (responses[one], responses[other])
  if first.circle != second.circle { return first.circle is :field or second.circle is :dealers }
  if first.amount != second.amount { first.amount > second.amount } else { one < other }
}
