fn share_of(amount: Amount, quantity: Quantity, left: Int) -> Amount? {
  Want { quantity, takes_fewer: true }.portion(amount, left)?.amount
}

test "a response that fits gets what it asked for, and one that doesn't gets nothing" {
  want = Want { quantity: 90, takes_fewer: false }
  expect want.portion(162_000, each(90, 120)) == Portion { quantity: 90, amount: 162_000 }
  expect want.portion(162_000, each(0, 1, 89)) is none
}

test "someone who will take fewer gets what's left, for that share rounded up to the cent" {
  expect share_of(162_000, 90, 70) == 126_000
  expect share_of(10_000, 3, 1) == 3_333.34
  expect share_of(0.01, 1_000_000, 1) == 0.01
  expect share_of(1_000_000_000, 1_000_000, 999_999) == 999_999_000
  expect share_of(100, 5, 0) is none
}
