// Every amount is exact, and in this currency.
pub const currency = "USD"

pub type Money = Decimal(2)

// The purchase that a request would avoid, or what a dealer bids, for as many as it asks.
pub type Amount = Money
  where 0.01 <= it <= 1_000_000_000, "Enter an amount from $0.01 to $1,000,000,000."
