// How much of a lot a response asks for, and how much it gets.
import ./items { Quantity }
import ./money { Amount }

pub data Want { quantity: Quantity, takes_fewer: Bool }

// What one release gives, and the money that it saves or recovers.
pub data Portion { quantity: Quantity, amount: Amount }

// Whether anything can be given to it when that many are left.
pub fn Want.fits(self, left: Int) -> Bool { @quantity <= left or (@takes_fewer and left > 0) }

// What it would be given. `amount` is for all that it asks.
pub fn Want.portion(self, amount: Amount, left: Int) -> Portion? {
  claim (result is not none) == (left >= if @takes_fewer { 1 } else { @quantity })
  claim if result is some(it) { it.quantity == min(@quantity, left) }

  // The money is the least whole number of cents that isn't under its share of the amount.
  claim if result is some(it) {
    (it.amount.units - 1) * @quantity < amount.units * it.quantity <= it.amount.units * @quantity
  }

  // Nobody is put down for more than they said.
  claim if result is some(it) { it.amount <= amount }

  if not @fits(left) { return none }
  if @quantity <= left { return Portion { quantity: @quantity, amount } }
  Portion { quantity: left, amount: Amount.units((amount.units * left).ceil_div(@quantity)) }
}
