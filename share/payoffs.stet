// What releases were worth. A release within the company saves a purchase, and one to a dealer
// recovers their bid.
import ./circles { Circle }
import ./money { Amount, Money }

// `circle` is that of whoever got the item.
pub data Payoff { at: Moment, circle: Circle, amount: Amount }

pub data Totals { saved: Money = 0, recovered: Money = 0 }

pub fn Totals.sum(self) -> Money { @saved + @recovered }

pub fn add_up(payoffs: [Payoff]) -> Totals {
  // Every release is counted once, and only a dealer's money counts as recovered.
  claim result.saved.units + result.recovered.units == payoffs.sum(it => it.amount.units)
  claim result.recovered.units
    == payoffs.sum(it => if it.circle is :dealers { it.amount.units } else { 0 })

  var totals = Totals {}
  for payoff in payoffs {
    if payoff.circle is :dealers {
      totals.recovered += payoff.amount
    } else {
      totals.saved += payoff.amount
    }
  }

  totals
}
