// How the page writes an amount of money.
import locale
import ../../share/money { Money, currency }

// Cents are left out when there are none.
pub fn dollars(amount: Money) -> Text {
  locale.money(amount, currency, decimals: if amount.units % 100 == 0 { 0 } else { 2 })
}
