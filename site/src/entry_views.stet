// The parts of a request or a bid that several screens show.
import locale
import ../../share/fates { Fate }
import ../../share/money { Money }
import ../../src/entries { Entry, SignedVerdict }
import ./money_text { dollars }

// As in "$1,800 each". The ranking uses the exact value, which may not be whole cents.
pub fn per_unit(entry: Entry) -> Text {
  (cents, quantity) = (entry.amount.units, entry.want.quantity)
  if cents < quantity { return "under $0.01 each" }
  nearest = dollars(Money.units(cents).div(quantity, :half_up))
  if cents % quantity == 0 { "{nearest} each" } else { "about {nearest} each" }
}

// As in "90 joints, and will take fewer".
pub fn wanted(entry: Entry) -> Text {
  choice = if entry.want.takes_fewer { "will" } else { "won't" }
  "{entry.unit.count(entry.want.quantity)}, and {choice} take fewer"
}

pub view FateBadge(fate: Fate, place: Int? = none, ...span) {
  <span
    class="badge"
    class.primary={fate is :waiting}
    class.success={fate is :accepted}
    class.danger={fate is :declined}
    ...
  >
    match place {
      none => "{fate.title}"
      some(1) => "First in line"
      some(number) => "Number {number} in line"
    }
  </span>
}

pub view EditedNote() {
  <small class="muted">"Sent before the listing was edited"</small>
}

// What a storekeeper said, with their name and the time.
pub view Quote(verdict: SignedVerdict) {
  <div class="quote">
    if not verdict.words.is_blank() { <p class="typed">{verdict.words}</p> }
    <small class="muted">"{verdict.by}, {locale.date_time(verdict.at)}"</small>
  </div>
}
