// The parts of a request or a bid that several screens show.
import locale
import ../../share/fates { Fate }
import ../../share/money { Money, currency }
import ../../src/entries { Entry }
import ../../src/standings { Verdict }

// Cents are left out when there are none.
pub fn dollars(amount: Money) -> Text {
  locale.money(amount, currency, decimals: if amount.units % 100 == 0 { 0 } else { 2 })
}

pub fn kind_of(entry: Entry) -> Str {
  if entry.circle is :dealers { "bid" } else { "request" }
}

pub view FateBadge(fate: Fate, place: Int? = none, ...span) {
  <span
    class="badge"
    class.primary={fate is :waiting}
    class.success={fate is :accepted}
    class.danger={fate is :declined}
    ...
  >
    match place {
      none => "{fate.title}"
      some(1) => "First in line"
      some(number) => "Number {number} in line"
    }
  </span>
}

// What a storekeeper said, with their name and the time.
pub view Quote(verdict: Verdict) {
  <div class="quote">
    if not verdict.words.is_blank() { <p class="typed">{verdict.words}</p> }
    <small class="muted">"{verdict.by}, {locale.date_time(verdict.at)}"</small>
  </div>
}
