// Bars of the money saved and recovered.
import locale
import time { YearMonth }
import ../../share/money { Money, currency }
import ../../share/payoffs { Totals }
import ../../src/savings { LedgerRelease }
import ./money_text { dollars }

// The month where the reader is.
pub fn month_of(at: Moment) -> YearMonth { (locale.local_date(at) else time.date(at)).year_month() }

fn totals_where(releases: [LedgerRelease], is_counted: fn(LedgerRelease) -> Bool) -> Totals {
  payoffs.add_up(releases.filter(is_counted).map(it => it.payoff))
}

pub view MonthChart(months: List<YearMonth>, releases: List<LedgerRelease>) {
  live bars =
    months.map(month => (month, totals_where(releases, it => month_of(it.payoff.at) == month)))
  live most = @bars.map(it => it.1.sum()).max() else 0

  <p class="row legend">
    <span class="field">"Saved"</span><span class="dealers">"Recovered"</span>
  </p>
  <ol class="months">
    for (month, totals) in @bars key "{month}" {
      words = "{locale.month_name(month.month)} {month.year}: {describe(totals)}"
      <li role="img" aria-label={words} data-tip={words}>
        <div class="plot">
          if totals.sum() > 0 {
            <small class="wide-only">{locale.money(totals.sum(), currency, compact: true)}</small>
          }
          <div class="bar dealers" style.height="{percent(totals.recovered, @most)}%"></div>
          <div class="bar field" style.height="{percent(totals.saved, @most)}%"></div>
        </div>
        <small>{locale.month_name(month.month, short: true)}</small>
      </li>
    }
  </ol>
}

pub view FieldChart(releases: List<LedgerRelease>) {
  live bars = by_field(releases)
  live most = @bars.first()?.1.sum() else 0

  if @bars.is_empty() {
    <p class="empty">"No field has released anything in this period."</p>
  }
  <ol class="fields">
    for (name, totals) in @bars key name {
      <li data-tip={describe(totals)}>
        <p class="row"><span>{name}</span><b class="end">{dollars(totals.sum())}</b></p>
        <div class="track" role="img" aria-label={describe(totals)}>
          <div class="bar field" style.width="{percent(totals.saved, @most)}%"></div>
          <div class="bar dealers" style.width="{percent(totals.recovered, @most)}%"></div>
        </div>
      </li>
    }
  </ol>
}

// The largest comes first.
fn by_field(releases: [LedgerRelease]) -> List<(Text, Totals)> {
  var bars = List<(Text, Totals)>()
  for name in Set.of(releases.map(it => it.field)) {
    bars.push((name, totals_where(releases, it => it.field == name)))
  }

  bars.sorted_by(it => -it.1.sum().units)
}

fn describe(totals: Totals) -> Text {
  "{dollars(totals.saved)} saved, {dollars(totals.recovered)} recovered"
}

fn percent(part: Money, whole: Money) -> F64 {
  if whole == 0 { 0.0 } else { 100.0 * F64(part.units) / F64(whole.units) }
}
