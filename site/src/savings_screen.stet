// The money that releases have saved or recovered, over twelve months.
import icons { Icon }
import time { YearMonth }
import ../../share/payoffs
import ../../src/account
import ../../src/savings { LedgerRelease }
import ./kind_table { KindTable }
import ./ledger_table { LedgerTable }
import ./money_text { dollars }
import ./savings_charts { FieldChart, MonthChart, month_of }
import ./shell { Shell }

// With no year, it shows the last twelve months.
view SavingsScreen(edit year: time.Year? = none) at "/savings" in Shell {
  live me = await Server.account.me()
  live ledger = await Server.savings.ledger()
  var this_month = month_of(Clock.now())

  live years = Set.of(@ledger.map(it => month_of(it.payoff.at).year))
  live months = twelve_months_to(
    if @year is some(year) {
      YearMonth { year, month: 12 }
    } else {
      latest_month(@ledger, @this_month)
    }
  )
  live releases = @ledger.filter(it => @months.has(month_of(it.payoff.at)))
  live is_head_office = @me.post is :head_office
  live all_time = payoffs.add_up(@ledger.map(it => it.payoff)).sum()

  <title>"Savings"</title>
  <header>
    <hgroup>
      <h1>"Savings"</h1>
      <p>
        if @is_head_office { "The company" } else { "{@me.workplace}" }
        " has saved or recovered {dollars(@all_time)} so far."
      </p>
    </hgroup>
    <div class="row">
      <select aria-label="Period" value={edit @year}>
        <option value="">"Last 12 months"</option>
        for choice in @years { <option value="{choice}">{choice}</option> }
      </select>
      <a class="button" href="/savings.csv" download="savings.csv">
        <Icon name={icons.download}/>"Download all"
      </a>
    </div>
  </header>
  <Figures releases={@releases}/>
  <div class="columns">
    <section class="wide">
      <h2>"By month"</h2><MonthChart months={@months} releases={@releases}/>
    </section>
    if @is_head_office {
      <section><h2>"By field"</h2><FieldChart releases={@releases}/></section>
    }
  </div>
  if not @releases.is_empty() {
    <section><h2>"By kind"</h2><KindTable releases={@releases}/></section>
  }
  <section>
    <h2>"Releases"</h2><LedgerTable releases={@releases} has_fields={@is_head_office}/>
  </section>
}

// A release may be newer than `now`, if the screen has been open since last month.
fn latest_month(ledger: [LedgerRelease], now: YearMonth) -> YearMonth {
  newest = month_of((ledger.first() else return now).payoff.at)
  if now.months_until(newest) > 0 { newest } else { now }
}

fn twelve_months_to(last: YearMonth) -> List<YearMonth> {
  (last.plus_months(-11) else last).through(last)
}

view Figures(releases: List<LedgerRelease>) {
  live totals = payoffs.add_up(releases.map(it => it.payoff))
  live sold = releases.count(it => it.payoff.circle is :dealers)
  live reused = releases.size - @sold

  <dl class="stats">
    <div>
      <dt>"Saved"</dt>
      <dd>{dollars(@totals.saved)}</dd>
      <dd>"{@reused.with_noun("purchase", "purchases")} avoided"</dd>
    </div>
    <div>
      <dt>"Recovered"</dt>
      <dd>{dollars(@totals.recovered)}</dd>
      <dd>"{@sold.with_noun("sale", "sales")} to dealers"</dd>
    </div>
    <div>
      <dt>"Together"</dt>
      <dd>{dollars(@totals.sum())}</dd>
      <dd>{releases.size.with_noun("release", "releases")}</dd>
    </div>
  </dl>
}
