// An engineer's requests or a dealer's bids, and what has come of each.
import locale
import extra/data_table
import ../../share/fates { Fate }
import ../../src/account
import ../../src/sent
import ./entry_views { EditedNote, FateBadge }
import ./money_text { dollars }
import ./shell { Shell }

view SentScreen() at "/sent" in Shell {
  live me = await Server.account.me()
  live rows = await Server.sent.list()
  live is_dealer = @me.post is :dealer(_)
  live heading = if @is_dealer { "My bids" } else { "My requests" }
  live fate_options =
    Fate.all.map(it => data_table.FilterOption { value: it.name, label: it.title })
  live table = data_table.table(@rows, it => "{it.id} {it.number}", [
    data_table.column("title", "Item", cell_class: "wrap", also_shows: ["id", "field"]),
    data_table.column("made_at", "Sent"),
    data_table.column("quantity", "Quantity"),
    data_table.column("amount", if @is_dealer { "Bid" } else { "Purchase avoided" }),
    data_table.column("fate", "Status", options: @fate_options),
    data_table.column("reply", "From the storekeeper", sortable: false, cell_class: "wrap"),
  ])

  <title>{@heading}</title>
  <header>
    <hgroup>
      <h1>{@heading}</h1>
      <p>"Your latest response to each listing, and every one that was accepted."</p>
    </hgroup>
  </header>
  <data_table.DataTable
    table={@table}
    label={@heading}
    empty="You haven't answered a listing yet. Open one from the board."
  >
    view cell(row, column) {
      match column {
        "title" => <div class="two-lines">
          <a class="row-link" href="/listings/{row.id}">{row.title}</a>
          <small>"{row.id} · {row.field}"</small>
          if row.is_from_before_edit { <EditedNote/> }
        </div>
        "made_at" => "{locale.moment_date(row.made_at)}"
        "quantity" => "{row.unit.count(row.quantity)}"
        "amount" => "{dollars(row.amount)}"
        "fate" => <div class="two-lines">
          <span><FateBadge fate={row.fate} place={row.place}/></span>
          if row.is_too_many { <small>"For more than is left"</small> }
        </div>
        else => "{row.reply}"
      }
    }
  </data_table.DataTable>
}
