// A storekeeper's own listings. Head office gets every field's, once they've reached the company.
import icons { Icon }
import locale
import extra/data_table
import widgets/tabs
import ../../src/account
import ../../src/yard { Author, YardRow }
import ./circle_views { ReachBadge }
import ./money_text { dollars }
import ./shell { Shell }

view YardScreen(edit closed: Bool = false) at "/yard" in Shell {
  live me = await Server.account.me()
  live found = await Server.yard.list(@closed)
  live is_keeper = @me.post is :storekeeper(_)
  live heading = if @is_keeper { "{@me.workplace} yard" } else { "All yards" }

  <title>{@heading}</title>
  <header>
    <hgroup><h1>{@heading}</h1><p>"Listings that someone is waiting for come first."</p></hgroup>
    if @is_keeper {
      <a class="button primary" href="/new"><Icon name={icons.plus}/>"List an item"</a>
    }
  </header>
  <tabs.Tabs
    id="stage"
    aria-label="Listings"
    items={[false, true]}
    selected={@closed}
    on.select={@closed = value}
  >
    view label(is_closed) {
      if is_closed { "Closed" } else { "Open" }
    }
  </tabs.Tabs>
  <tabs.Panel id="stage">
    <YardTable
      key={@found.is_closed}
      rows={@found.rows}
      is_closed={@found.is_closed}
      has_fields={not @is_keeper}
    />
  </tabs.Panel>
}

view YardTable(rows: List<YardRow>, is_closed: Bool, has_fields: Bool) {
  live table = data_table.table(rows, it => it.id, [
    data_table.column("title", "Item", cell_class: "wrap", also_shows: ["id"]),
    data_table.column("field", "Field", filter: has_fields, hidden: not has_fields),
    if is_closed {
      data_table.column("closed_at", "Closed")
    } else {
      data_table.column("listed_at", "Listed")
    },
    data_table.column("reach", "Reached"),
    data_table.column("waiting", "Waiting", hidden: is_closed),
    if is_closed {
      data_table.column("only_taker.name", "Went to")
    } else {
      data_table.column("first_in_line.author.name", "First in line")
    },
    data_table.column(if is_closed { "total" } else { "first_in_line.amount" }, "Value"),
  ])

  <data_table.DataTable
    table={@table}
    label="Listings"
    empty={if is_closed { "Nothing has closed yet." } else { "Nothing is listed." }}
  >
    view cell(row, column) {
      <YardCell row={row} column={column}/>
    }
  </data_table.DataTable>
}

view YardCell(row: YardRow, column: Str) {
  match column {
    "title" => <div class="two-lines">
      <a class="row-link" href="/listings/{row.id}">{row.title}</a>
      <small>"{row.id} · {row.lot}"</small>
    </div>
    "field" => "{row.field}"
    "listed_at" => "{locale.moment_date(row.listed_at)}"
    "closed_at" => if row.closed_at is some(at) { "{locale.moment_date(at)}" }
    "reach" => <ReachBadge reach={row.reach}/>
    "waiting" => if row.waiting > 0 { <span class="count">{row.waiting}</span> }
    "first_in_line.author.name" => if row.first_in_line is some(first) {
      <AuthorCell author={first.author}/>
    } else {
      <span class="muted">"Nobody yet"</span>
    }
    "first_in_line.amount" => if row.first_in_line is some(first) { "{dollars(first.amount)}" }
    "only_taker.name" => if row.only_taker is some(taker) {
      <AuthorCell author={taker}/>
    } else if row.releases > 1 {
      "{row.releases.with_commas()} releases"
    } else {
      <span class="muted">"Withdrawn"</span>
    }
    else => if row.total is some(total) { "{dollars(total)}" }
  }
}

view AuthorCell(author: Author) {
  <div class="two-lines"><span>{author.name}</span><small>{author.workplace}</small></div>
}
