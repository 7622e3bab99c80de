// One listing: what the item is, and how far it has reached.
import locale
import ../../src/listings { ListingPage }
import ./circle_views { ReachBadge, Timeline }
import ./decision_dialogs { WithdrawButton }
import ./gallery { Gallery }
import ./line_panel { LinePanel, Outcome }
import ./respond_panel { OwnHistory, RespondPanel }
import ./shell { Shell }

view ListingScreen(id: Text) at "/listings/{id}" in Shell {
  live page = await Server.listings.one(id)
  live is_open = @page.closed_at is none
  live oversees = @page.part is :keeper | :overseer

  <title>{@page.item.title}</title>
  <header>
    <hgroup>
      <h1>{@page.item.title}</h1>
      <p class="row">
        "{@page.field}, {@page.division}"
        if @page.closed_at is some(at) {
          <span class="badge">"Closed on {locale.moment_date(at)}"</span>
        } else {
          <ReachBadge reach={@page.reach}/>
        }
      </p>
    </hgroup>
    if @page.part is :keeper and @is_open { <KeeperButtons page={@page}/> }
  </header>
  <div class="with-aside">
    <div class="stack">
      if @oversees and not @is_open { <Outcome page={@page}/> }
      <ItemCard page={@page}/>
      if @oversees { <LinePanel page={@page}/> }
    </div>
    <div class="stack">
      if @is_open { <RespondPanel page={@page}/> }
      // Releases go to the side while it's open, so that they don't push the line down.
      if @oversees and @is_open { <Outcome page={@page}/> }
      if not @oversees { <OwnHistory entries={@page.entries}/> }
      <div class="card stack">
        <h2>"Who can see it"</h2>
        <Timeline
          schedule={@page.schedule}
          reach={@page.reach}
          field={@page.field}
          is_closed={not @is_open}
        />
      </div>
    </div>
  </div>
}

view KeeperButtons(page: ListingPage) {
  live waiting = page.entries.count(it => it.fate is :waiting)
  live has_released = page.left < page.item.quantity

  <div class="row">
    if @waiting == 0 and not @has_released {
      <a class="button" href="/listings/{page.id}/edit">"Edit"</a>
    }
    <WithdrawButton tally={page.tally} waiting={@waiting} has_released={@has_released}/>
  </div>
}

view ItemCard(page: ListingPage) {
  item = page.item

  <div class="card stack">
    <div class="item">
      <Gallery
        id={page.id}
        photo_ids={page.photo_ids}
        category={item.category}
        may_edit={page.part is :keeper and page.closed_at is none}
      />
      <dl class="facts">
        <dt>"Kind"</dt><dd>{item.category.title}</dd>
        <dt>"Lot"</dt><dd>{item.stock(page.left)}</dd>
        <dt>"Condition"</dt><dd>{item.condition.title}</dd>
        if not item.location.is_blank() { <dt>"Kept at"</dt><dd>{item.location}</dd> }
        <dt>"Listed by"</dt><dd>{page.listed_by}</dd>
        <dt>"Reference"</dt><dd>{page.id}</dd>
      </dl>
    </div>
    if not item.description.is_blank() { <p class="typed">{item.description}</p> }
  </div>
}
