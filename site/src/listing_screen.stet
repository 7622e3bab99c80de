// One listing: what the item is, and how far it has reached.
import locale
import ../../src/listings { ListingPage }
import ./circle_views { ReachBadge, Timeline }
import ./drawings { Drawing }
import ./respond_panel { OwnHistory, RespondPanel }
import ./shell { Shell }

view ListingScreen(id: Text) at "/listings/{id}" in Shell {
  live page = await Server.listings.one(id)

  <title>{@page.item.title}</title>
  <header>
    <hgroup>
      <h1>{@page.item.title}</h1>
      <p class="row">
        "{@page.field}, {@page.division}"
        if @page.closed_at is none { <ReachBadge reach={@page.reach}/> }
      </p>
    </hgroup>
  </header>
  if @page.closed_at is some(at) {
    <p class="alert">"This listing closed on {locale.moment_date(at)}."</p>
  }
  <div class="with-aside">
    <div class="stack">
      <ItemCard page={@page}/>
    </div>
    <div class="stack">
      if @page.part is :responder and @page.closed_at is none { <RespondPanel page={@page}/> }
      if @page.part is :responder | :onlooker { <OwnHistory entries={@page.entries}/> }
      <div class="card stack">
        <h2>"Who can see it"</h2>
        <Timeline
          schedule={@page.schedule}
          reach={@page.reach}
          field={@page.field}
          is_closed={@page.closed_at is not none}
        />
      </div>
    </div>
  </div>
}

view ItemCard(page: ListingPage) {
  item = page.item

  <div class="card stack">
    <div class="item">
      <div class="picture"><Drawing category={item.category}/></div>
      <dl class="facts">
        <dt>"Kind"</dt><dd>{item.category.title}</dd>
        <dt>"Lot"</dt><dd>{item.lot()}</dd>
        <dt>"Condition"</dt><dd>{item.condition.title}</dd>
        if not item.location.is_blank() { <dt>"Kept at"</dt><dd>{item.location}</dd> }
        <dt>"Listed by"</dt><dd>{page.listed_by}</dd>
        <dt>"Reference"</dt><dd>{page.id}</dd>
      </dl>
    </div>
    if not item.description.is_blank() { <p class="typed">{item.description}</p> }
  </div>
}
