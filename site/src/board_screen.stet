// The first screen has the open listings that have reached this person.
import icons { Icon }
import locale
import extra/data_table/pagination { Pagination }
import ../../share/items { Category }
import ../../share/posts { Post }
import ../../src/account
import ../../src/board { Card }
import ../../src/oil_fields
import ../../src/sent { SentRow }
import ./circle_views { Rings }
import ./entry_views { FateBadge }
import ./gallery { Picture }
import ./shell { Shell }

view BoardScreen(
  edit search: Text = "",
  edit kind: Category? = none,
  edit page: Int = 1,
) at "/" in Shell {
  live me = await Server.account.me()
  live found = await Server.board.browse(@search, @kind, @page)
  live own = await Server.sent.list()

  fn choose(category: Category?) {
    @kind = category
    @page = 1
  }

  <header>
    <hgroup><h1>"Surplus board"</h1><p>{introduction(@me.post)}</p></hgroup>
    if @me.post is :storekeeper(_) {
      <a class="button primary" href="/new"><Icon name={icons.plus}/>"List an item"</a>
    }
  </header>
  if @me.is_admin { <FirstSteps/> }
  if @me.post is :unplaced { return }

  <div class="row filters">
    <input
      type="search"
      aria-label="Search"
      placeholder="Search by name, size, field or reference"
      maxlength="200"
      value={edit @search}
      on.input={@page = 1}
    />
    <div class="segmented" role="group" aria-label="Kind">
      <button aria-pressed={@kind is none} on.click={choose(none)}>
        "All " <small>{@found.counts.sum()}</small>
      </button>
      for i, category in Category.all key category {
        <button aria-pressed={@kind == category} on.click={choose(category)}>
          "{category.plural} " <small>{@found.counts[i]}</small>
        </button>
      }
    </div>
  </div>
  if @found.cards.is_empty() {
    <p class="empty">
      if @search.is_blank() and @kind is none {
        "Nothing is on offer to you yet. Listings appear here as they reach you."
      } else {
        "Nothing that has reached you matches that."
      }
    </p>
  }
  <ul class="cards">
    for card in @found.cards {
      <ListingCard card={card} own={@own.first_where(it => it.id == card.id)}/>
    }
  </ul>
  if @found.page_count > 1 {
    <Pagination page={@found.page} page_count={@found.page_count} on.change={@page = value}/>
  }
}

// A new server has no fields, so nobody can list anything yet.
view FirstSteps() {
  live known_fields = Server.oil_fields.list()

  if @known_fields?.is_empty() == true {
    <p class="alert primary">
      <span>
        "To begin, " <a href="/fields">"add the company's fields"</a> ", and then "
        <a href="/people">"give people their posts"</a> "."
      </span>
    </p>
  }
}

table introduction(post: Post) -> Str {
  :storekeeper(_) => "What your field and the rest of the company have spare."
  :engineer(_)    => "Look here before you buy. Your own field's spares come first."
  :head_office    => "Everything that's on offer across the company."
  :dealer(_)      => "Equipment that's open to bids. Other dealers never see yours."
  :unplaced       => "You've joined. Listings will appear once an admin has given you a post."
}

// `own` is the first of this person's rows for the listing, where one that's waiting comes first.
view ListingCard(card: Card, own: SentRow?) {
  <li class="card">
    <div class="picture">
      <Picture id={card.id} photo_id={card.photo_id} category={card.category}/>
    </div>
    if own is some(row) and row.fate is :waiting {
      <FateBadge class="own" fate={row.fate} place={row.place}/>
    }
    <div class="words">
      <h2><a href="/listings/{card.id}">{card.title}</a></h2>
      <p class="muted">{card.summary}</p>
      <p class="place">
        <Icon name={icons.map_pin}/>{card.field}
        if card.is_own_field { <span class="badge circle field">"Your field"</span> }
      </p>
    </div>
    <footer><Rings reach={card.reach}/><small>{outlook(card)}</small></footer>
  </li>
}

fn outlook(card: Card) -> Text {
  match card.reach {
    :field => "Field only until {short_date(card.schedule.opens_to(:company))}"
    :company => "Company only until {short_date(card.schedule.opens_to(:dealers))}"
    :dealers => "Open to dealers since {short_date(card.schedule.opens_to(:dealers))}"
  }
}

fn short_date(at: Moment) -> Text { locale.moment_date(at, :month_and_day) }
