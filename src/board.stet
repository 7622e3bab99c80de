// The board has the open listings that have reached the viewer.
import text_search
import server/backend { Now, User }
import ../share/circles { Circle, Schedule }
import ../share/items { Category }
import ./access { Posting }
import ./state { State }

pub data Card {
  key id: Text,
  title: Text,
  category: Category,
  photo_id: Text?,
  summary: Text,
  field: Text,
  is_own_field: Bool,
  schedule: Schedule,
  reach: Circle,
}

// `counts` has how many of each category match the search, in the order of `Category.all`.
pub data Board { cards: List<Card>, counts: List<Int>, page: Size, page_count: Size }

const page_size = 24

// The viewer's own field comes first, and then the newest.
export query browse(
  user: User,
  db: State,
  now: Now,
  search: Text,
  category: Category?,
  page: Int,
) -> Board {
  claim succeeds and every card in result.cards { is_visible(db, user.id, now, card) }

  viewer = access.viewer(db, user, now)
  var found = List<Card>()
  for row in db.listings.all_by(it => it.open).reversed() {
    invariant every card in found { is_visible(db, user.id, now, card) }

    posting = access.posting(viewer, row.value()) else continue
    card = Card(db, row.key(), posting)
    if is_match(card, posting, search) { found.push(card) }
  }

  counts = Category.all.map(kind => found.count(it => it.category == kind))
  found.retain(it => category is none or it.category == category)
  found.sort_by(it => not it.is_own_field)
  page_count = max(1, found.size.ceil_div(page_size))
  shown = page.clamp(1, page_count)
  cards = found[(shown - 1) * page_size..min(shown * page_size, found.size)]
  Board { cards, counts, page: shown, page_count }
}

fn Card.new(db: State, id: Str, posting: Posting) -> Card {
  item = posting.item
  Card {
    id,
    title: item.title,
    category: item.category,
    photo_id: db.photo_ids(id).first(),
    summary: "{item.stock(posting.left)} · {item.condition.title}",
    field: db.oil_field(posting.field_id).name,
    is_own_field: posting.circle is :field,
    schedule: posting.schedule,
    reach: posting.reach,
  }
}

// Every word has to be somewhere in the listing.
fn is_match(card: Card, posting: Posting, search: Str) -> Bool {
  if search.is_blank() { return true }
  item = posting.item
  text = text_search.fold(
    "{card.id} {card.title} {card.field} {item.lot()} · {item.condition.title} {item.description}"
  )
  for word in text_search.fold(search.first_bytes(200)).words() {
    if not text.contains(word) { return false }
  }

  true
}

spec fn is_visible(db: State, user_id: Str, now: Moment, card: Card) -> Bool {
  listing = db.listing(card.id) else return false
  access.may_see(listing, db.post_of(user_id), now)
    and card.title == listing.item.title
    and card.reach == access.widest_circle(listing, now)
}
