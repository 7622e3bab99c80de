// The people that scenes use, and the things that they often do.
import calls { Edit, ExportCall, Seen, Upload }
import codec
import server/scenarios { Checkpoint, TestClient, move_clock, wait }
import ../share/circles { Circle, Days }
import ../share/fates { Fate }
import ../share/items { Item, Note, Quantity, Reason, Title }
import ../share/money { Amount }
import ../share/payoffs { Totals }
import ../share/portions { Want }
import ../share/posts { Post }
import ./account
import ./decisions
import ./listings { ListingPage, Offer }
import ./oil_fields { add_field }
import ./people { invited }
import ./photos
import ./records { Response }
import ./responses
import ./savings

pub data Cast {
  mesa: Text,  // The id of Red Mesa, which is the field that lists things.
  gannet: Text,
  sam: TestClient,  // Red Mesa's storekeeper
  eve: TestClient,  // an engineer at Red Mesa
  gus: TestClient,  // an engineer at Gannet
  dee: TestClient,  // a dealer
}

pub fn new_cast() -> Cast {
  (mesa, gannet) = (add_field("Red Mesa", "Permian"), add_field("Gannet", "Offshore"))
  Cast {
    sam: invited("sam", :storekeeper(mesa)),
    eve: invited("eve", :engineer(mesa)),
    gus: invited("gus", :engineer(gannet)),
    dee: invited("dee", :dealer("Dee Salvage")),
    mesa,
    gannet,
  }
}

// Each kind of post, at each field and at two firms.
pub fn every_post(cast: Cast) -> List<Post> {
  [
    :unplaced,
    :storekeeper(cast.mesa),
    :storekeeper(cast.gannet),
    :engineer(cast.mesa),
    :engineer(cast.gannet),
    :head_office,
    :dealer("Dee Salvage"),
    :dealer("Rex Iron"),
  ]
}

pub fn pump(title: Title = "Triplex pump") -> Item {
  Item { title, category: :pump, condition: :used }
}

pub fn casing() -> Item {
  Item { title: "Casing", category: :pipe, condition: :unused, quantity: 120, unit: :joints }
}

pub fn up_to(quantity: Quantity) -> Want { Want { quantity, takes_fewer: true } }

pub fn exactly(quantity: Quantity) -> Want { Want { quantity, takes_fewer: false } }

// A saved response that's waiting, for the tests that need no server.
pub fn sample_response(circle: Circle, amount: Amount, quantity: Quantity = 1) -> Response {
  Response {
    author_id: "",
    post: if circle is :dealers { :dealer("Dee Salvage") } else { :engineer("mesa") },
    circle,
    want: exactly(quantity),
    amount,
    note: "A new one",
    made_at: Moment.epoch(),
  }
}

// With no days, the listing reaches everyone at once.
pub fn list_item(keeper: TestClient, item: Item = pump(), days: (Days, Days) = (0, 0)) -> Text {
  field_id = keeper.send(Server.account.me()).post.field_id() else ""
  keeper.send(Server.listings.add(field_id, Offer {
    item,
    field_days: days.0,
    company_days: days.1,
  }))
}

pub fn edit_item(keeper: TestClient, id: Str, item: Item) {
  _ = keeper.send(Server.listings.update(id, Edit.of(page_of(keeper, id).item, item)))
}

// A GIF of one pixel.
pub fn tiny_picture() -> List<u8> {
  codec.from_base64("R0lGODlhAQABAIAAAAAAAP///yH5BAEAAAAALAAAAAABAAEAAAIBRAA7")
    else panic("that's base64")
}

pub fn add_photo(keeper: TestClient, id: Str, bytes: [u8] = tiny_picture()) {
  keeper.send(Server.photos.add(id, Upload {
    client_file_name: "a.gif",
    client_content_type: "image/gif",
    bytes,
  }))
}

// Adds a photo, and returns its id.
pub fn new_photo(keeper: TestClient, id: Str) -> Text {
  earlier = page_of(keeper, id).photo_ids
  add_photo(keeper, id)
  page_of(keeper, id).photo_ids.first_where(it => not earlier.has(it)) else panic("it was added")
}

pub fn remove_photo(keeper: TestClient, id: Str, photo_id: Str) {
  keeper.send(Server.photos.remove(id, photo_id))
}

pub fn can_see(person: TestClient, id: Str) -> Bool {
  _ = person.send(Server.listings.one(id)) catch e {
    expect e.message == "There's no such listing, or it hasn't reached you yet."
    return false
  }

  true
}

pub fn page_of(person: TestClient, id: Str) -> ListingPage { person.send(Server.listings.one(id)) }

// The call that the form on that page would make, for a test that sends it later or in a race.
pub fn response_call(
  page: ListingPage,
  amount: Amount,
  want: Want = exactly(1),
  note: Note = "A new one",
) -> ExportCall<()> {
  Server.responses.send(Seen.of(page.subject), page.photo_ids, want, amount, note)
}

pub fn ask(person: TestClient, id: Str, want: Want, amount: Amount, note: Note = "A new one") {
  person.send(response_call(page_of(person, id), amount, want: want, note: note))
}

// Asks for a lot of one.
pub fn respond(person: TestClient, id: Str, amount: Amount, note: Note = "A new one") {
  ask(person, id, exactly(1), amount, note: note)
}

pub fn take_back(person: TestClient, id: Str) {
  person.send(Server.responses.take_back(Seen.of(page_of(person, id).subject)))
}

pub fn release(keeper: TestClient, id: Str, number: Size, quantity: Quantity = 1, note: Note = "") {
  keeper.send(Server.decisions.release(id, number, quantity, note))
}

// Lists a lot of one and releases it. A minute then passes, so that no two releases tie.
pub fn hand_over(
  keeper: TestClient,
  item: Item,
  taker: TestClient,
  amount: Amount,
  field_days: Days = 0,
) {
  id = list_item(keeper, item, days: (field_days, 0))
  respond(taker, id, amount)
  release(keeper, id, 0)
  move_clock(1m)
}

pub fn decline(keeper: TestClient, id: Str, number: Size, reason: Reason) {
  keeper.send(Server.decisions.decline(id, number, reason))
}

pub fn withdraw(keeper: TestClient, id: Str, reason: Reason) {
  keeper.send(Server.decisions.withdraw(Seen.of(page_of(keeper, id).tally), reason))
}

pub fn fates_of(person: TestClient, id: Str) -> List<Fate> {
  page_of(person, id).entries.map(it => it.fate)
}

pub fn waiting_terms(person: TestClient, id: Str) -> (Want, Amount, Text)? {
  page_of(person, id).own_waiting.map(it => (it.want, it.amount, it.note))
}

pub fn totals_of(keeper: TestClient) -> Totals {
  payoffs.add_up(keeper.send(Server.savings.ledger()).map(it => it.payoff))
}

// The spreadsheet's rows, without the quotes that CSV allows around any cell.
pub fn sheet_of(person: TestClient) -> List<Text> {
  person.get("/savings.csv").body.lines().map(row => row.replace(`"`, ""))
}

// The first line of each mail to them.
pub fn mail_to(name: Str, since: Checkpoint) -> List<Text> {
  wait(10s)
  since.outgoing_calls("MAIL {name}@example.com").map(it => it.body.lines()[0])
}

// The names of those who are in line, in order.
pub fn line_of(keeper: TestClient, id: Str) -> List<Text> {
  waiting = page_of(keeper, id).entries.filter(it => it.place is not none)
  waiting.sorted_by(it => it.place else 0).map(it => it.author)
}
