// A request or a bid, as a page shows it.
import ../share/circles { Circle }
import ../share/fates { Fate }
import ../share/items { Item, Unit }
import ../share/money { Amount }
import ../share/portions { Portion, Want }
import ./records { Listing }
import ./standings { Standing, Verdict }
import ./state { State }

// A verdict as a page quotes it. `by` is the storekeeper's name.
pub data SignedVerdict { by: Text, at: Moment, words: Text }

// `unit` and `is_counted` go by the item as it was described when the response was sent.
pub data Entry {
  key number: Size,
  author: Text,
  workplace: Text,
  circle: Circle,
  want: Want,
  unit: Unit,
  is_counted: Bool,  // It's worth saying how many it's for, which a lot of one doesn't ask.
  is_from_before_edit: Bool,
  amount: Amount,
  note: Text,
  made_at: Moment,
  fate: Fate,
  got: Portion?,
  place: Int?,
  verdict: SignedVerdict?,
}

// `item` is the listing's, as it's described now.
pub fn Entry.new(db: State, item: Item, standing: Standing) -> Entry {
  Standing { number, response, fate, place, verdict } = standing
  answered = response.answered(item)
  Entry {
    number,
    author: db.name_of(response.author_id),
    workplace: db.workplace(response.post),
    circle: response.circle,
    want: response.want,
    unit: answered.unit,
    is_counted: answered.quantity > 1 or response.want.quantity > 1,
    is_from_before_edit: answered != item,
    amount: response.amount,
    note: response.note,
    made_at: response.made_at,
    fate,
    got: response.portion(),
    place,
    verdict: verdict.map(it => SignedVerdict(db, it)),
  }
}

pub fn SignedVerdict.new(db: State, verdict: Verdict) -> SignedVerdict {
  SignedVerdict { by: db.name_of(verdict.keeper_id), at: verdict.at, words: verdict.words }
}

// Whether the entry says what that response did, and what became of it. Only claims use this.
pub spec fn is_true_of(db: State, listing: Listing, number: Size, entry: Entry) -> Bool {
  response = listing.responses[number]
  answered = response.answered(listing.item)
  entry.author == db.name_of(response.author_id)
    and entry.circle == response.circle
    and entry.want == response.want
    and entry.unit == answered.unit
    and entry.is_counted == (max(answered.quantity, response.want.quantity) > 1)
    and entry.is_from_before_edit == (answered != listing.item)
    and entry.amount == response.amount
    and entry.note == response.note
    and entry.made_at == response.made_at
    and standings.has_fate(listing, number, entry.fate)
    and entry.got == standings.portion_of(response)
    and entry.verdict == standings.verdict_on(listing, number).map(it => {
      SignedVerdict { by: db.name_of(it.keeper_id), at: it.at, words: it.words }
    })
}
