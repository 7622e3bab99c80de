// A request or a bid, as a page shows it.
import ../share/circles { Circle }
import ../share/fates { Fate }
import ../share/money { Amount }
import ./standings { Standing, Verdict }
import ./state { State }

pub data Entry {
  key number: Size,
  author: Text,
  workplace: Text,
  circle: Circle,
  amount: Amount,
  note: Text,
  made_at: Moment,
  fate: Fate,
  place: Int?,
  verdict: Verdict?,  // Its `by` is a name.
}

pub fn Entry.new(db: State, standing: Standing) -> Entry {
  Standing { number, response, fate, place, verdict } = standing
  Entry {
    number,
    author: db.name_of(response.author_id),
    workplace: db.workplace(response.post),
    circle: response.circle,
    amount: response.amount,
    note: response.note,
    made_at: response.made_at,
    fate,
    place,
    verdict: verdict.map(it => named(db, it)),
  }
}

pub fn named(db: State, verdict: Verdict) -> Verdict {
  Verdict { ..verdict, by: db.name_of(verdict.by) }
}
