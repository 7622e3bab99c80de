// A listing, as it's saved. Its responses are in the same row, so whatever decides on one has all
// the others in hand.
import ../share/circles { Circle, Schedule }
import ../share/items { Item, Note }
import ../share/money { Amount }
import ../share/posts { FieldId, Post }

pub type Status = waiting | taken_back(Moment)

// An engineer's request or a dealer's bid. `post` and `circle` are its author's when they made it.
// A request's note says which purchase it would avoid.
pub data Response {
  author_id: Text,
  post: Post,
  circle: Circle,
  amount: Amount,
  note: Note,
  made_at: Moment,
  status: Status = :waiting,
}

// Responses are only ever added, so each is known by its place in the list, which is its number.
pub data Listing {
  field_id: FieldId,
  listed_by: Text,
  schedule: Schedule,
  item: Item,
  responses: List<Response> = [],
}
