// A listing, as it's saved. Its responses are in the same row, so whatever decides on one has all
// the others in hand.
import server/store
import ../share/circles { Circle, Schedule }
import ../share/items { Item, Note, Reason }
import ../share/money { Amount }
import ../share/portions { Portion, Want }
import ../share/posts { FieldId, Post }
import ./whole_lots { ListingV1 }

// A storekeeper's refusal, which can't be made without a reason.
pub data Decision { by: Text, at: Moment, reason: Reason }

// `Reason` is also what the page's forms ask for, so this keeps a change made for them from
// letting a blank one be saved.
pub proof fn has_a_reason(decision: Decision) { claim not decision.reason.is_blank() }

// `note` tells the taker how to collect their portion.
pub data Release { by: Text, at: Moment, note: Note, portion: Portion }

pub type Status = waiting | taken_back(Moment) | declined(Decision) | accepted(Release)

// An engineer's request or a dealer's bid. `post` and `circle` are its author's when they made it.
// A request's note says which purchase it would avoid. `photo_ids` has the listing's photos at that
// time, and is none in a response that was saved before those were recorded. `earlier_item` is
// the item as it was described then, and is none until the listing is next edited.
pub data Response {
  author_id: Text,
  post: Post,
  circle: Circle,
  want: Want,
  amount: Amount,
  note: Note,
  made_at: Moment,
  status: Status = :waiting,
  photo_ids: List<Text>? = none,
  earlier_item: Item? = none,
} where (circle is :dealers) == (post is :dealer(_))

// What its author was given, if it's been accepted.
pub fn Response.portion(self) -> Portion? {
  :accepted(release) = @status else return none
  release.portion
}

// The item as it was described when this was sent. `current` is its listing's.
pub fn Response.answered(self, current: Item) -> read Item {
  if @earlier_item is some(earlier) { earlier } else { current }
}

// A photo's id begins with this, for the time that it was added, and then a dash.
pub fn photo_stamp(at: Moment) -> Text { at.ms().zero_pad(15) }

// Whether one of the listing's photos was already there when this was sent. The times only decide
// if nothing was recorded, since two can tie, and a clock can be set back.
pub fn Response.was_sent_with(self, photo_id: Str) -> Bool {
  claim if @photo_ids is some(recorded) { result == recorded.has(photo_id) }

  if @photo_ids is some(recorded) { return recorded.has(photo_id) }
  photo_id.cut('-').0 <= photo_stamp(@made_at)
}

// A listing is `released` when the last of it goes. Closing one leaves its other responses as they
// were, as a record of who was waiting.
pub type Stage = open | released(Moment) | withdrawn(Decision)

// Responses are only ever added, so each is known by its place in the list, which is its number.
pub data Listing {
  field_id: FieldId,
  listed_by: Text,
  schedule: Schedule,
  item: Item,
  responses: List<Response> = [],
  stage: Stage = :open,
}

pub Listing is store.Row {
  version = 2
  fn upgrade(take old: ListingV1) -> Listing { old.upgraded() }
}

pub fn Listing.left(self) -> Int {
  // The rules and the mutations both call this, so only this claim would notice a mistake in it.
  claim result == @unreleased()

  @item.quantity - @responses.sum(it => it.portion()?.quantity else 0)
}

// What was listed, less all that's been released. Only claims use this.
pub spec fn Listing.unreleased(self) -> Int { @item.quantity - @responses.sum(quantity_given) }

spec fn quantity_given(response: Response) -> Int {
  if response.status is :accepted(release) { release.portion.quantity } else { 0 }
}

pub fn Listing.end_response(edit self, number: Size, status: Status) {
  claim identical(self, Listing { ..old self, responses: @responses })
  claim @responses.size == old @responses.size
  claim every at, earlier in old @responses {
    identical(@responses[at], if at == number { Response { ..earlier, status } } else { earlier })
  }

  @responses[number].status = status
}

// Describes the item anew. The responses so far keep the description that they answered.
pub fn Listing.redescribe(edit self, item: Item) {
  @responses = @responses.map(it => Response { ..it, earlier_item: it.answered(@item) })
  @item = item
}

pub fn Listing.closed_at(self) -> Moment? {
  match @stage {
    :open => none
    :released(at) => at
    :withdrawn(decision) => decision.at
  }
}

// A listing stops widening when it closes.
pub fn Listing.reach(self, now: Moment) -> Circle {
  @schedule.reach(min(now, @closed_at() else now))
}
