// A listing as it was saved while every lot went whole, and how to read one now. These types
// describe rows that are already on disk, so they mustn't change.
import server/store
import ../share/circles { Circle, Schedule }
import ../share/items { Item, Note }
import ../share/money { Amount }
import ../share/portions { Portion, Want }
import ../share/posts { FieldId, Post }
import ./records { Decision, Listing, Release, Response, Status }

pub type StatusV1 = waiting | taken_back(Moment) | declined(Decision)

pub data ResponseV1 {
  author_id: Text,
  post: Post,
  circle: Circle,
  amount: Amount,
  note: Note,
  made_at: Moment,
  status: StatusV1 = :waiting,
  photo_ids: List<Text>? = none,
} where (circle is :dealers) == (post is :dealer(_))

// `number` is that of the response which got the lot. Its status stayed `waiting`.
pub data ReleaseV1 { number: Size, by: Text, at: Moment, note: Note }

pub type StageV1 = open | released(ReleaseV1) | withdrawn(Decision)

pub data ListingV1 {
  field_id: FieldId,
  listed_by: Text,
  schedule: Schedule,
  item: Item,
  responses: List<ResponseV1> = [],
  stage: StageV1 = :open,
}

pub ListingV1 is store.Row

pub fn ListingV1.upgraded(self) -> Listing {
  // Each response is for the whole lot, and past savings stay as they are.
  claim result.item == @item and result.responses.size == @responses.size
  claim every number, it in result.responses {
    it.want == Want { quantity: @item.quantity, takes_fewer: false }
      and it.amount == @responses[number].amount
      and it.circle == @responses[number].circle
      and if @stage is :released(earlier) and earlier.number == number {
        it.status is :accepted(release)
          and release.at == earlier.at
          and release.portion == Portion { quantity: @item.quantity, amount: it.amount }
      } else {
        it.status is not :accepted(_)
      }
  }

  Listing {
    field_id: @field_id,
    listed_by: @listed_by,
    schedule: @schedule,
    item: @item,
    responses: List.filled_by(@responses.size, number => @upgraded_response(number)),
    stage: match @stage {
      :open => :open
      :released(release) => :released(release.at)
      :withdrawn(decision) => :withdrawn(decision)
    },
  }
}

fn ListingV1.upgraded_response(self, number: Size) -> Response {
  require number < @responses.size

  ResponseV1 { author_id, post, circle, amount, note, made_at, status, photo_ids } =
    @responses[number]
  quantity = @item.quantity
  new_status: Status = match (@stage, status) {
    (:released(it), _) if it.number == number => :accepted(Release {
      by: it.by,
      at: it.at,
      note: it.note,
      portion: Portion { quantity, amount },
    })
    (_, :waiting) => :waiting
    (_, :taken_back(at)) => :taken_back(at)
    (_, :declined(decision)) => :declined(decision)
  }

  Response {
    author_id,
    post,
    circle,
    want: Want { quantity, takes_fewer: false },
    amount,
    note,
    made_at,
    status: new_status,
    photo_ids,
  }
}
