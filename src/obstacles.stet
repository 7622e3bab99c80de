// What can keep a response's author from being given the item, leaving aside their place in line.
// A release is refused for it, and the line shows it as a mark.
import server/members { Members }
import ../share/circles { Circle, circle_of }
import ../share/posts { FieldId }
import ./access { may_see }
import ./records { Listing, Response }
import ./state { State }

pub type Obstacle = disabled | no_post | now_a_dealer | out_of_reach | too_many

pub fn Obstacle.about(self, name: Str) -> Text {
  match self {
    :disabled => "{name}'s account is disabled"
    :no_post => "{name} has no post"
    :now_a_dealer => "{name} is now a dealer"
    :out_of_reach => "{name} has moved where this listing hasn't reached"
    :too_many => "{name} wants more than is left, and won't take fewer"
  }
}

// Which field has a lot, the widest circle that it has reached, and how many are left.
pub data Availability { field_id: FieldId, reach: Circle, left: Int }

// The first that applies. Nothing saves this, so it ends when its cause does.
pub fn find(db: State, accounts: Members, lot: Availability, response: Response) -> Obstacle? {
  if accounts.get(response.author_id)?.disabled != false { return :disabled }
  circle = circle_of(db.post_of(response.author_id), lot.field_id) else return :no_post
  if circle is :dealers and response.circle is not :dealers { return :now_a_dealer }
  if Int(circle) > Int(lot.reach) { return :out_of_reach }
  if response.want.fits(lot.left) { none } else { :too_many }
}

// Whether a response's author may be given the item. Only claims use this.
pub spec fn may_take(
  db: State,
  accounts: Members,
  listing: Listing,
  response: Response,
  now: Moment,
) -> Bool {
  post = db.post_of(response.author_id)
  accounts.get(response.author_id) is some(account)
    and not account.disabled
    and may_see(listing, post, now)
    and (response.post is :dealer(_) or post is not :dealer(_))
    and listing.unreleased() >= if response.want.takes_fewer { 1 } else { response.want.quantity }
}
