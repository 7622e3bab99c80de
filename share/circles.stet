// The three circles that a listing opens to, and when it reaches each.
import ./posts { FieldId, Post }

// From the closest to the widest, so `Int(circle)` is how far out one is.
pub table Circle | title: Str {
  field          | "Own field"
  company        | "Company"
  dealers        | "Dealers"
}

// What a response from that circle is called.
pub table Circle.response_noun(self) -> Str {
  :field or :company => "request"
  :dealers           => "bid"
}

// Which circle a post is in, for a listing that `owner` has. Someone with no post is in none.
pub fn circle_of(post: Post, owner: FieldId) -> Circle? {
  claim (result == :field) == (post == :storekeeper(owner) or post == :engineer(owner))
  claim (result == :dealers) == (post is :dealer(_))
  claim (result is none) == (post is :unplaced)

  match post {
    :storekeeper(id) | :engineer(id) => if id == owner { :field } else { :company }
    :head_office => :company
    :dealer(_) => :dealers
    :unplaced => none
  }
}

pub type Days = Int where 0 <= it <= 365, "Enter from 0 to 365 days."

// A day is 24 hours from the moment of listing, so no circle is short-changed by a listing that's
// made late in the evening, or in another time zone.
pub data Schedule { listed_at: Moment, field_days: Days, company_days: Days }

pub fn Schedule.opens_to(self, circle: Circle) -> Moment {
  match circle {
    :field => @listed_at
    :company => @listed_at + 24h * @field_days
    :dealers => @listed_at + 24h * (@field_days + @company_days)
  }
}

// The widest circle that has been reached by that time.
pub fn Schedule.reach(self, at: Moment) -> Circle {
  claim (result is :field) == (at < @listed_at + 24h * @field_days)
  claim (result is :dealers) == (at >= @listed_at + 24h * (@field_days + @company_days))

  if at < @opens_to(:company) { return :field }
  if at < @opens_to(:dealers) { :company } else { :dealers }
}

// This goes by the dates alone, so it's only right for a listing that's still open then. One that
// has closed stops widening, which `Listing.reach` allows for.
pub fn Schedule.has_reached(self, circle: Circle, at: Moment) -> Bool {
  Int(circle) <= Int(@reach(at))
}

// Nobody loses sight of a listing as time passes, and no circle gets it before a closer one.
pub proof fn circles_only_widen(schedule: Schedule, earlier: Moment, later: Moment) {
  claim if earlier <= later { Int(schedule.reach(earlier)) <= Int(schedule.reach(later)) }
  claim if schedule.has_reached(:dealers, later) { schedule.has_reached(:company, later) }
  claim schedule.has_reached(:field, later)
}
