// Where each of a listing's responses stands.
import ../share/fates { Fate }
import ../share/portions { Portion }
import ./ranking
import ./records { Decision, Listing, Response }

// What a storekeeper said in ending a response.
pub data Verdict { keeper_id: Text, at: Moment, words: Text }

// `place` counts from 1, and is none unless the response is in line.
pub data Standing { number: Size, response: Response, fate: Fate, place: Int?, verdict: Verdict? }

// In the order that the responses were made.
pub fn of(listing: Listing) -> List<Standing> {
  claim result.size == listing.responses.size
  claim every number, it in result {
    it.number == number
      and is_true_of(listing, number, it)
      and it.place == place_of(listing, number)
  }

  // No bid is shown ahead of a request, and no two responses share a place.
  claim every one in result {
    every other in result {
      if one.place is some(earlier) and other.place is some(later) and earlier <= later {
        (one.response.post is not :dealer(_) or other.response.post is :dealer(_))
          and (earlier < later or one.number == other.number)
      }
    }
  }

  line = if listing.stage is :open { ranking.line(listing.responses) } else { [] }
  List.filled_by(listing.responses.size, number => {
    (fate, verdict) = outcome(listing, number)
    place = line.find(number).map(it => it + 1)
    Standing { number, response: listing.responses[number], fate, place, verdict }
  })
}

fn outcome(listing: Listing, number: Size) -> (Fate, Verdict?) {
  match (listing.responses[number].status, listing.stage) {
    (:taken_back(_), _) => (:taken_back, none)
    (:declined(decision), _) => (:declined, Verdict(decision))
    (:accepted(release), _) => {
      (:accepted, Verdict { keeper_id: release.by, at: release.at, words: release.note })
    }
    (:waiting, :open) => (:waiting, none)
    (:waiting, :released(_)) => (:outranked, none)
    (:waiting, :withdrawn(decision)) => (:withdrawn, Verdict(decision))
  }
}

pub fn Verdict.new(decision: Decision) -> Verdict {
  Verdict { keeper_id: decision.by, at: decision.at, words: decision.reason }
}

// ## What a standing has to say
// Only claims use these.

pub spec fn place_of(listing: Listing, number: Size) -> Int? {
  if listing.stage is :open and listing.responses[number].status is :waiting {
    1 + ranking.count_ahead(listing.responses, number)
  } else {
    none
  }
}

// Whether the standing has that response, what became of it, and what the storekeeper said.
pub spec fn is_true_of(listing: Listing, number: Size, standing: Standing) -> Bool {
  standing.response == listing.responses[number]
    and has_fate(listing, number, standing.fate)
    and standing.verdict == verdict_on(listing, number)
}

pub spec fn has_fate(listing: Listing, number: Size, fate: Fate) -> Bool {
  (status, stage) = (listing.responses[number].status, listing.stage)
  match fate {
    :taken_back => status is :taken_back(_)
    :declined => status is :declined(_)
    :waiting => status is :waiting and stage is :open
    :withdrawn => status is :waiting and stage is :withdrawn(_)
    :accepted => status is :accepted(_)
    :outranked => status is :waiting and stage is :released(_)
  }
}

pub spec fn portion_of(response: Response) -> Portion? {
  if response.status is :accepted(release) { release.portion } else { none }
}

pub spec fn verdict_on(listing: Listing, number: Size) -> Verdict? {
  match (listing.responses[number].status, listing.stage) {
    (:declined(decision), _) | (:waiting, :withdrawn(decision)) => Verdict {
      keeper_id: decision.by,
      at: decision.at,
      words: decision.reason,
    }
    (:accepted(release), _) => Verdict {
      keeper_id: release.by,
      at: release.at,
      words: release.note,
    }
    else => none
  }
}
