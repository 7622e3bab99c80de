// Where each of a listing's responses stands.
import ../share/fates { Fate }
import ./ranking
import ./records { Decision, Listing, Response }

// What a storekeeper said in ending a response.
pub data Verdict { by: Text, at: Moment, words: Text }

// `place` counts from 1, and is none unless the response is in line.
pub data Standing { number: Size, response: Response, fate: Fate, place: Int?, verdict: Verdict? }

// In the order that the responses were made.
pub fn of(listing: Listing) -> List<Standing> {
  line = if listing.stage is :open { ranking.line(listing.responses) } else { [] }
  List.filled_by(listing.responses.size, number => {
    (fate, verdict) = outcome(listing, number)
    place = line.find(number).map(it => it + 1)
    Standing { number, response: listing.responses[number], fate, place, verdict }
  })
}

fn outcome(listing: Listing, number: Size) -> (Fate, Verdict?) {
  match (listing.responses[number].status, listing.stage) {
    (:taken_back(_), _) => (:taken_back, none)
    (:declined(decision), _) => (:declined, Verdict(decision))
    (:waiting, :open) => (:waiting, none)
    (:waiting, :released(release)) if release.number == number => {
      (:accepted, Verdict { by: release.by, at: release.at, words: release.note })
    }
    (:waiting, :released(_)) => (:outranked, none)
    (:waiting, :withdrawn(decision)) => (:withdrawn, Verdict(decision))
  }
}

pub fn Verdict.new(decision: Decision) -> Verdict {
  Verdict { by: decision.by, at: decision.at, words: decision.reason }
}
