// Where each of a listing's responses stands.
import ../share/fates { Fate }
import ./ranking
import ./records { Listing, Response }

// `place` counts from 1, and is none unless the response is in line.
pub data Standing { number: Size, response: Response, fate: Fate, place: Int? }

// In the order that the responses were made.
pub fn of(listing: Listing) -> List<Standing> {
  line = ranking.line(listing.responses)
  List.filled_by(listing.responses.size, number => {
    response = listing.responses[number]
    Standing {
      number,
      response,
      fate: fate_of(response),
      place: line.find(number).map(it => it + 1),
    }
  })
}

fn fate_of(response: Response) -> Fate {
  match response.status {
    :waiting => :waiting
    :taken_back(_) => :taken_back
  }
}
