// The marks in a listing's line, on each response whose author can't be given the item just now.
import server/backend { Now, Request, User }
import server/members { Members }
import ./access { Viewer }
import ./obstacles { Availability }
import ./standings
import ./state { State, database }

// `number` is the response's.
pub data Mark { number: Size, cause: Text }

// A query that reads the accounts can't take `db`, so a page follows it every 2 seconds, and not
// after each save. That's why the marks aren't part of the listing's page.
export query list(user: User, request: Request, now: Now, id: Text) -> List<Mark> {
  accounts = database.members()
  database.read(request, db => marks_for(db, accounts, access.viewer(db, user, now), id))
}

fn marks_for(db: State, accounts: Members, viewer: Viewer, id: Str) -> List<Mark> {
  claim if db.listing(id) is some(saved)
      and access.may_see(saved, viewer.post, viewer.now)
      and access.may_oversee(saved, viewer.post) {
    every number, response in saved.responses {
      result.any(it => it.number == number)
        == (standings.has_fate(saved, number, :waiting)
          and not obstacles.may_take(db, accounts, saved, response, viewer.now))
    }
  } else {
    result.is_empty()
  }

  stored = db.listings.get(id) else return []
  posting = access.posting(viewer, stored) else return []
  if access.part(viewer, posting.field_id) is not :keeper | :overseer { return [] }
  lot = Availability { field_id: posting.field_id, reach: posting.reach, left: posting.left }
  access.visible_standings(viewer, stored).filter_map(it => {
    if it.fate is not :waiting { return none }
    obstacle = try obstacles.find(db, accounts, lot, it.response)
    Mark { number: it.number, cause: obstacle.about(db.name_of(it.response.author_id)) }
  })
}
