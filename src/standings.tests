import ../share/circles { Schedule }
import ../share/items { Reason }
import ../share/portions { Portion }
import ./cast { pump, sample_response }
import ./records { Release, Stage, Status }

const made_at = Moment.epoch()

fn decision(reason: Reason) -> Decision { Decision { by: "sam", at: made_at, reason } }

// The two that have ended would otherwise be first, and the two company requests tie.
fn standings_at(stage: Stage, first: Status = :waiting) -> List<Standing> {
  of(Listing {
    field_id: "mesa",
    listed_by: "sam",
    schedule: Schedule { listed_at: made_at, field_days: 0, company_days: 0 },
    item: pump(),
    responses: [
      sample_response(:dealers, 900),
      Response { ..sample_response(:field, 500), status: :declined(decision("Too small")) },
      sample_response(:company, 100),
      Response { ..sample_response(:field, 400), status: :taken_back(made_at) },
      sample_response(:company, 100),
      Response { ..sample_response(:field, 1), status: first },
    ],
    stage,
  })
}

test "places count from 1, and leave no gap for a response that has ended" {
  expect standings_at(:open).map(it => it.place else 0) == [4, 0, 2, 0, 3, 1]
}

test "a release accepts one response, and outranks only those that were still waiting" {
  portion = Portion { quantity: 1, amount: 1 }
  release = Release { by: "sam", at: made_at, note: "Gate 2", portion }
  released = standings_at(:released(made_at), first: :accepted(release))
  expect released.map(it => it.fate)
    == [:outranked, :declined, :outranked, :taken_back, :outranked, :accepted]
  expect released.map(it => it.verdict?.words else "") == ["", "Too small", "", "", "", "Gate 2"]
  expect released.all(it => it.place is none)
}

test "a withdrawal's reason goes to those who were waiting, and doesn't replace a decline's" {
  expect standings_at(:withdrawn(decision("Cracked"))).map(it => it.verdict?.words else "")
    == ["Cracked", "Too small", "Cracked", "", "Cracked", "Cracked"]
}
