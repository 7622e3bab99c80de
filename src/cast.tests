// The people that scenes use, and the things that they often do.
import server/scenarios { TestClient, move_clock }
import ../share/circles { Days }
import ../share/items { Item, Title }
import ./listings { Offer }
import ./oil_fields { add_field }
import ./people { invited }

pub data Cast {
  mesa: Text,  // The id of Red Mesa, which is the field that lists things.
  gannet: Text,
  sam: TestClient,  // Red Mesa's storekeeper
  eve: TestClient,  // an engineer at Red Mesa
  gus: TestClient,  // an engineer at Gannet
  dee: TestClient,  // a dealer
}

pub fn new_cast() -> Cast {
  (mesa, gannet) = (add_field("Red Mesa", "Permian"), add_field("Gannet", "Offshore"))
  Cast {
    sam: invited("sam", :storekeeper(mesa)),
    eve: invited("eve", :engineer(mesa)),
    gus: invited("gus", :engineer(gannet)),
    dee: invited("dee", :dealer("Dee Salvage")),
    mesa,
    gannet,
  }
}

pub fn pump(title: Title = "Triplex pump") -> Item {
  Item { title, category: :pump, condition: :used }
}

// With no days, the listing reaches everyone at once.
pub fn list_item(keeper: TestClient, item: Item = pump(), days: (Days, Days) = (0, 0)) -> Text {
  keeper.send(Server.listings.add(Offer { item, field_days: days.0, company_days: days.1 }))
}

pub fn can_see(person: TestClient, id: Str) -> Bool {
  _ = person.send(Server.listings.one(id)) catch e {
    expect e.message == "There's no such listing, or it hasn't reached you yet."
    return false
  }

  true
}
