import server/scenarios { TestClient, anonymous, move_clock }
import ../share/items { Title }
import ../share/money { Amount }
import ./account { signed_in }
import ./cast { Cast, list_item, new_cast, pump, release, respond, withdraw }
import ./main { play }
import ./people { invited }

fn hand_over(
  keeper: TestClient,
  title: Title,
  taker: TestClient,
  amount: Amount,
  field_days: Int = 0,
) {
  id = list_item(keeper, pump(title), days: (field_days, 0))
  respond(taker, id, amount)
  release(keeper, id, 0)
  move_clock(1m)
}

// The rows, without the quotes that CSV allows around any cell.
fn sheet_of(person: TestClient) -> List<Text> {
  person.get("/savings.csv").body.lines().map(row => row.replace(`"`, ""))
}

with scenarios

test "the spreadsheet has each release that the person oversees, and hides what never reached them" {
  play(() => {
    cast = new_cast()
    hand_over(cast.sam, "Kept at home", cast.eve, 1_200.50, field_days: 5)
    hand_over(invited("kit", :storekeeper(cast.gannet)), "=Sold", cast.dee, 300)
    withdraw(cast.sam, list_item(cast.sam), "Scrapped")

    own = sheet_of(cast.sam)
    expect own.size == 2 and own[1].starts_with("2027-03-01,Red Mesa,")
    expect own[1].ends_with(",Kept at home,eve,Red Mesa,1200.50,0.00")

    everything = sheet_of(signed_in("admin"))
    expect everything.size == 3
    expect everything[1].ends_with(",'=Sold,dee,Dee Salvage,0.00,300.00")
    expect everything[2] == "2027-03-01,Red Mesa,,,,,1200.50,0.00"
  })
}

test "engineers and dealers don't see the savings" {
  play(() => {
    cast = new_cast()
    for person in [cast.eve, cast.dee] {
      expect person.send(Server.savings.ledger()) fails e and e.kind is :forbidden
      expect person.get("/savings.csv").status() == 403
    }

    expect anonymous().get("/savings.csv").status() == 401
  })
}
