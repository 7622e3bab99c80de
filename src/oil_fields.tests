import test_tabs { css }
import server/scenarios
import ./account { joined, signed_in }
import ./main { play }

pub fn add_field(name: Str, division: Str = "Permian") -> Text {
  signed_in("admin").send(Server.oil_fields.add(FieldDetails { name, division }))
}

with scenarios

test "an admin adds fields and renames one, but can't use a name twice" with test_tabs {
  set_time_limit(5m)
  play(() => {
    tab = signed_in("admin").open_tab("/")
    tab.click("add the company's fields")
    for (name, division) in [
      ("Red Mesa", "Permian"), ("Gannet", "Offshore"), ("red mesa ", "Gulf"),
    ] {
      tab.click("Add a field")
      tab.type("Name", name)
      tab.type("Division", division)
      tab.click("Save")
    }

    expect tab.is_visible("There's already a field with that name.")
    tab.click("Cancel")
    tab.click("Edit Gannet")
    tab.type("Name", "Gannet Deep")
    tab.click("Save")
    expect tab.texts(css("tbody td:nth-child(-n+2)"))
      == ["Gannet Deep", "Offshore", "Red Mesa", "Permian"]
    tab.click("Board")
    expect not tab.has_text(css("main"), "To begin")
  })
}

test "nobody else adds a field" {
  play(() => {
    adding = Server.oil_fields.add(FieldDetails { name: "Red Mesa", division: "Permian" })
    expect joined("ann").send(adding) fails e and e.kind is :forbidden
  })
}
