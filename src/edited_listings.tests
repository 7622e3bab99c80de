// A listing can be edited once its responses have ended. They still read as they were sent.
import test_tabs { css }
import server/scenarios { kill, start, wait }
import ../share/items { Item }
import ./account { signed_in }
import ./cast {
  add_photo, ask, casing, decline, edit_item, exactly, list_item, new_cast, pump, respond,
  take_back,
}
import ./main { play }

with scenarios, test_tabs

const words = "Sent before the listing was edited"

fn in_feet() -> Item { Item { ..casing(), quantity: 4_800, unit: :feet } }

test "a request for 100 joints is still for joints once the lot is in feet, and a later bid isn't" {
  play(() => {
    cast = new_cast()
    id = list_item(cast.sam, casing())
    ask(cast.eve, id, exactly(100), 180_000)
    decline(cast.sam, id, 0, "Too many")
    edit_item(cast.sam, id, in_feet())
    kill()
    start([])
    ask(cast.dee, id, exactly(1_000), 2_000)

    for overseer in [copy cast.sam, signed_in("admin")] {
      tab = overseer.open_tab("/listings/{id}")
      expect tab.texts(css(".record :is(.want, .each)"))
        == ["100 joints, and won't take fewer", "$1,800 each"]
      expect tab.texts(css(".line :is(.want, .each)"))
        == ["1,000 feet, and won't take fewer", "$2 each"]
      expect tab.has_text(css(".record"), words) and not tab.has_text(css(".line"), words)
    }

    engineer = cast.eve.open_tab("/listings/{id}")
    expect engineer.texts(css(".history .want")) == ["For 100 joints"]
    expect engineer.has_text(css(".history"), words)
    engineer.visit("/sent")
    expect engineer.is_visible("100 joints") and engineer.is_visible(words)

    dealer = cast.dee.open_tab("/listings/{id}")
    expect dealer.texts(css(".respond .want")) == ["For 1,000 feet, and won't take fewer"]
    expect not dealer.is_visible(words)
    dealer.visit("/sent")
    expect dealer.is_visible("1,000 feet") and not dealer.is_visible(words)
  })
}

test "a request for a pump isn't shown as for one joint of the casing that it's edited into" {
  play(() => {
    cast = new_cast()
    id = list_item(cast.sam)
    respond(cast.eve, id, 42_000)
    take_back(cast.eve, id)
    edit_item(cast.sam, id, casing())
    for person in [copy cast.sam, copy cast.eve] {
      tab = person.open_tab("/listings/{id}")
      expect tab.texts(css(".want, .each")).is_empty() and tab.is_visible(words)
    }

    expect cast.eve.open_tab("/sent").is_visible("1 unit")

    // The listing is what it answered again.
    edit_item(cast.sam, id, pump())
    expect not cast.sam.open_tab("/listings/{id}").is_visible(words)
  })
}

test "a new photo isn't an edit, but a new place where it's kept is" {
  play(() => {
    cast = new_cast()
    id = list_item(cast.sam, casing())
    ask(cast.eve, id, exactly(100), 180_000)
    decline(cast.sam, id, 0, "Too many")
    add_photo(cast.sam, id)
    for address in ["/listings/{id}", "/sent"] {
      expect not cast.eve.open_tab(address).is_visible(words)
    }

    edit_item(cast.sam, id, Item { ..casing(), location: "Rack C" })
    for (tab, part) in [
      (cast.eve.open_tab("/listings/{id}"), css(".history")),
      (cast.eve.open_tab("/sent"), css("tbody")),
      (cast.sam.open_tab("/listings/{id}"), css(".record")),
    ] {
      expect tab.has_text(part, words) and tab.has_text(part, "100 joints")
    }
  })
}

test "a release's dialog keeps the unit of its response, if the lot is edited behind it" {
  play(() => {
    cast = new_cast()
    id = list_item(cast.sam, casing())
    ask(cast.eve, id, exactly(100), 180_000)
    tab = cast.sam.open_tab("/listings/{id}")
    tab.click("Release to eve")
    take_back(cast.eve, id)
    edit_item(cast.sam, id, in_feet())
    wait(3s)
    expect tab.has_text(css("dialog"), "100 joints go")
  })
}
