// What a storekeeper sees and does on a listing's screen.
import test_tabs { css }
import server/scenarios { becomes_true, wait }
import ./account { signed_in }
import ./cast { fates_of, list_item, new_cast, page_of, release, respond }
import ./main { play }
import ./people { invited }

with scenarios, test_tabs

test "the line is ranked by circle and then value, and only its first can be released to" {
  play(() => {
    cast = new_cast()
    id = list_item(cast.sam)
    respond(cast.dee, id, 90_000)
    respond(cast.gus, id, 7_000)
    respond(invited("gil", :engineer(cast.gannet)), id, 8_000)
    respond(cast.eve, id, 500.25)
    tab = cast.sam.open_tab("/listings/{id}")
    expect tab.texts(css(".line .author")) == ["eve", "gil", "gus", "dee"]
    expect tab.texts(css(".line .place")) == ["1", "2", "3", "4"]
    expect tab.texts(css(".line .value b")) == ["$500.25", "$8,000", "$7,000", "$90,000"]
    expect tab.texts(css(".line .badge")) == ["Own field", "Company", "Company", "Dealers"]
    expect tab.count(css(".line .primary")) == 1 and tab.count(css(".held")) == 1

    office = signed_in("admin").open_tab("/listings/{id}")
    expect office.count(css(".line li")) == 4 and office.count(css("main button")) == 0

    tab.click("Release to eve")
    tab.click("Release item")
    expect tab.is_visible("$500.25 saved") and tab.is_visible("Released to eve, Red Mesa.")
    expect tab.count(css(".record .badge", text: "Went to another")) == 3
  })
}

test "a release's note is shown to its taker, and a dealer is only told that they were outranked" {
  play(() => {
    cast = new_cast()
    id = list_item(cast.sam)
    respond(cast.gus, id, 7_000, note: "Pump for well 7")
    respond(cast.dee, id, 9_000)
    tab = cast.sam.open_tab("/listings/{id}")
    tab.click("Withdraw")
    expect tab.has_text(css("dialog"), "2 people are waiting, and will see your reason.")
    tab.click("Cancel")
    tab.click("Release to gus")
    tab.type("How to collect it (optional)", "Gate 2")
    tab.click("Release item")
    expect tab.is_visible("$7,000 saved") and tab.is_visible("Their request: Pump for well 7")
    for screen in [tab, cast.gus.open_tab("/listings/{id}")] {
      expect screen.texts(css(".quote > *")) == ["Gate 2", "sam, Mar 1, 2027, 9:00 AM"]
    }

    dealer = cast.dee.open_tab("/listings/{id}")
    expect dealer.is_visible("Went to another") and not dealer.screen().contains("Gate 2")
    expect dealer.is_visible("The item went to a response that ranked higher.")
  })
}

test "a request is declined only with a reason, and the item can then go to a dealer" {
  play(() => {
    cast = new_cast()
    id = list_item(cast.sam)
    respond(cast.dee, id, 3_000)
    respond(cast.gus, id, 7_000)
    tab = cast.sam.open_tab("/listings/{id}")
    tab.click("Decline gus")
    tab.type("Reason", "  ")
    tab.click("Decline request")
    expect tab.is_visible("Give a reason, in up to 2,000 characters.")
    tab.type("Reason", "Not rated for offshore")
    tab.click("Decline request")
    expect tab.texts(css(".record .quote p")) == ["Not rated for offshore"]
    expect tab.texts(css(".record .quote small")) == ["sam, Mar 1, 2027, 9:00 AM"]

    expect tab.count(css(".held")) == 0
    tab.click("Release to dee")
    expect tab.has_text(css("dialog"), "goes to Dee Salvage. The company recovers $3,000.")
    tab.click("Release item")
    expect tab.is_visible("$3,000 recovered")
  })
}

test "a reason that can't be seen is no reason" {
  play(() => {
    cast = new_cast()
    id = list_item(cast.sam)
    respond(cast.gus, id, 7_000)
    tab = cast.sam.open_tab("/listings/{id}")
    tab.click("Decline gus")
    tab.type("Reason", "\u{200e}")
    tab.click("Decline request")
    expect fates_of(cast.sam, id) == [:waiting]
    expect tab.has_text(css("dialog"), "Give a reason.")
  })
}

test "an old screen can't release to a dealer once a company request has come in" {
  play(() => {
    cast = new_cast()
    id = list_item(cast.sam)
    respond(cast.dee, id, 3_000)
    tab = cast.sam.open_tab("/listings/{id}")
    tab.click("Release to dee")

    // The request comes while the dialog is open, or else overtakes the release on its way.
    if each(true, false) {
      respond(cast.gus, id, 10)
      wait(3s)
      tab.click("Release item")
    } else {
      tab.set_network(:late_request(2s))
      tab.click("Release item")
      respond(cast.gus, id, 10)
    }

    expect becomes_true(10s, () => tab.has_text(css("body"), "so this can't go to a dealer"))
    expect fates_of(cast.sam, id) == [:waiting, :waiting]
  })
}

test "of two storekeepers who both release an item, the second is told that it's gone" {
  play(() => {
    cast = new_cast()
    id = list_item(cast.sam)
    respond(cast.eve, id, 100)
    tab = invited("sue", :storekeeper(cast.mesa)).open_tab("/listings/{id}")
    tab.click("Release to eve")
    release(cast.sam, id, 0)
    wait(3s)
    tab.click("Release item")
    expect tab.is_visible("This item has already been released.")
    expect page_of(cast.eve, id).entries[0].verdict?.by == "sam"
  })
}

test "a storekeeper corrects an item, and later withdraws it" {
  play(() => {
    cast = new_cast()
    id = list_item(cast.sam, days: (0, 5))
    tab = cast.sam.open_tab("/listings/{id}")
    tab.click("Edit")
    tab.type("Quantity", "3")
    tab.click("Save")
    expect tab.is_visible("3 units")

    respond(cast.eve, id, 100)
    tab.reload()
    expect not tab.is_visible("Edit")
    tab.click("Withdraw")
    expect tab.has_text(css("dialog"), "1 person is waiting")
    tab.type("Reason", "Back in service")
    tab.click("Withdraw listing")
    expect tab.is_visible("Withdrawn") and tab.is_visible("Back in service")
    expect tab.texts(css(".timeline .dealers small")) == ["Never reached"]
    expect cast.eve.open_tab("/listings/{id}").is_visible("Back in service")
  })
}
