// How a lot that several takers share is released on the screen, and what people then see.
import test_tabs { css }
import server/scenarios { wait }
import ./account { signed_in }
import ./cast { ask, casing, exactly, list_item, new_cast, page_of, release, up_to }
import ./main { play }
import ./people { invited }

with scenarios, test_tabs

test "the line shows what each wants, and the dialog what a release gives and leaves" {
  play(() => {
    cast = new_cast()
    id = list_item(cast.sam, casing())
    ask(cast.dee, id, up_to(120), 10_000)
    ask(cast.gus, id, exactly(100), 180_000)
    ask(invited("rex", :dealer("Rex Iron")), id, exactly(3), 0.02)
    tab = cast.sam.open_tab("/listings/{id}")
    expect tab.texts(css(".line .want")) == [
      "100 joints, and won't take fewer",
      "120 joints, and will take fewer",
      "3 joints, and won't take fewer",
    ]
    expect tab.texts(css(".line .value b")) == ["$180,000", "$10,000", "$0.02"]
    expect tab.texts(css(".line .each")) == ["$1,800 each", "about $83.33 each", "under $0.01 each"]

    tab.click("Release to gus")
    expect tab.texts(css("dialog p")) == [
      "Casing: 100 joints go to Gannet. The company saves $180,000.",
      "20 joints will remain. This can't be undone.",
    ]
    tab.click("Release item")
    tab.click("Release to dee")
    expect tab.texts(css("dialog p")) == [
      "Casing: 20 joints of the 120 asked for go to Dee Salvage. The company recovers $1,666.67.",
      "None will remain. This closes the listing, and can't be undone.",
    ]
    tab.type("How to collect it (optional)", "Gate 2")
    tab.click("Release item")

    for screen in [tab, signed_in("admin").open_tab("/listings/{id}")] {
      expect screen.texts(css(".outcome .figure")) == ["$1,666.67 recovered", "$180,000 saved"]
      expect screen.texts(css(".outcome .figure + p"))
        == ["Released 20 joints to dee, Dee Salvage.", "Released 100 joints to gus, Gannet."]
    }

    taker = cast.dee.open_tab("/listings/{id}")
    expect taker.texts(css(".history b")) == ["$1,666.67"] and taker.is_visible("Gate 2")
    expect taker.is_visible("You got 20 of the 120 joints that you asked for")
  })
}

test "a release is refused if it would no longer give the quantity that its dialog showed" {
  play(() => {
    cast = new_cast()
    sue = invited("sue", :storekeeper(cast.mesa))
    id = list_item(cast.sam, casing())
    ask(cast.gus, id, up_to(90), 162_000)
    tab = cast.sam.open_tab("/listings/{id}")
    tab.click("Release to gus")

    // The other release comes while the dialog is open, or else overtakes this one on its way.
    is_on_its_way = each(false, true)
    if is_on_its_way {
      tab.set_network(:late_request(2s))
      tab.click("Release item")
    }

    ask(cast.eve, id, exactly(50), 90_000)
    release(sue, id, 1, quantity: 50)
    wait(20s)
    if not is_on_its_way { tab.click("Release item") }
    expect tab.has_text(css("dialog"), "This would now give 70 joints, and not 90")
    expect tab.has_text(css("dialog"), "That many are no longer left.")
    expect page_of(sue, id).left == 70 and page_of(cast.gus, id).own_waiting is not none
  })
}

test "once some has gone, a storekeeper can't edit the item, and withdraws only the rest" {
  play(() => {
    cast = new_cast()
    id = list_item(cast.sam, casing())
    ask(cast.eve, id, exactly(10), 18_000)
    release(cast.sam, id, 0, quantity: 10)
    tab = cast.sam.open_tab("/listings/{id}")
    expect not tab.is_visible("Edit") and tab.is_visible("$18,000 saved")
    tab.click("Withdraw")
    expect tab.has_text(css("dialog"), "Only what's left is withdrawn")
    tab.type("Reason", "Back in service")
    tab.click("Withdraw listing")
    expect tab.is_visible("Withdrawn") and tab.is_visible("$18,000 saved")
    expect cast.eve.open_tab("/listings/{id}").texts(css(".history .badge")) == ["Accepted"]
  })
}
