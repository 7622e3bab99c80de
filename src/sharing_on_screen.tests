// What people see and do on the screen of a lot that several takers share.
import test_tabs { css }
import server/scenarios { becomes_true, wait }
import ../share/items { Item }
import ./account { signed_in }
import ./cast { ask, casing, exactly, list_item, new_cast, page_of, release, up_to }
import ./form_filling { contents, fewer_box, fill_in, press_send, quantity_field }
import ./main { play }
import ./people { invited }

with scenarios, test_tabs

test "the form starts at all that's left and not fewer, and a change starts from what was sent" {
  play(() => {
    cast = new_cast()
    id = list_item(cast.sam, casing())
    ask(cast.eve, id, exactly(10), 18_000)
    release(cast.sam, id, 0, quantity: 10)
    tab = cast.gus.open_tab("/listings/{id}")
    expect contents(tab).quantity == "110" and not contents(tab).takes_fewer
    fill_in(tab, quantity: "90", takes_fewer: true, amount: "162000", note: "New casing")
    press_send(tab)
    expect tab.texts(css(".respond .want")) == ["For 90 joints, and will take fewer"]

    tab.click("Change")
    expect contents(tab).quantity == "90" and contents(tab).takes_fewer
    fill_in(tab, takes_fewer: false)
    press_send(tab)
    expect page_of(cast.gus, id).entries.map(it => it.want) == [up_to(90), exactly(90)]
  })
}

test "a lot of one asks for no quantity, until it's edited to be more" {
  play(() => {
    cast = new_cast()
    id = list_item(cast.sam, Item { ..casing(), quantity: 1 })
    tab = cast.dee.open_tab("/listings/{id}")
    expect not tab.is_visible(quantity_field) and not tab.is_visible(fewer_box)

    editor = cast.sam.open_tab("/listings/{id}/edit")
    editor.type("Quantity", "12")
    editor.click("Save")
    expect becomes_true(5s, () => tab.is_visible(quantity_field)) and contents(tab).quantity == "12"
  })
}

test "from an old screen, a bid is refused if it's for more than is left, and accepted if it fits" {
  play(() => {
    cast = new_cast()
    id = list_item(cast.sam, casing())
    tab = cast.dee.open_tab("/listings/{id}")
    fill_in(tab, amount: "60000")
    ask(cast.eve, id, exactly(10), 18_000)
    release(cast.sam, id, 0, quantity: 10)
    wait(5s)

    // The amount was typed for 120, so the quantity mustn't have changed under it.
    expect contents(tab).quantity == "120"
    press_send(tab)
    expect tab.is_visible("Only 110 joints are left.")
    for typed in ["0", "2.5"] {
      fill_in(tab, quantity: typed)
      press_send(tab)
      expect tab.has_text(css(".field-error"), "whole number")
    }

    expect page_of(cast.dee, id).entries.is_empty()
    fill_in(tab, quantity: "110")
    press_send(tab)
    expect page_of(cast.dee, id).entries.map(it => (it.want, it.amount)) == [(exactly(110), 60_000)]
  })
}

test "the line shows what each wants, and the dialog what a release gives and leaves" {
  play(() => {
    cast = new_cast()
    id = list_item(cast.sam, casing())
    ask(cast.dee, id, up_to(120), 10_000)
    ask(cast.gus, id, exactly(100), 180_000)
    ask(invited("rex", :dealer("Rex Iron")), id, exactly(3), 0.02)
    tab = cast.sam.open_tab("/listings/{id}")
    expect tab.texts(css(".line .want")) == [
      "100 joints, and won't take fewer",
      "120 joints, and will take fewer",
      "3 joints, and won't take fewer",
    ]
    expect tab.texts(css(".line .value b")) == ["$180,000", "$10,000", "$0.02"]
    expect tab.texts(css(".line .each")) == ["$1,800 each", "about $83.33 each", "under $0.01 each"]

    tab.click("Release to gus")
    expect tab.texts(css("dialog p")) == [
      "Casing: 100 joints go to Gannet. The company saves $180,000.",
      "20 joints will remain. This can't be undone.",
    ]
    tab.click("Release item")
    tab.click("Release to dee")
    expect tab.texts(css("dialog p")) == [
      "Casing: 20 joints of the 120 asked for go to Dee Salvage. The company recovers $1,666.67.",
      "None will remain. This closes the listing, and can't be undone.",
    ]
    tab.type("How to collect it (optional)", "Gate 2")
    tab.click("Release item")

    for screen in [tab, signed_in("admin").open_tab("/listings/{id}")] {
      expect screen.texts(css(".outcome .figure")) == ["$1,666.67 recovered", "$180,000 saved"]
      expect screen.texts(css(".outcome .figure + p"))
        == ["Released 20 joints to dee, Dee Salvage.", "Released 100 joints to gus, Gannet."]
    }

    taker = cast.dee.open_tab("/listings/{id}")
    expect taker.texts(css(".history b")) == ["$1,666.67"] and taker.is_visible("Gate 2")
    expect taker.is_visible("You got 20 of the 120 joints that you asked for")
  })
}

test "a release is refused if it would no longer give the quantity that its dialog showed" {
  play(() => {
    cast = new_cast()
    sue = invited("sue", :storekeeper(cast.mesa))
    id = list_item(cast.sam, casing())
    ask(cast.gus, id, up_to(90), 162_000)
    tab = cast.sam.open_tab("/listings/{id}")
    tab.click("Release to gus")

    // The other release comes while the dialog is open, or else overtakes this one on its way.
    is_on_its_way = each(false, true)
    if is_on_its_way {
      tab.set_network(:late_request(2s))
      tab.click("Release item")
    }

    ask(cast.eve, id, exactly(50), 90_000)
    release(sue, id, 1, quantity: 50)
    wait(20s)
    if not is_on_its_way { tab.click("Release item") }
    expect tab.has_text(css("dialog"), "This would now give 70 joints, and not 90")
    expect tab.has_text(css("dialog"), "That many are no longer left.")
    expect page_of(sue, id).left == 70 and page_of(cast.gus, id).own_waiting is not none
  })
}

test "being accepted ends a change in progress, and the next request goes at the first press" {
  play(() => {
    cast = new_cast()
    id = list_item(cast.sam, casing())
    tab = cast.eve.open_tab("/listings/{id}")
    fill_in(tab, quantity: "10", amount: "18000", note: "New casing")
    press_send(tab)
    if each(false, true) {
      tab.click("Change")
      fill_in(tab, quantity: "15")
    }

    release(cast.sam, id, 0, quantity: 10, note: "Gate 2")
    expect becomes_true(5s, () => tab.is_visible("You got 10 joints") and tab.is_visible("Gate 2"))
    expect tab.is_visible("Request more") and contents(tab).quantity == "110"

    // For a moment, a page drops keys that were meant for a form that has been replaced.
    wait(3s)
    fill_in(tab, quantity: "5", amount: "9000", note: "New casing")
    press_send(tab)
    expect page_of(cast.eve, id).entries.map(it => (it.fate, it.want.quantity))
      == [(:accepted, 10), (:waiting, 5)]
  })
}

test "once some has gone, a storekeeper can't edit the item, and withdraws only the rest" {
  play(() => {
    cast = new_cast()
    id = list_item(cast.sam, casing())
    ask(cast.eve, id, exactly(10), 18_000)
    release(cast.sam, id, 0, quantity: 10)
    tab = cast.sam.open_tab("/listings/{id}")
    expect not tab.is_visible("Edit") and tab.is_visible("$18,000 saved")
    tab.click("Withdraw")
    expect tab.has_text(css("dialog"), "Only what's left is withdrawn")
    tab.type("Reason", "Back in service")
    tab.click("Withdraw listing")
    expect tab.is_visible("Withdrawn") and tab.is_visible("$18,000 saved")
    expect cast.eve.open_tab("/listings/{id}").texts(css(".history .badge")) == ["Accepted"]
  })
}
