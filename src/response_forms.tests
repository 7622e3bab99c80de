// Every example of using the form for a request or a bid goes here. It's filled in with
// form_filling.tests, and response_form_events.tests tries it against generated runs of events.
import test_tabs { BrowserTab, css }
import server/scenarios { TestClient, becomes_true, wait }
import ../share/items { Item }
import ../share/posts { Post }
import ./account { signed_in }
import ./cast {
  add_photo, ask, casing, decline, edit_item, every_post, exactly, fates_of, line_of, list_item,
  new_cast, new_photo, page_of, pump, release, remove_photo, respond, up_to, waiting_terms,
}
import ./form_filling {
  Contents, amount_field, contents, fewer_box, fill_in, press_send, press_send_slowly,
  quantity_field, says_afresh, send_while_given,
}
import ./main { play }
import ./people { give_post, invited }

with scenarios, test_tabs

// ## What it asks

// The other tests find the fields by name, so this is the one that holds their labels.
test "each field and the button have a label that suits the post and the lot" {
  play(() => {
    cast = new_cast()
    (purchase, terms) = ("Which purchase would it avoid?", "Terms, if any")
    cases: [(TestClient, Item, Str, Str, Str)] = [
      (cast.gus, pump(), "What that would cost, in $", purchase, "Send request"),
      (cast.gus, casing(), "What that many would cost in all, in $", purchase, "Send request"),
      (cast.dee, pump(), "Your bid for the whole lot, in $", terms, "Send bid"),
      (cast.dee, casing(), "Your total bid for that many, in $", terms, "Send bid"),
    ]
    for (person, item, amount_label, note_label, button) in cases {
      id = list_item(cast.sam, item)
      tab = person.open_tab("/listings/{id}")
      if item.quantity > 1 {
        tab.type("How many joints?", "10")
        tab.click("I'll take fewer if that's all that's left")
      }

      tab.type(amount_label, "5000")
      tab.type(note_label, "By Friday")
      tab.click(button)
      want = if item.quantity > 1 { up_to(10) } else { exactly(1) }
      expect waiting_terms(person, id) == some((want, 5_000, "By Friday"))
    }
  })
}

test "the form starts at all that's left and not fewer, and a change starts from what was sent" {
  play(() => {
    cast = new_cast()
    id = list_item(cast.sam, casing())
    ask(cast.eve, id, exactly(10), 18_000)
    release(cast.sam, id, 0, quantity: 10)
    tab = cast.gus.open_tab("/listings/{id}")
    expect contents(tab).quantity == "110" and not contents(tab).takes_fewer
    fill_in(tab, quantity: "90", takes_fewer: true, amount: "162000", note: "New casing")
    press_send(tab)
    expect tab.texts(css(".respond .want")) == ["For 90 joints, and will take fewer"]

    tab.click("Change")
    expect contents(tab).quantity == "90" and contents(tab).takes_fewer
    fill_in(tab, takes_fewer: false)
    press_send(tab)
    expect page_of(cast.gus, id).entries.map(it => it.want) == [up_to(90), exactly(90)]
  })
}

test "a lot of one asks for no quantity, until it's edited to be more" {
  play(() => {
    cast = new_cast()
    id = list_item(cast.sam, Item { ..casing(), quantity: 1 })
    tab = cast.dee.open_tab("/listings/{id}")
    expect not tab.is_visible(quantity_field) and not tab.is_visible(fewer_box)

    editor = cast.sam.open_tab("/listings/{id}/edit")
    editor.type("Quantity", "12")
    editor.click("Save")
    expect becomes_true(5s, () => tab.is_visible(quantity_field)) and contents(tab).quantity == "12"
  })
}

// ## Sending, changing and taking back

test "an engineer requests an item, waits, and changes their mind" {
  play(() => {
    cast = new_cast()
    id = list_item(cast.sam)
    tab = cast.gus.open_tab("/listings/{id}")
    fill_in(tab, amount: "0", note: "A new pump for well 12")
    press_send(tab)
    expect tab.is_visible("Enter an amount from $0.01 to $1,000,000,000.")
    fill_in(tab, amount: "42000.50")
    press_send(tab)
    expect tab.is_visible("$42,000.50") and tab.is_visible("Waiting")

    respond(cast.eve, id, 10)
    wait(5s)
    expect tab.texts(css(".respond .badge")) == ["Waiting"]
    tab.click("Change")
    expect contents(tab).note == "A new pump for well 12"
    fill_in(tab, amount: "39000")
    press_send(tab)
    expect tab.texts(css(".respond .figure")) == ["$39,000"]
    tab.click("Take back")
    tab.click("Yes, take it back")
    expect tab.texts(css(".history b")) == ["$39,000", "$42,000.50"]
    expect line_of(cast.sam, id) == ["eve"]
  })
}

test "Cancel forgets a change, and taking back leaves a fresh form" {
  play(() => {
    cast = new_cast()
    id = list_item(cast.sam, casing())
    ask(cast.dee, id, exactly(10), 5_000, note: "Cash")
    tab = cast.dee.open_tab("/listings/{id}")
    as_sent = tab.texts(css(".respond"))
    tab.click("Change")
    fill_in(tab, quantity: "30", takes_fewer: true, amount: "9000")
    tab.click("Cancel")
    expect tab.texts(css(".respond")) == as_sent
    expect tab.texts(css(".respond :is(.figure, .want, .typed)"))
      == ["$5,000", "For 10 joints, and won't take fewer", "Cash"]
    tab.click("Change")
    expect contents(tab) == Contents { quantity: "10", amount: "5000.00", note: "Cash" }

    tab.click("Cancel")
    tab.click("Take back")
    expect tab.is_visible("Take back your bid?")
    tab.click("Yes, take it back")
    expect contents(tab) == Contents { quantity: "120" } and not tab.is_visible("Cancel")
    expect fates_of(cast.sam, id) == [:taken_back]
  })
}

test "a dealer who has had all but one joint bids for that one, which closes the listing" {
  play(() => {
    cast = new_cast()
    id = list_item(cast.sam, casing())
    ask(cast.dee, id, exactly(119), 59_500)
    release(cast.sam, id, 0, quantity: 119)
    tab = cast.dee.open_tab("/listings/{id}")
    expect tab.texts(css(".respond h2")) == ["Bid for more"] and contents(tab).quantity == "1"
    fill_in(tab, quantity: "2", amount: "1000")
    press_send(tab)
    expect tab.is_visible("Only 1 joint is left.")
    fill_in(tab, quantity: "1")
    press_send(tab)

    keeper = cast.sam.open_tab("/listings/{id}")
    keeper.click("Release to dee")
    expect keeper.texts(css("dialog p")) == [
      "Casing: 1 joint goes to Dee Salvage. The company recovers $1,000.",
      "None will remain. This closes the listing, and can't be undone.",
    ]
  })
}

test "whatever post someone is given, they see their own waiting response and can take it back" {
  set_time_limit(5m)
  play(() => {
    cast = new_cast()
    id = list_item(cast.sam)
    respond(cast.eve, id, 100)
    (name, person) = each(("gus", cast.gus), ("dee", cast.dee))
    respond(person, id, 900)

    // Someone with no post can't see the listing at all.
    posts = every_post(cast).filter(it => it is not :unplaced)
    post = posts[each(0..posts.size)]
    give_post(signed_in("admin"), name, post)
    tab = person.open_tab("/listings/{id}")
    expect tab.texts(css(".respond .figure")) == ["$900"]
    may_answer = post is :engineer(_) | :dealer(_)
    expect tab.is_visible("Change") == may_answer
    tab.click("Take back")
    tab.click("Yes, take it back")
    expect line_of(cast.sam, id) == ["eve"]
    expect tab.is_visible(css(".respond")) == may_answer
  })
}

test "a dealer is told why they were declined, bids again, and learns how to collect" {
  play(() => {
    cast = new_cast()
    id = list_item(cast.sam)
    respond(cast.dee, id, 100)
    decline(cast.sam, id, 0, "That's below scrap value")
    tab = cast.dee.open_tab("/listings/{id}")
    expect tab.is_visible("Declined") and tab.is_visible("That's below scrap value")
    fill_in(tab, amount: "900")
    press_send(tab)
    expect tab.is_visible("Waiting")

    release(cast.sam, id, 1, note: "Gate 2, weekdays")
    expect becomes_true(5s, () => tab.is_visible("Accepted") and tab.is_visible("Gate 2, weekdays"))
    expect tab.is_visible("Closed on Mar 1, 2027") and not tab.is_visible("Send bid")
  })
}

test "a bid is made once, whatever the network does" {
  play(() => {
    cast = new_cast()
    id = list_item(cast.sam)
    tab = cast.dee.open_tab("/listings/{id}")
    fill_in(tab, amount: "900")
    tab.set_network(each(:lost_request(1), :lost_reply(1), :repeat(5s)))
    press_send(tab)
    wait(45s)
    expect page_of(cast.sam, id).entries.size == 1 and tab.is_visible("$900")
  })
}

// ## After a reload or Back

type Detour = reload | back | link | address

// Takes the person away from the listing while something happens, and then returns them to it.
fn take_detour(tab: BrowserTab, id: Str, detour: Detour, meanwhile: fn()) {
  if detour is not :reload { tab.click("Board") }
  meanwhile()
  wait(3s)
  match detour {
    :reload => tab.reload()
    :back => tab.back()
    :link => tab.click(css(".cards a"))
    :address => tab.visit("/listings/{id}")
  }

  wait(3s)
}

test "a reload empties the form and quotes what was typed, even if nothing has changed" {
  play(() => {
    cast = new_cast()
    tab = cast.eve.open_tab("/listings/{list_item(cast.sam, casing())}")
    fill_in(tab, amount: "60000", note: "Casing for well 7")
    tab.reload()
    wait(3s)
    expect contents(tab) == Contents { quantity: "120" }
    expect tab.texts(css("[role=status], [role=alert]")).any(notice => {
      notice.contains("Casing for well 7") and notice.contains("60000")
    })
  })
}

test "an amount that was typed for 120 joints isn't sent for 20 or 240 after a reload or Back" {
  set_time_limit(5m)
  play(() => {
    cast = new_cast()
    (id, person) = (list_item(cast.sam, casing()), each(copy cast.dee, copy cast.gus))
    tab = person.open_tab("/listings/{id}")
    fill_in(tab, amount: "60000", note: "New casing")
    is_edited = each(false, true)
    take_detour(tab, id, each(Detour.reload, Detour.back), () => {
      if is_edited {
        edit_item(cast.sam, id, Item { ..casing(), quantity: 240 })
      } else {
        ask(cast.eve, id, exactly(100), 180_000)
        release(cast.sam, id, 0, quantity: 100)
      }
    })

    expect contents(tab).amount == ""
    expect contents(tab).quantity == if is_edited { "240" } else { "20" }
    press_send_slowly(tab)
    expect page_of(person, id).entries.is_empty()
  })
}

test "after Back, a bid isn't sent for a pump that has been described anew, or has lost a photo" {
  play(() => {
    cast = new_cast()
    id = list_item(cast.sam, Item { ..pump(), condition: :unused })
    photo_id = new_photo(cast.sam, id)
    tab = cast.dee.open_tab("/listings/{id}")
    fill_in(tab, amount: "9000")
    tab.click("Board")
    if each(true, false) {
      edit_item(cast.sam, id, Item { ..pump(), condition: :needs_repair })
    } else {
      remove_photo(cast.sam, id, photo_id)
    }

    tab.back()
    press_send_slowly(tab)
    expect page_of(cast.dee, id).entries.is_empty() and contents(tab).amount == ""
  })
}

type Upset = nothing | release | recount | new_unit | new_condition | lost_photo

test "however someone comes back to a form, and whatever has changed, it's fresh" {
  set_time_limit(5m)
  play(() => {
    cast = new_cast()
    id = list_item(cast.sam, casing())
    (person, asks_for_part) = each((cast.dee, false), (cast.gus, true))
    photo_id = new_photo(cast.sam, id)
    tab = person.open_tab("/listings/{id}")
    if asks_for_part { fill_in(tab, quantity: "10", takes_fewer: true) }
    fill_in(tab, amount: "60000", note: "By Friday")
    (upset, detour) = (Upset.all[each(0..Upset.all.size)], Detour.all[each(0..Detour.all.size)])
    take_detour(tab, id, detour, () => match upset {
      :nothing => {}
      :release => {
        ask(cast.eve, id, exactly(100), 180_000)
        release(cast.sam, id, 0, quantity: 100)
      }
      :recount => edit_item(cast.sam, id, Item { ..casing(), quantity: 240 })
      :new_unit => edit_item(cast.sam, id, Item { ..casing(), unit: :feet })
      :new_condition => edit_item(cast.sam, id, Item { ..casing(), condition: :needs_repair })
      :lost_photo => remove_photo(cast.sam, id, photo_id)
    })

    expect contents(tab) == Contents { quantity: "{page_of(person, id).left}" }
  })
}

// ## While it's open

test "a bid for 10 joints or fewer stays that when the lot is corrected, and is refused once" {
  play(() => {
    cast = new_cast()
    id = list_item(cast.sam, casing())
    tab = cast.dee.open_tab("/listings/{id}")
    fill_in(tab, quantity: "10", takes_fewer: true, amount: "5000")
    edit_item(cast.sam, id, Item { ..casing(), quantity: 118 })
    press_send_slowly(tab)
    expect contents(tab) == Contents { quantity: "10", takes_fewer: true, amount: "5000" }
      and not says_afresh(tab)
    expect waiting_terms(cast.dee, id) is none and tab.has_text(css("form"), "changed")
    press_send_slowly(tab)
    expect waiting_terms(cast.dee, id) == some((up_to(10), 5_000, ""))
  })
}

test "a form starts afresh when joints become feet, and says so" {
  play(() => {
    cast = new_cast()
    id = list_item(cast.sam, casing())
    tab = cast.dee.open_tab("/listings/{id}")
    fill_in(tab, quantity: "10", takes_fewer: true, amount: "5000")
    edit_item(cast.sam, id, Item { ..casing(), quantity: 4_800, unit: :feet })
    wait(3s)
    expect contents(tab) == Contents { quantity: "4800" } and says_afresh(tab)

    // Until a click or a pause, a page drops keys that were meant for a form that has gone.
    tab.click(amount_field)
    fill_in(tab, amount: "7000")
    press_send_slowly(tab)
    expect waiting_terms(cast.dee, id) is none
    press_send_slowly(tab)
    expect waiting_terms(cast.dee, id) == some((exactly(4_800), 7_000, "")) and not says_afresh(tab)
  })
}

test "a bid that's being changed keeps its terms if it's declined meanwhile" {
  play(() => {
    cast = new_cast()
    (id, terms) = (list_item(cast.sam, casing()), "Only if you deliver to Odessa")
    ask(cast.dee, id, exactly(10), 5_000, note: terms)
    tab = cast.dee.open_tab("/listings/{id}")
    tab.click("Change")
    fill_in(tab, amount: "6000")
    decline(cast.sam, id, 0, "Too low")
    wait(3s)
    expect contents(tab) == Contents { quantity: "10", amount: "6000", note: terms }
    press_send_slowly(tab)
    expect waiting_terms(cast.dee, id) == some((exactly(10), 6_000, terms))
  })
}

test "a bid that's being changed keeps its figures if it's changed in another tab" {
  play(() => {
    cast = new_cast()
    id = list_item(cast.sam, casing())
    ask(cast.dee, id, exactly(50), 25_000, note: "")
    (first, second) = (cast.dee.open_tab("/listings/{id}"), cast.dee.open_tab("/listings/{id}"))
    for tab in [first, second] { tab.click("Change") }
    fill_in(second, quantity: "10", takes_fewer: true, amount: "5000")
    press_send_slowly(second)
    expect waiting_terms(cast.dee, id) == some((up_to(10), 5_000, ""))
    expect contents(first) == Contents { quantity: "50", amount: "25000.00" }
  })
}

test "a form that's open beside a bid from another tab says that it would replace that" {
  play(() => {
    cast = new_cast()
    id = list_item(cast.sam, casing())
    tab = cast.dee.open_tab("/listings/{id}")
    fill_in(tab, quantity: "10", takes_fewer: true, amount: "5000")
    ask(cast.dee, id, exactly(50), 25_000)
    wait(3s)
    expect tab.texts(css("form .alert"))
      == ["Since you began, you've sent a bid of $25,000. This would replace it."]
    tab.click("Cancel")
    tab.click("Change")
    expect contents(tab) == Contents { quantity: "50", amount: "25000.00", note: "A new one" }
    expect not tab.is_visible(css("form .alert"))
  })
}

test "a form that nobody has begun follows a correction, and has nothing to say about it" {
  play(() => {
    cast = new_cast()
    id = list_item(cast.sam, casing())
    tab = cast.dee.open_tab("/listings/{id}")
    edit_item(cast.sam, id, Item { ..casing(), quantity: 118, unit: each(:joints, :feet) })
    wait(3s)
    expect contents(tab) == Contents { quantity: "118" } and not says_afresh(tab)
  })
}

test "being accepted ends a change in progress, and the next request goes at the first press" {
  play(() => {
    cast = new_cast()
    id = list_item(cast.sam, casing())
    tab = cast.eve.open_tab("/listings/{id}")
    fill_in(tab, quantity: "10", amount: "18000", note: "New casing")
    press_send(tab)
    if each(false, true) {
      tab.click("Change")
      fill_in(tab, quantity: "15")
    }

    release(cast.sam, id, 0, quantity: 10, note: "Gate 2")
    expect becomes_true(5s, () => tab.is_visible("You got 10 joints") and tab.is_visible("Gate 2"))
    expect tab.is_visible("Request more") and contents(tab).quantity == "110"

    // For a moment, a page drops keys that were meant for a form that has been replaced.
    wait(3s)
    fill_in(tab, quantity: "5", amount: "9000", note: "New casing")
    press_send(tab)
    expect page_of(cast.eve, id).entries.map(it => (it.fate, it.want.quantity))
      == [(:accepted, 10), (:waiting, 5)]
  })
}

// ## From an old screen
// A form may arrive after some of the lot has gone, its sender has been given another post, or a
// photo that its screen showed has been removed.

test "from an old screen, a bid is refused if it's for more than is left, and accepted if it fits" {
  play(() => {
    cast = new_cast()
    id = list_item(cast.sam, casing())
    tab = cast.dee.open_tab("/listings/{id}")
    fill_in(tab, amount: "60000")
    ask(cast.eve, id, exactly(10), 18_000)
    release(cast.sam, id, 0, quantity: 10)
    wait(5s)

    // The amount was typed for 120, so the quantity mustn't have changed under it.
    expect contents(tab).quantity == "120"
    press_send(tab)
    expect tab.is_visible("Only 110 joints are left.")
    for typed in ["0", "2.5"] {
      fill_in(tab, quantity: typed)
      press_send(tab)
      expect tab.has_text(css(".field-error"), "whole number")
    }

    expect page_of(cast.dee, id).entries.is_empty()
    fill_in(tab, quantity: "110")
    press_send(tab)
    expect page_of(cast.dee, id).entries.map(it => (it.want, it.amount)) == [(exactly(110), 60_000)]
  })
}

test "a request or a bid is saved only under the post that it was written from" {
  set_time_limit(5m)
  play(() => {
    cast = new_cast()
    (id, posts) = (list_item(cast.sam), every_post(cast))
    was: Post = each(:engineer(cast.mesa), :dealer("Rex Iron"))
    now = posts[each(0..posts.size)]
    tab = invited("pat", was).open_tab("/listings/{id}")
    fill_in(tab, amount: "42000", note: "A new pump for well 12")
    send_while_given(tab, "pat", now)
    expect page_of(cast.sam, id).entries.size == if now == was { 1 } else { 0 }
  })
}

fn bid_form(dealer: TestClient, id: Str) -> BrowserTab {
  tab = dealer.open_tab("/listings/{id}")
  fill_in(tab, amount: "9000")
  tab
}

test "a bid on its way is refused if a photo is removed, and not if one is added" {
  play(() => {
    cast = new_cast()
    id = list_item(cast.sam)
    a = new_photo(cast.sam, id)
    tab = bid_form(cast.dee, id)
    tab.set_network(:late_request(2s))
    press_send(tab)
    remove_photo(cast.sam, id, a)
    wait(20s)
    expect page_of(cast.sam, id).entries.is_empty()
    expect tab.has_text(css("body"), "A photo has been removed")
    tab.close()

    press_send(bid_form(cast.dee, id))
    second = bid_form(invited("rex", :dealer("Rex Iron")), id)
    second.set_network(:late_request(2s))
    press_send(second)
    add_photo(cast.sam, id)
    expect line_of(cast.sam, id) == ["dee"]
    wait(20s)
    expect line_of(cast.sam, id) == ["dee", "rex"]
  })
}

type PhotoChange = add | remove_first | swap | add_and_remove

// A pause lets an open screen catch up after each part.
fn change_photos(keeper: TestClient, id: Str, change: PhotoChange, pause: Duration) {
  if change is :remove_first | :swap { remove_photo(keeper, id, page_of(keeper, id).photo_ids[0]) }
  if change is not :remove_first {
    added = new_photo(keeper, id)
    wait(pause)
    if change is :add_and_remove { remove_photo(keeper, id, added) }
  }

  wait(pause)
}

test "a response is refused just when its screen has shown a photo that's gone, and only once" {
  set_time_limit(5m)
  play(() => {
    cast = new_cast()
    id = list_item(cast.sam)
    for _ in 0..2 { add_photo(cast.sam, id) }
    tab = each(copy cast.gus, copy cast.dee).open_tab("/listings/{id}")
    fill_in(tab, amount: "9000", note: "A new pump for well 12")

    // The screen follows the change before the press, or else the change overtakes the response.
    (change, is_followed) = (PhotoChange.all[each(0..PhotoChange.all.size)], each(true, false))
    if is_followed { change_photos(cast.sam, id, change, 3s) }
    tab.set_network(:late_request(2s))
    press_send(tab)
    if not is_followed { change_photos(cast.sam, id, change, 0s) }
    wait(20s)

    if change is :remove_first | :swap or (change is :add_and_remove and is_followed) {
      expect page_of(cast.sam, id).entries.is_empty()
      expect tab.has_text(css("body"), "A photo has been removed")
      tab.set_network(:ok)
      press_send(tab)
    }

    expect page_of(cast.sam, id).entries.map(it => it.amount) == [9_000]
  })
}

test "a change of photos doesn't stop anyone from taking back their response" {
  play(() => {
    cast = new_cast()
    id = list_item(cast.sam)
    respond(cast.dee, id, 9_000)
    tab = cast.dee.open_tab("/listings/{id}")
    change_photos(cast.sam, id, :add_and_remove, 3s)
    tab.click("Take back")
    tab.click("Yes, take it back")
    expect line_of(cast.sam, id).is_empty()
  })
}
