// The form for a request or a bid sends what its author left in it, whatever happens meanwhile.
import test_tabs { BrowserTab, css }
import server/scenarios { TestClient, wait }
import ../share/items { Item }
import ../share/money { Amount, Money }
import ../share/portions { Want }
import ../share/posts { Post }
import ./account { signed_in }
import ./cast {
  Cast, ask, casing, decline, edit_item, exactly, list_item, new_cast, new_photo, page_of, pump,
  release, remove_photo, take_back, up_to,
}
import ./form_filling {
  Contents, amount_field, contents, fewer_box, fill_in, note_field, press_send_slowly, says_afresh,
}
import ./main { play }
import ./people { give_post }

with scenarios, test_tabs

fn waiting_terms(person: TestClient, id: Str) -> (Want, Amount, Text)? {
  page_of(person, id).own_waiting.map(it => (it.want, it.amount, it.note))
}

// ## What it asks

// The other tests find the fields by name, so this is the one that holds their labels.
test "each field and the button have a label that suits the post and the lot" {
  play(() => {
    cast = new_cast()
    (purchase, terms) = ("Which purchase would it avoid?", "Terms, if any")
    cases: [(TestClient, Item, Str, Str, Str)] = [
      (cast.gus, pump(), "What that would cost, in $", purchase, "Send request"),
      (cast.gus, casing(), "What that many would cost in all, in $", purchase, "Send request"),
      (cast.dee, pump(), "Your bid for the whole lot, in $", terms, "Send bid"),
      (cast.dee, casing(), "Your total bid for that many, in $", terms, "Send bid"),
    ]
    for (person, item, amount_label, note_label, button) in cases {
      id = list_item(cast.sam, item)
      tab = person.open_tab("/listings/{id}")
      if item.quantity > 1 {
        tab.type("How many joints?", "10")
        tab.click("I'll take fewer if that's all that's left")
      }

      tab.type(amount_label, "5000")
      tab.type(note_label, "By Friday")
      tab.click(button)
      want = if item.quantity > 1 { up_to(10) } else { exactly(1) }
      expect waiting_terms(person, id) == some((want, 5_000, "By Friday"))
    }
  })
}

// ## After a reload or Back

type Detour = reload | back | link | address

// Takes the person away from the listing while something happens, and then returns them to it.
fn take_detour(tab: BrowserTab, id: Str, detour: Detour, meanwhile: fn()) {
  if detour is not :reload { tab.click("Board") }
  meanwhile()
  wait(3s)
  match detour {
    :reload => tab.reload()
    :back => tab.back()
    :link => tab.click(css(".cards a"))
    :address => tab.visit("/listings/{id}")
  }

  wait(3s)
}

test "an amount that was typed for 120 joints isn't sent for 20 or 240 after a reload or Back" {
  set_time_limit(5m)
  play(() => {
    cast = new_cast()
    (id, person) = (list_item(cast.sam, casing()), each(copy cast.dee, copy cast.gus))
    tab = person.open_tab("/listings/{id}")
    fill_in(tab, amount: "60000", note: "New casing")
    is_edited = each(false, true)
    take_detour(tab, id, each(Detour.reload, Detour.back), () => {
      if is_edited {
        edit_item(cast.sam, id, Item { ..casing(), quantity: 240 })
      } else {
        ask(cast.eve, id, exactly(100), 180_000)
        release(cast.sam, id, 0, quantity: 100)
      }
    })

    expect contents(tab).amount == ""
    expect contents(tab).quantity == if is_edited { "240" } else { "20" }
    press_send_slowly(tab)
    expect page_of(person, id).entries.is_empty()
  })
}

test "after Back, a bid isn't sent for a pump that has been described anew, or has lost a photo" {
  play(() => {
    cast = new_cast()
    id = list_item(cast.sam, Item { ..pump(), condition: :unused })
    photo_id = new_photo(cast.sam, id)
    tab = cast.dee.open_tab("/listings/{id}")
    fill_in(tab, amount: "9000")
    tab.click("Board")
    if each(true, false) {
      edit_item(cast.sam, id, Item { ..pump(), condition: :needs_repair })
    } else {
      remove_photo(cast.sam, id, photo_id)
    }

    tab.back()
    press_send_slowly(tab)
    expect page_of(cast.dee, id).entries.is_empty() and contents(tab).amount == ""
  })
}

type Upset = nothing | release | recount | new_unit | new_condition | lost_photo

test "however someone comes back to a form, and whatever has changed, it's fresh" {
  set_time_limit(5m)
  play(() => {
    cast = new_cast()
    id = list_item(cast.sam, casing())
    (person, asks_for_part) = each((cast.dee, false), (cast.gus, true))
    photo_id = new_photo(cast.sam, id)
    tab = person.open_tab("/listings/{id}")
    if asks_for_part { fill_in(tab, quantity: "10", takes_fewer: true) }
    fill_in(tab, amount: "60000", note: "By Friday")
    (upset, detour) = (Upset.all[each(0..Upset.all.size)], Detour.all[each(0..Detour.all.size)])
    take_detour(tab, id, detour, () => match upset {
      :nothing => {}
      :release => {
        ask(cast.eve, id, exactly(100), 180_000)
        release(cast.sam, id, 0, quantity: 100)
      }
      :recount => edit_item(cast.sam, id, Item { ..casing(), quantity: 240 })
      :new_unit => edit_item(cast.sam, id, Item { ..casing(), unit: :feet })
      :new_condition => edit_item(cast.sam, id, Item { ..casing(), condition: :needs_repair })
      :lost_photo => remove_photo(cast.sam, id, photo_id)
    })

    expect contents(tab) == Contents { quantity: "{page_of(person, id).left}" }
  })
}

// ## While it's open

test "a bid for 10 joints or fewer stays that when the lot is corrected, and is refused once" {
  play(() => {
    cast = new_cast()
    id = list_item(cast.sam, casing())
    tab = cast.dee.open_tab("/listings/{id}")
    fill_in(tab, quantity: "10", takes_fewer: true, amount: "5000")
    edit_item(cast.sam, id, Item { ..casing(), quantity: 118 })
    press_send_slowly(tab)
    expect contents(tab) == Contents { quantity: "10", takes_fewer: true, amount: "5000" }
      and not says_afresh(tab)
    expect waiting_terms(cast.dee, id) is none and tab.has_text(css("form"), "changed")
    press_send_slowly(tab)
    expect waiting_terms(cast.dee, id) == some((up_to(10), 5_000, ""))
  })
}

test "a form starts afresh when joints become feet, and says so" {
  play(() => {
    cast = new_cast()
    id = list_item(cast.sam, casing())
    tab = cast.dee.open_tab("/listings/{id}")
    fill_in(tab, quantity: "10", takes_fewer: true, amount: "5000")
    edit_item(cast.sam, id, Item { ..casing(), quantity: 4_800, unit: :feet })
    wait(3s)
    expect contents(tab) == Contents { quantity: "4800" } and says_afresh(tab)

    // Until a click or a pause, a page drops keys that were meant for a form that has gone.
    tab.click(amount_field)
    fill_in(tab, amount: "7000")
    press_send_slowly(tab)
    expect waiting_terms(cast.dee, id) is none
    press_send_slowly(tab)
    expect waiting_terms(cast.dee, id) == some((exactly(4_800), 7_000, "")) and not says_afresh(tab)
  })
}

test "a bid that's being changed keeps its terms if it's declined meanwhile" {
  play(() => {
    cast = new_cast()
    (id, terms) = (list_item(cast.sam, casing()), "Only if you deliver to Odessa")
    ask(cast.dee, id, exactly(10), 5_000, note: terms)
    tab = cast.dee.open_tab("/listings/{id}")
    tab.click("Change")
    fill_in(tab, amount: "6000")
    decline(cast.sam, id, 0, "Too low")
    wait(3s)
    expect contents(tab) == Contents { quantity: "10", amount: "6000", note: terms }
    press_send_slowly(tab)
    expect waiting_terms(cast.dee, id) == some((exactly(10), 6_000, terms))
  })
}

test "a bid that's being changed keeps its figures if it's changed in another tab" {
  play(() => {
    cast = new_cast()
    id = list_item(cast.sam, casing())
    ask(cast.dee, id, exactly(50), 25_000, note: "")
    (first, second) = (cast.dee.open_tab("/listings/{id}"), cast.dee.open_tab("/listings/{id}"))
    for tab in [first, second] { tab.click("Change") }
    fill_in(second, quantity: "10", takes_fewer: true, amount: "5000")
    press_send_slowly(second)
    expect waiting_terms(cast.dee, id) == some((up_to(10), 5_000, ""))
    expect contents(first) == Contents { quantity: "50", amount: "25000.00" }
  })
}

test "a form that's open beside a bid from another tab says that it would replace that" {
  play(() => {
    cast = new_cast()
    id = list_item(cast.sam, casing())
    tab = cast.dee.open_tab("/listings/{id}")
    fill_in(tab, quantity: "10", takes_fewer: true, amount: "5000")
    ask(cast.dee, id, exactly(50), 25_000)
    wait(3s)
    expect tab.texts(css("form .alert"))
      == ["Since you began, you've sent a bid of $25,000. This would replace it."]
    tab.click("Cancel")
    tab.click("Change")
    expect contents(tab) == Contents { quantity: "50", amount: "25000.00", note: "A new one" }
    expect not tab.is_visible(css("form .alert"))
  })
}

test "a form that nobody has begun follows a correction, and has nothing to say about it" {
  play(() => {
    cast = new_cast()
    id = list_item(cast.sam, casing())
    tab = cast.dee.open_tab("/listings/{id}")
    edit_item(cast.sam, id, Item { ..casing(), quantity: 118, unit: each(:joints, :feet) })
    wait(3s)
    expect contents(tab) == Contents { quantity: "118" } and not says_afresh(tab)
  })
}

// ## Whatever happens while it's open

type Start = ticking | typing_amount | typing_all | changing | changing_amount

// Has Dee begin on the form that's on her screen, or on a change.
fn begin(cast: Cast, id: Str, tab: BrowserTab, start: Start) {
  if start is :changing | :changing_amount { send_elsewhere(cast, id) }
  wait(3s)
  if tab.is_visible("Change") { tab.click("Change") }
  tab.click(note_field)
  is_counted = tab.is_visible(fewer_box)
  if is_counted and start is :ticking | :typing_all {
    fill_in(tab, takes_fewer: not contents(tab).takes_fewer)
  }

  if is_counted and start is :typing_all { fill_in(tab, quantity: "10") }
  if start is :typing_all or (start is :ticking and not is_counted) {
    fill_in(tab, note: "By Friday")
  }

  if start is :typing_amount | :typing_all | :changing_amount { fill_in(tab, amount: "6000") }
}

// No two of these are alike.
fn send_elsewhere(cast: Cast, id: Str) {
  page = page_of(cast.dee, id)
  sent = page.entries.size + 1
  want = if page.item.quantity == 1 { exactly(1) } else { up_to(sent + 1) }
  ask(cast.dee, id, want, Amount.units(sent * 10_000), note: "Version {sent}")
}

type Event =
  | sent_elsewhere
  | taken_back_elsewhere
  | declined
  | accepted
  | rival_served
  | recounted
  | new_details
  | new_unit
  | one_or_many
  | new_post

// Returns false if the event can't happen just now.
fn happen(cast: Cast, id: Str, event: Event) -> Bool {
  page = page_of(cast.sam, id)
  (item, waiting) = (page.item, page.entries.find_where(it => it.fate is :waiting))
  match event {
    :sent_elsewhere => send_elsewhere(cast, id)
    :taken_back_elsewhere | :declined => {
      number = waiting else return false
      if event is :declined { decline(cast.sam, id, number, "No") } else { take_back(cast.dee, id) }
    }
    :accepted | :rival_served => {
      if item.quantity == 1 { return false }
      ask(if event is :accepted { cast.dee } else { cast.eve }, id, exactly(1), 900)
      release(cast.sam, id, page.entries.size)
    }
    :recounted | :new_details | :new_unit | :one_or_many => {
      if page.left < item.quantity or (event is :recounted and item.quantity == 1) { return false }
      if waiting is some(number) { decline(cast.sam, id, number, "It's being corrected") }
      edit_item(cast.sam, id, match event {
        :recounted => Item { ..item, quantity: item.quantity + 2 }
        :new_unit => Item { ..item, unit: if item.unit is :feet { :joints } else { :feet } }
        :one_or_many => Item { ..item, quantity: if item.quantity == 1 { 120 } else { 1 } }
        else => Item { ..item, description: "{item.description} Dented." }
      })
    }
    :new_post => {
      is_dealer = page_of(cast.dee, id).circle is :dealers
      post: Post = if is_dealer { :engineer(cast.gannet) } else { :dealer("Dee Salvage") }
      give_post(signed_in("admin"), "dee", post)
    }
  }

  wait(3s)
  true
}

fn play_out(start: Start, events: [Event]) {
  cast = new_cast()
  id = list_item(cast.sam, casing())
  tab = cast.dee.open_tab("/listings/{id}")
  begin(cast, id, tab, start)
  var as_left = contents(tab), is_edited = false
  for event in events {
    if not happen(cast, id, event) { continue }
    if event is :recounted | :new_details | :new_unit | :one_or_many { is_edited = true }
    if event is not :accepted | :new_unit | :one_or_many | :new_post {
      expect contents(tab) == as_left
      continue
    }

    // Nothing of the old form is left, and so they begin again.
    page = page_of(cast.dee, id)
    expect says_afresh(tab) == (event is not :accepted)
    if page.own_waiting is none {
      expect contents(tab) == Contents { quantity: "{page.left}" }
    } else {
      expect not tab.is_visible(amount_field)
    }

    begin(cast, id, tab, start)
    (as_left, is_edited) = (contents(tab), is_edited and event is not :accepted)
  }

  expect_sent_as_left(cast, id, tab, is_edited)
}

fn expect_sent_as_left(cast: Cast, id: Str, tab: BrowserTab, is_edited: Bool) {
  if contents(tab).amount == "" { fill_in(tab, amount: "7000") }
  if contents(tab).note == "" { fill_in(tab, note: "7000") }
  Contents { quantity, takes_fewer, amount, note } = contents(tab)
  before = page_of(cast.dee, id)
  press_send_slowly(tab)
  if is_edited { expect page_of(cast.dee, id).entries == before.entries }
  if tab.is_visible(amount_field) { press_send_slowly(tab) }
  if quantity.to_int() is some(wanted) and wanted <= before.left {
    expect waiting_terms(cast.dee, id) is some((want, saved_amount, saved_note))
      and want == Want { quantity: wanted, takes_fewer }
      and Money.read(amount) == saved_amount
      and saved_note == note
  } else {
    expect page_of(cast.dee, id).entries == before.entries
  }
}

test "a form that's been begun stays whole or starts afresh, whichever thing happens" {
  set_time_limit(5m)
  play(() => play_out(Start.all[each(0..Start.all.size)], [Event.all[each(0..Event.all.size)]]))
}

test "a response is refused once after an edit, even if a new post has since emptied its form" {
  runs: [List<Event>] = [[:new_details, :new_post], [:new_post, :new_details, :new_post]]
  play(() => play_out(:typing_all, runs[each(0, 1)]))
}

type Events = List<Event> where it.size <= 6

test "a form that's been begun stays whole or starts afresh, as one thing follows another" (
  start: Start,
  events: Events,
) {
  set_time_limit(5m)
  play(() => play_out(start, events))
}
