// The form for a request or a bid sends what its author left in it, whatever happens while it's
// open. Single examples go in response_forms.tests.
import test_tabs { BrowserTab }
import server/scenarios { wait }
import ../share/items { Item }
import ../share/money { Amount, Money }
import ../share/portions { Want }
import ../share/posts { Post }
import ./account { signed_in }
import ./cast {
  Cast, ask, casing, decline, edit_item, exactly, list_item, new_cast, page_of, release, take_back,
  up_to, waiting_terms,
}
import ./form_filling {
  Contents, amount_field, contents, fewer_box, fill_in, note_field, press_send_slowly, says_afresh,
}
import ./main { play }
import ./people { give_post }

with scenarios, test_tabs

type Start = ticking | typing_amount | typing_all | changing | changing_amount

// Has Dee begin on the form that's on her screen, or on a change.
fn begin(cast: Cast, id: Str, tab: BrowserTab, start: Start) {
  if start is :changing | :changing_amount { send_elsewhere(cast, id) }
  wait(3s)
  if tab.is_visible("Change") { tab.click("Change") }
  tab.click(note_field)
  is_counted = tab.is_visible(fewer_box)
  if is_counted and start is :ticking | :typing_all {
    fill_in(tab, takes_fewer: not contents(tab).takes_fewer)
  }

  if is_counted and start is :typing_all { fill_in(tab, quantity: "10") }
  if start is :typing_all or (start is :ticking and not is_counted) {
    fill_in(tab, note: "By Friday")
  }

  if start is :typing_amount | :typing_all | :changing_amount { fill_in(tab, amount: "6000") }
}

// No two of these are alike.
fn send_elsewhere(cast: Cast, id: Str) {
  page = page_of(cast.dee, id)
  sent = page.entries.size + 1
  want = if page.item.quantity == 1 { exactly(1) } else { up_to(sent + 1) }
  ask(cast.dee, id, want, Amount.units(sent * 10_000), note: "Version {sent}")
}

type Event =
  | sent_elsewhere
  | taken_back_elsewhere
  | declined
  | accepted
  | rival_served
  | recounted
  | new_details
  | new_unit
  | one_or_many
  | new_post

// Returns false if the event can't happen just now.
fn happen(cast: Cast, id: Str, event: Event) -> Bool {
  page = page_of(cast.sam, id)
  (item, waiting) = (page.item, page.entries.find_where(it => it.fate is :waiting))
  match event {
    :sent_elsewhere => send_elsewhere(cast, id)
    :taken_back_elsewhere | :declined => {
      number = waiting else return false
      if event is :declined { decline(cast.sam, id, number, "No") } else { take_back(cast.dee, id) }
    }
    :accepted | :rival_served => {
      if item.quantity == 1 { return false }
      ask(if event is :accepted { cast.dee } else { cast.eve }, id, exactly(1), 900)
      release(cast.sam, id, page.entries.size)
    }
    :recounted | :new_details | :new_unit | :one_or_many => {
      if page.left < item.quantity or (event is :recounted and item.quantity == 1) { return false }
      if waiting is some(number) { decline(cast.sam, id, number, "It's being corrected") }
      edit_item(cast.sam, id, match event {
        :recounted => Item { ..item, quantity: item.quantity + 2 }
        :new_unit => Item { ..item, unit: if item.unit is :feet { :joints } else { :feet } }
        :one_or_many => Item { ..item, quantity: if item.quantity == 1 { 120 } else { 1 } }
        else => Item { ..item, description: "{item.description} Dented." }
      })
    }
    :new_post => {
      is_dealer = page_of(cast.dee, id).circle is :dealers
      post: Post = if is_dealer { :engineer(cast.gannet) } else { :dealer("Dee Salvage") }
      give_post(signed_in("admin"), "dee", post)
    }
  }

  wait(3s)
  true
}

fn play_out(start: Start, events: [Event]) {
  cast = new_cast()
  id = list_item(cast.sam, casing())
  tab = cast.dee.open_tab("/listings/{id}")
  begin(cast, id, tab, start)
  var as_left = contents(tab), is_edited = false
  for event in events {
    if not happen(cast, id, event) { continue }
    if event is :recounted | :new_details | :new_unit | :one_or_many { is_edited = true }
    if event is not :accepted | :new_unit | :one_or_many | :new_post {
      expect contents(tab) == as_left
      continue
    }

    // Nothing of the old form is left, and so they begin again.
    page = page_of(cast.dee, id)
    expect says_afresh(tab) == (event is not :accepted)
    if page.own_waiting is none {
      expect contents(tab) == Contents { quantity: "{page.left}" }
    } else {
      expect not tab.is_visible(amount_field)
    }

    begin(cast, id, tab, start)
    (as_left, is_edited) = (contents(tab), is_edited and event is not :accepted)
  }

  expect_sent_as_left(cast, id, tab, is_edited)
}

fn expect_sent_as_left(cast: Cast, id: Str, tab: BrowserTab, is_edited: Bool) {
  if contents(tab).amount == "" { fill_in(tab, amount: "7000") }
  if contents(tab).note == "" { fill_in(tab, note: "7000") }
  Contents { quantity, takes_fewer, amount, note } = contents(tab)
  before = page_of(cast.dee, id)
  press_send_slowly(tab)
  if is_edited { expect page_of(cast.dee, id).entries == before.entries }
  if tab.is_visible(amount_field) { press_send_slowly(tab) }
  if quantity.to_int() is some(wanted) and wanted <= before.left {
    expect waiting_terms(cast.dee, id) is some((want, saved_amount, saved_note))
      and want == Want { quantity: wanted, takes_fewer }
      and Money.read(amount) == saved_amount
      and saved_note == note
  } else {
    expect page_of(cast.dee, id).entries == before.entries
  }
}

test "a form that's been begun stays whole or starts afresh, whichever thing happens" {
  set_time_limit(5m)
  play(() => play_out(Start.all[each(0..Start.all.size)], [Event.all[each(0..Event.all.size)]]))
}

test "a response is refused once after an edit, even if a new post has since emptied its form" {
  runs: [List<Event>] = [[:new_details, :new_post], [:new_post, :new_details, :new_post]]
  play(() => play_out(:typing_all, runs[each(0, 1)]))
}

type Events = List<Event> where it.size <= 6

test "a form that's been begun stays whole or starts afresh, as one thing follows another" (
  start: Start,
  events: Events,
) {
  set_time_limit(5m)
  play(() => play_out(start, events))
}
