// The form for a request or a bid sends what its author left in it, whatever happens meanwhile.
import test_tabs { BrowserTab, css }
import server/scenarios { wait }
import ../share/items { Item }
import ./cast {
  ask, casing, edit_item, exactly, list_item, new_cast, new_photo, page_of, pump, release,
  remove_photo,
}
import ./main { play }

with scenarios, test_tabs

const quantity_field = css("[name=quantity]")
const amount_field = css("[name=amount]")
const note_field = css("[name=note]")

// The pause lets the screen catch up, before and after.
fn press_send(tab: BrowserTab) {
  wait(3s)
  tab.click(css("form .primary"))
  wait(3s)
}

// ## After a reload or Back

type Detour = reload | back | link | address

// Takes the person away from the listing while something happens, and then returns them to it.
fn take_detour(tab: BrowserTab, id: Str, detour: Detour, meanwhile: fn()) {
  if detour is not :reload { tab.click("Board") }
  meanwhile()
  wait(3s)
  match detour {
    :reload => tab.reload()
    :back => tab.back()
    :link => tab.click(css(".cards a"))
    :address => tab.visit("/listings/{id}")
  }

  wait(3s)
}

test "an amount that was typed for 120 joints isn't sent for 20 or 240 after a reload or Back" {
  set_time_limit(5m)
  play(() => {
    cast = new_cast()
    (id, person) = (list_item(cast.sam, casing()), each(copy cast.dee, copy cast.gus))
    tab = person.open_tab("/listings/{id}")
    tab.type(note_field, "New casing")
    tab.type(amount_field, "60000")
    is_edited = each(false, true)
    take_detour(tab, id, each(Detour.reload, Detour.back), () => {
      if is_edited {
        edit_item(cast.sam, id, Item { ..casing(), quantity: 240 })
      } else {
        ask(cast.eve, id, exactly(100), 180_000)
        release(cast.sam, id, 0, quantity: 100)
      }
    })

    expect tab.value(amount_field) == ""
    expect tab.value(quantity_field) == if is_edited { "240" } else { "20" }
    press_send(tab)
    expect page_of(person, id).entries.is_empty()
  })
}

test "after Back, a bid isn't sent for a pump that has been described anew, or has lost a photo" {
  play(() => {
    cast = new_cast()
    id = list_item(cast.sam, Item { ..pump(), condition: :unused })
    photo_id = new_photo(cast.sam, id)
    tab = cast.dee.open_tab("/listings/{id}")
    tab.type(amount_field, "9000")
    tab.click("Board")
    if each(true, false) {
      edit_item(cast.sam, id, Item { ..pump(), condition: :needs_repair })
    } else {
      remove_photo(cast.sam, id, photo_id)
    }

    tab.back()
    press_send(tab)
    expect page_of(cast.dee, id).entries.is_empty() and tab.value(amount_field) == ""
  })
}
