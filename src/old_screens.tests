// A form may arrive after an admin has given its sender another post, or a photo that its screen
// showed has been removed. It's saved only on the terms that it was filled in for.
import test_tabs { BrowserTab, css }
import server/scenarios { TestClient, stored_rows, wait }
import ../share/posts { Post }
import ./account { signed_in }
import ./cast {
  add_photo, every_post, line_of, list_item, new_cast, new_photo, page_of, remove_photo, respond,
}
import ./form_filling { fill_in, press_send }
import ./main { play }
import ./people { give_post, invited }

with scenarios, test_tabs

fn send_while_given(tab: BrowserTab, name: Str, post: Post) {
  admin = signed_in("admin")
  tab.set_network(:late_request(2s))
  press_send(tab)
  give_post(admin, name, post)
  wait(20s)
}

test "a request or a bid is saved only under the post that it was written from" {
  set_time_limit(5m)
  play(() => {
    cast = new_cast()
    (id, posts) = (list_item(cast.sam), every_post(cast))
    was: Post = each(:engineer(cast.mesa), :dealer("Rex Iron"))
    now = posts[each(0..posts.size)]
    tab = invited("pat", was).open_tab("/listings/{id}")
    fill_in(tab, amount: "42000", note: "A new pump for well 12")
    send_while_given(tab, "pat", now)
    expect page_of(cast.sam, id).entries.size == if now == was { 1 } else { 0 }
  })
}

test "an item is listed only in the field that its form showed" {
  set_time_limit(5m)
  play(() => {
    cast = new_cast()
    posts = every_post(cast)
    now = posts[each(0..posts.size)]
    tab = cast.sam.open_tab("/new")
    tab.type("What is it?", "Drill pipe")
    tab.type("Kind", "Pipe")
    tab.type("Condition", "Unused")
    send_while_given(tab, "sam", now)
    expect stored_rows("listings").size == if now == :storekeeper(cast.mesa) { 1 } else { 0 }
  })
}

fn bid_form(dealer: TestClient, id: Str) -> BrowserTab {
  tab = dealer.open_tab("/listings/{id}")
  fill_in(tab, amount: "9000")
  tab
}

test "a bid on its way is refused if a photo is removed, and not if one is added" {
  play(() => {
    cast = new_cast()
    id = list_item(cast.sam)
    a = new_photo(cast.sam, id)
    tab = bid_form(cast.dee, id)
    tab.set_network(:late_request(2s))
    press_send(tab)
    remove_photo(cast.sam, id, a)
    wait(20s)
    expect page_of(cast.sam, id).entries.is_empty()
    expect tab.has_text(css("body"), "A photo has been removed")
    tab.close()

    press_send(bid_form(cast.dee, id))
    second = bid_form(invited("rex", :dealer("Rex Iron")), id)
    second.set_network(:late_request(2s))
    press_send(second)
    add_photo(cast.sam, id)
    expect line_of(cast.sam, id) == ["dee"]
    wait(20s)
    expect line_of(cast.sam, id) == ["dee", "rex"]
  })
}

type PhotoChange = add | remove_first | swap | add_and_remove

// A pause lets an open screen catch up after each part.
fn change_photos(keeper: TestClient, id: Str, change: PhotoChange, pause: Duration) {
  if change is :remove_first | :swap { remove_photo(keeper, id, page_of(keeper, id).photo_ids[0]) }
  if change is not :remove_first {
    added = new_photo(keeper, id)
    wait(pause)
    if change is :add_and_remove { remove_photo(keeper, id, added) }
  }

  wait(pause)
}

test "a response is refused just when its screen has shown a photo that's gone, and only once" {
  set_time_limit(5m)
  play(() => {
    cast = new_cast()
    id = list_item(cast.sam)
    for _ in 0..2 { add_photo(cast.sam, id) }
    tab = each(copy cast.gus, copy cast.dee).open_tab("/listings/{id}")
    fill_in(tab, amount: "9000", note: "A new pump for well 12")

    // The screen follows the change before the press, or else the change overtakes the response.
    (change, is_followed) = (PhotoChange.all[each(0..PhotoChange.all.size)], each(true, false))
    if is_followed { change_photos(cast.sam, id, change, 3s) }
    tab.set_network(:late_request(2s))
    press_send(tab)
    if not is_followed { change_photos(cast.sam, id, change, 0s) }
    wait(20s)

    if change is :remove_first | :swap or (change is :add_and_remove and is_followed) {
      expect page_of(cast.sam, id).entries.is_empty()
      expect tab.has_text(css("body"), "A photo has been removed")
      tab.set_network(:ok)
      press_send(tab)
    }

    expect page_of(cast.sam, id).entries.map(it => it.amount) == [9_000]
  })
}

test "a change of photos doesn't stop anyone from taking back their response" {
  play(() => {
    cast = new_cast()
    id = list_item(cast.sam)
    respond(cast.dee, id, 9_000)
    tab = cast.dee.open_tab("/listings/{id}")
    change_photos(cast.sam, id, :add_and_remove, 3s)
    tab.click("Take back")
    tab.click("Yes, take it back")
    expect line_of(cast.sam, id).is_empty()
  })
}
