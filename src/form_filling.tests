// How every test fills in and reads the form for a request or a bid. The form's own tests are in
// response_forms.tests.
import test_tabs { BrowserTab, css }
import server/scenarios { wait }
import ../share/posts { Post }
import ./account { signed_in }
import ./people { give_post }

pub const quantity_field = css("[name=quantity]")
pub const fewer_box = css("[name=takes_fewer]")
pub const amount_field = css("[name=amount]")
pub const note_field = css("[name=note]")

// Enters what's given, and leaves the other fields alone.
pub fn fill_in(
  tab: BrowserTab,
  quantity: Str? = none,
  takes_fewer: Bool? = none,
  amount: Str? = none,
  note: Str? = none,
) {
  if quantity is some(typed) { tab.type(quantity_field, typed) }
  if takes_fewer is some(is_ticked) and is_ticked != tab.is_checked(fewer_box) {
    tab.click(fewer_box)
  }

  if note is some(typed) { tab.type(note_field, typed) }
  if amount is some(typed) { tab.type(amount_field, typed) }
}

// The defaults are those of a form that nothing has been entered in.
pub data Contents { quantity: Text, takes_fewer: Bool = false, amount: Text = "", note: Text = "" }

pub fn contents(tab: BrowserTab) -> Contents {
  (amount, note) = (tab.value(amount_field), tab.value(note_field))
  if not tab.is_visible(fewer_box) { return Contents { quantity: "1", amount, note } }
  Contents {
    quantity: tab.value(quantity_field),
    takes_fewer: tab.is_checked(fewer_box),
    amount,
    note,
  }
}

pub fn says_afresh(tab: BrowserTab) -> Bool { tab.has_text(css("main"), "started afresh") }

pub fn press_send(tab: BrowserTab) { tab.click(css("form .primary")) }

// The pauses let the screen catch up, before and after.
pub fn press_send_slowly(tab: BrowserTab) {
  wait(3s)
  press_send(tab)
  wait(3s)
}

// The person is given that post while their form is on its way. This suits any form.
pub fn send_while_given(tab: BrowserTab, name: Str, post: Post) {
  admin = signed_in("admin")
  tab.set_network(:late_request(2s))
  press_send(tab)
  give_post(admin, name, post)
  wait(20s)
}
