import test_tabs { BrowserTab, css }
import server/scenarios { TestClient, becomes_true, checkpoint, move_clock, wait }
import ../share/payoffs { Totals }
import ./account { signed_in }
import ./cast {
  ask, casing, exactly, list_item, mail_to, new_cast, page_of, release, respond, totals_of, up_to,
}
import ./form_filling { fill_in, press_send }
import ./main { play }
import ./people { give_post, invited, shut_out }

with scenarios, test_tabs

// The open screen comes to mark the first in line and nobody else, and to offer no release.
fn expect_marked(tab: BrowserTab, cause: Str) {
  expect becomes_true(5s, () => tab.texts(css(".line .mark")) == [Text(cause)])
  expect tab.count(css(".line li:first-child .mark")) == 1 and tab.count(css(".line .primary")) == 0
}

fn expect_refused(keeper: TestClient, id: Str, cause: Str) {
  expect release(keeper, id, 0) fails e and e.message.starts_with(cause)
}

fn release_once_unmarked(tab: BrowserTab, name: Str) {
  expect becomes_true(5s, () => tab.count(css(".line .mark")) == 0)
  tab.click("Release to {name}")
  tab.type("How to collect it (optional)", "Gate 2")
  tab.click("Release item")
}

test "a disabled engineer's request is marked, and holds back the line until it's declined" {
  play(() => {
    (cast, admin) = (new_cast(), signed_in("admin"))
    id = list_item(cast.sam)
    respond(cast.eve, id, 42_000)
    respond(cast.gus, id, 38_000)
    respond(cast.dee, id, 50_000)
    tab = cast.sam.open_tab("/listings/{id}")
    tab.click("Release to eve")
    shut_out(admin, "eve")
    tab.click("Release item")
    expect tab.has_text(css("dialog"), "eve's account is disabled, so the item can't go to them.")
    tab.click("Cancel")

    for screen in [copy tab, admin.open_tab("/listings/{id}")] {
      expect_marked(screen, "eve's account is disabled")
      expect screen.texts(css(".line .author")) == ["eve", "gus", "dee"]
    }

    expect release(cast.sam, id, 1) fails e and e.message.starts_with("Another response is ahead")
    expect release(cast.sam, id, 2) fails e
      and e.message.starts_with("A company request is waiting")
    expect totals_of(cast.sam) == Totals {}

    tab.click("Decline eve")
    tab.type("Reason", "Left the company")
    tab.click("Decline request")
    release_once_unmarked(tab, "gus")
    expect tab.is_visible("$38,000 saved") and totals_of(cast.sam) == Totals { saved: 38_000 }
  })
}

test "an engineer who has been moved is marked until the listing reaches their new field" {
  play(() => {
    cast = new_cast()
    id = list_item(cast.sam, days: (14, 30))
    opens_at = page_of(cast.sam, id).schedule.opens_to(:company)
    respond(cast.eve, id, 42_000)
    give_post(signed_in("admin"), "eve", :engineer(cast.gannet))
    move_clock(opens_at - 1m - Clock.now())
    sam = signed_in("sam")
    tab = sam.open_tab("/listings/{id}")
    expect_marked(tab, "eve has moved where this listing hasn't reached")
    expect_refused(sam, id, "eve has moved where this listing hasn't reached")

    wait(opens_at - Clock.now())
    since = checkpoint()
    release_once_unmarked(tab, "eve")
    expect tab.is_visible("$42,000 saved") and totals_of(sam) == Totals { saved: 42_000 }
    expect mail_to("eve", since) == ["Your request was accepted: Triplex pump"]
    expect signed_in("eve").open_tab("/listings/{id}").is_visible("Gate 2")
  })
}

test "a bid is marked while its dealer is disabled, and then while they have no post" {
  play(() => {
    (cast, admin) = (new_cast(), signed_in("admin"))
    id = list_item(cast.sam)
    respond(cast.dee, id, 9_000)
    tab = cast.sam.open_tab("/listings/{id}")
    shut_out(admin, "dee")
    expect_marked(tab, "dee's account is disabled")
    expect_refused(cast.sam, id, "dee's account is disabled")

    give_post(admin, "dee", :unplaced)
    shut_out(admin, "dee", is_disabled: false)
    expect_marked(tab, "dee has no post")
    expect_refused(cast.sam, id, "dee has no post")

    give_post(admin, "dee", :dealer("Dee Salvage"))
    release_once_unmarked(tab, "dee")
    expect tab.is_visible("$9,000 recovered") and totals_of(cast.sam) == Totals { recovered: 9_000 }
  })
}

test "a request is marked while its author is a dealer, and not once they're at head office" {
  play(() => {
    (cast, admin) = (new_cast(), signed_in("admin"))
    id = list_item(cast.sam)
    respond(cast.gus, id, 38_000)
    give_post(admin, "gus", :dealer("Gus Iron"))
    tab = cast.sam.open_tab("/listings/{id}")
    expect_marked(tab, "gus is now a dealer")

    give_post(admin, "gus", :head_office)
    release_once_unmarked(tab, "gus")
    expect tab.is_visible("$38,000 saved") and totals_of(cast.sam) == Totals { saved: 38_000 }
  })
}

test "a mark behind the first in line doesn't stop a release" {
  play(() => {
    cast = new_cast()
    id = list_item(cast.sam)
    respond(cast.dee, id, 9_000)
    respond(cast.eve, id, 100)
    shut_out(signed_in("admin"), "dee")
    tab = cast.sam.open_tab("/listings/{id}")
    expect tab.texts(css(".line li:last-child .mark")) == ["dee's account is disabled"]
    expect tab.count(css(".line .mark")) == 1
    tab.click("Release to eve")
    tab.click("Release item")
    expect tab.is_visible("$100 saved")
  })
}

const too_many = "gus wants more than is left, and won't take fewer"

test "a request for more than is left is marked, and holds back the line until it's changed" {
  play(() => {
    cast = new_cast()
    id = list_item(cast.sam, casing())
    ask(cast.eve, id, exactly(40), 72_000)
    ask(cast.gus, id, exactly(90), 162_000)
    ask(cast.dee, id, exactly(10), 5_000)
    (tab, since) = (cast.sam.open_tab("/listings/{id}"), checkpoint())
    release(cast.sam, id, 0, quantity: 40)
    expect_marked(tab, too_many)
    expect mail_to("gus", since) == ["Your request is for more than is left: Casing"]
    expect mail_to("dee", since).is_empty()
    for quantity in [80, 90] {
      expect release(cast.sam, id, 1, quantity: quantity) fails e
        and e.message.starts_with(too_many)
    }

    expect release(cast.sam, id, 2, quantity: 10) fails e
      and e.message.starts_with("A company request is waiting")

    own = cast.gus.open_tab("/sent")
    expect own.is_visible("For more than is left")
    own.click("Casing")
    expect own.has_text(css(".respond .alert"), "With only 80 joints left, this can't be released.")
    own.click("Change")
    fill_in(own, quantity: "81")
    press_send(own)
    expect own.is_visible("Only 80 joints are left.")
    expect page_of(cast.gus, id).entries.map(it => (it.fate, it.want)) == [(:waiting, exactly(90))]
    fill_in(own, quantity: "80", amount: "144000")
    press_send(own)
    expect own.count(css(".respond .alert")) == 0

    release_once_unmarked(tab, "gus")
    expect page_of(cast.sam, id).closed_at is not none
    expect totals_of(cast.sam) == Totals { saved: 216_000 }
  })
}

test "a response that stops fitting is mailed once, and its mark names any other cause first" {
  play(() => {
    (cast, admin) = (new_cast(), signed_in("admin"))
    id = list_item(cast.sam, casing())
    ask(cast.gus, id, exactly(90), 162_000)
    ask(cast.dee, id, up_to(120), 60_000)
    ask(invited("rex", :dealer("Rex Iron")), id, exactly(70), 7_000)
    since = checkpoint()
    for number, quantity in [30, 10, 10] {
      ask(cast.eve, id, exactly(quantity), 100)
      release(cast.sam, id, 3 + number, quantity: quantity)
      expect mail_to("gus", since).size == min(number, 1)
    }

    tab = cast.sam.open_tab("/listings/{id}")
    expect_marked(tab, too_many)
    shut_out(admin, "gus")
    expect_marked(tab, "gus's account is disabled")

    // The last release closes the listing, and that's all that anyone is told of it.
    ask(cast.eve, id, exactly(70), 100)
    release(cast.sam, id, 6, quantity: 70)
    for name in ["dee", "rex"] {
      expect mail_to(name, since) == ["The item went to someone else: Casing"]
    }
  })
}
