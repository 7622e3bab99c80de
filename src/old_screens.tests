// A form may arrive after an admin has given its sender another post.
import test_tabs
import server/scenarios { wait }
import ./account { signed_in }
import ./cast { list_item, new_cast, page_of }
import ./main { play }
import ./people { give_post }

with scenarios, test_tabs

test "a request that's on its way doesn't become a bid when its author is made a dealer" {
  play(() => {
    cast = new_cast()
    id = list_item(cast.sam)
    tab = cast.eve.open_tab("/listings/{id}")
    tab.type("Which purchase would it avoid?", "A new pump for well 12")
    tab.type("What that would cost, in $", "42000")
    tab.set_network(:late_request(2s))
    tab.click("Send request")
    give_post(signed_in("admin"), "eve", :dealer("Eve Scrap"))
    wait(20s)
    expect page_of(cast.sam, id).entries.is_empty()
  })
}
