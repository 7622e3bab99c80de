// Follows the example in README.md, step by step, so change the two together.
import test_tabs { css, open_tab }
import server/scenarios { becomes_true, checkpoint }
import ./account { mailed_code, sign_in_by_form }
import ./form_filling { fill_in }
import ./main { play }

test "the README's example goes from an empty server to money saved" with scenarios, test_tabs {
  play(() => {
    (own, since) = (open_tab("/"), checkpoint())
    sign_in_by_form(own, "admin", "a-password")
    own.click("Fields")
    own.click("Add a field")
    own.type("Name", "Red Mesa")
    own.type("Division", "Permian")
    own.click("Save")

    own.click("People")
    own.click("Set post of admin@example.com")
    own.type(css("dialog select"), "Storekeeper")
    own.type("Works at", "Red Mesa")
    own.click("Save")

    own.click("Invite someone")
    own.type("Their name", "Eve")
    own.type("Their email", "eve@example.com")
    own.type(css("dialog select"), "Engineer")
    own.type("Works at", "Red Mesa")
    own.click("Invite")

    own.click("Board")
    own.click("List an item")
    own.type("What is it?", "Triplex pump")
    own.type("Kind", "Pump")
    own.type("Condition", "Unused")
    own.click("List it")

    eve = open_tab("/reset#{mailed_code("eve", since)}", browser: "private")
    eve.type("Password", "another-long-one")
    eve.click("Set password")
    eve.click("Sign in with it")
    sign_in_by_form(eve, "eve", "another-long-one")
    eve.click("Triplex pump")
    fill_in(eve, amount: "42000", note: "Pump for well 7")
    eve.click("Send request")

    expect becomes_true(5s, () => own.is_visible("Release to Eve"))
    own.click("Release to Eve")
    own.click("Release item")
    own.click("Savings")
    expect own.is_visible("Red Mesa has saved or recovered $42,000 so far.")
  })
}
