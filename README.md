# Our Own Fields First

This is a web app with which an oil company reuses its surplus pumps, valves and pipe before it sells them. A storekeeper lists an item, and it opens to their own field, then to the whole company, and then to outside dealers. Engineers request it and name the purchase that it would avoid, and dealers bid for it. Both are called *responses*, and each says how many it wants, so several people can share a lot. The storekeeper releases the item to the first in line until none is left, and sees the money saved or recovered. NOTES.md has the rules.

It has three limits:
- **It can't know that two listings are of one item.** So a storekeeper could leave a request waiting on one, list the item again with 0 and 0 days, and sell that to a dealer with no reason given.
- **It can't tell a correction from another item, so an edited listing keeps its dates.** While nobody is waiting and none has been released, a storekeeper could edit a listing that has reached dealers into something else, which the company then gets no days for.
- **It doesn't wholly hide whether anyone is waiting.** An edited description, a removed photo or a page's load time can hint at that.

It also has these smaller ones:
- After a change of post, a person's own list calls an old request a bid, or an old bid a purchase avoided.
- The yard's search doesn't find a taker's firm or field. The board's doesn't find an item's kind, or "4800" in "4,800".
- A taker who moves to where the listing hasn't reached no longer sees how to collect the item.
- A delayed mail can arrive after a later one.
- A year with no releases, typed into the savings' address, leaves the Period menu blank.

## Trying it
This example goes from an empty server to money saved. Start the server in this folder:

    ADMIN_EMAIL=you@example.com ADMIN_PASSWORD=choose-a-long-one stet run

1. Once it prints `ready 8080`, open http://127.0.0.1:8080 and sign in with that address and password. You're an admin, at head office.
2. Under **Fields**, press **Add a field**. Enter the name "Red Mesa" and the division "Permian", and save it.
3. Under **People**, press **Set post** in your own row. Choose Storekeeper and Red Mesa, and save that.
4. Press **Invite someone**, and invite "Eve", at eve@example.com, as an Engineer at Red Mesa. With no mail settings, the server prints her mail, so find the link that has `/reset#` in its output.
5. Under **Board**, press **List an item**. Call it "Triplex pump", choose Pump and Unused, and press **List it**. Only Red Mesa will see it for the first 14 days.
6. In a private window, open Eve's link, set a password such as "another-long-one", and sign in as her. Open the pump, enter the purchase "Pump for well 7" and the cost 42000, and press **Send request**.
7. Back in your own window, Eve is now first in line. Press **Release**, and then **Release item**.
8. Open **Savings**, which says "Red Mesa has saved or recovered $42,000 so far."

The server saves in data/, so stop it and remove that folder to start again. It also starts with no settings, but then has no admin. Anyone can join by themselves, and sees nothing until an admin gives them a post. Admins can demote or disable each other.

To check the program, run `stet prove` and then `stet test --scripts`. The tests need Node 22.15 or later, Chromium and Python 3.

## What's proved
Those who *oversee* a listing are its field's storekeepers and head office.

**Every change that the server can make keeps these rules.** No change may skip their proof, and they're checked again as each is saved (`State.rules` and src/rules.stet).
- Only an admin gives out posts or edits the fields. Only a field's storekeeper lists, edits, declines, releases or withdraws for it, or changes its photos.
- People answer only as themselves, once the listing has reached their circle, and for no more than is left. Nobody gets a second waiting response to a listing.
- Each release goes to the first in line, and nothing goes to a dealer while a company request is waiting. The taker isn't the person who releases it, isn't disabled, and has a post that the listing has reached.
- No more is released than was listed. Nobody gets more than they asked for, or fewer unless they agreed to, and the money is that share of their amount, rounded up to the cent.
- Declining or withdrawing takes a reason. A response is never removed or reworded, keeps the item that it answered, and ends only once.
- A listing's days never change, and nor does a closed listing. An item's description and quantity, and the photos that a response recorded, stay while that response waits and after it's accepted.

**The calls that the page makes give the right answers.**
- Listing, responding, taking back, declining, releasing, withdrawing and removing a photo succeed just when the rules allow. They save what the server was sent, and so does an edit that succeeds.
- A call from an old screen is refused if it would release another quantity than the page says it showed. So is a response or a new listing whose sender's post has changed, and a response if a photo that the page says it showed has gone.
- A listing's page is given out exactly when the listing has reached the viewer, and a hidden one gets the same reply as a missing one. Those who oversee it get every response, with its true figures, fate, place in line and whether it's marked, and anyone else gets only their own. While it's open, other people's responses change nothing on that person's page but how many are left. The hints in the third limit above aren't covered.
- The board, the yard and a person's own list show only listings that have reached the viewer. The yard names the true first in line, only taker and total, and each row of a person's own list is true of one of their responses.
- The savings have each release that the viewer oversees exactly once, with its money and time, and name its item and taker only if the listing has reached the viewer. Only dealers' money is added up as recovered. The rows by kind add up to the releases that they're given, to the cent, with the right shares and order.
- A mail about a listing is only begun after a check that its reader's account is neither disabled nor still invited, and that the listing has reached their post.

A listing that was saved before lots were shared is proved to keep its responses' order and amounts, and a past release's money and time. Each such response is for the whole lot, as it was described when sharing began, and won't take fewer. The compiler also checks that only the rules, the indexes and a few functions in src/access.stet can look inside a saved listing or photo.

### Where the proofs stop
The proofs start from what the server is sent, which is checked against its type on every call. That check is what keeps out an amount that's out of range, or text that's too long. The proofs cover calls that return or are refused, and don't rule out a panic, which saves nothing. They trust the server's clock, Stet's store, and its sign-in to say who is calling, whether they're an admin, and who is disabled. That the admin from ADMIN_EMAIL is an admin as they get their first post isn't proved, but is checked each time.

Each rule is about a change to one listing. So nothing knows whether two listings are of the same item, or whether a stated purchase is real, and nothing checks rows from a backup or from another build. A response that was saved before its item was recorded goes by the listing as it was when recording began, so an edit from before then isn't shown.

## What's only tested
- **The page is only tested,** apart from how it adds up the savings and splits them by kind. So are its other totals, lists, filters, bars and values per unit, which releases fall in a month or a period, and the spreadsheet's cells. The savings' top figures, and the spacing of the lists' cells that have two lines, are measured in Chromium. A script checks that each class that a view writes out has a rule in a style sheet. It's also only tested that a form sends what the person left in it, stays as it was left or starts wholly afresh, and is refused once after an edit, and that the page truly says which photos and which quantity it showed.
- **That the lists leave nothing out is only tested.** src/model.tests compares the board, the yard, a person's own list and their counts with a plain model, and checks that each release in the savings has the right field, and its item and kind whenever the viewer may see them. Orders, the search, people's names and what the board and the yard say is left have example tests.
- **The rest of the mail is only tested.** That includes what it says, that it goes to its reader's address, and that news of a response only goes to those who still oversee the listing. It also includes that the check on its reader gets the present accounts, listings and time, and is made again just before the relay has the whole mail. A mail that the relay has taken can't be called back.
- **Other secrets are only tested.** src/secrets.tests checks that no other reply gives away a hidden listing or response by a count, a refusal or a search, but doesn't compare how long replies take. Who gets a photo or a mark is proved only if its route passes on the right viewer, time and accounts, which is tested.
- **Some wording is only tested:** which text counts as something to read in a reason or a purchase, that names and edited titles need some, and which cause a mark or a refused release names. An open screen's marks can be 2 seconds behind.
- **The rest of old data is only tested.** That includes that files from before lots were shared still open, with their authors and reasons, and that a response which recorded no photos holds those that were added before it.
- **Old screens, races, lost replies and crashes are tested in simulated runs.** Accounts are those of Stet's starter.

## Finding your way
- share/ has what both sides know: posts, circles, items and money.
- src/ is the server. Start with records.stet for what's saved, rules.stet for how it may change, and access.stet for who may see it. The files that routes.stet names export what the page calls.
- site/ is the page, which starts in site/src/app.stet.
- The tests are the .tests files and the scripts in test/. AGENTS.md says where a new one goes.

The page uses Stet's look, data tables, dialogs, menus, tabs, toasts, tooltips, uploads and zoomable. The board is cards and not extra/data_table, since people pick equipment by its picture. A post's field is a plain select and not a combobox, since a company has few enough to scroll through. The charts are drawn by hand, since Stet has no part for them.

## Putting it online
Stet's pages are experimental, and `stet doc KNOWN.pages` lists their known bugs.

For a hosting service, run `stet release --verify --target x86_64-linux-gnu` and then `stet deploy docker`, which adds a Dockerfile and out/backup. Ship everything in out/, and give it these settings. `stet doc DEPLOY BACKUPS` has the rest.
- HOST=0.0.0.0 serves other machines, and PORT is 8080 by default. HOSTS lists the names that people call it by, separated by commas, such as notes.example.com or a router's nas.lan or nas.fritz.box. The server refuses any other, apart from an address or a local name such as localhost.
- STET_BEHIND_PROXY=https says that a proxy in front of it handles TLS. With no proxy, as on a local network, set it to `none`. Passwords and cookies then travel unencrypted.
- DATA is the folder that it saves in, which has to be on a disk that lasts. After the first start, set DATA_THERE=1, so that it won't start empty if that disk is missing. Back it up with `out/backup --from FOLDER --to NEW_FOLDER`, and never with cp. Do that before you deploy a build that adds a file to saved/, since an earlier one may not start on its data.
- ADMIN_EMAIL and ADMIN_PASSWORD add an admin. Use an address that's yours, since its mail can reset the password. If no admin can sign in, a new address adds another.
- SMTP is the mail relay's HOST:PORT, and SMTP_LOGIN is user:password@HOST if it needs a login. MAIL_FROM is the sender's address, and SITE_URL is where a mail's links lead.
