# Our Own Fields First

An oil company's board for surplus pumps, valves and pipe. A storekeeper lists an item, and it opens to their own field, then to the whole company, and then to outside dealers. Engineers request it and name the purchase that it would avoid, and dealers bid. Each says how many they want, so several can share a lot. The storekeeper releases to the first in line until none is left, and sees the money saved or recovered, by month and by kind. NOTES.md has the rules.

It has three limits:
- **It can't know that two listings are of one item.** So a storekeeper could leave a request waiting on one, list the item again with 0 and 0 days, and sell that to a dealer with no reason given.
- **It can't tell a correction from another item, so an edited listing keeps its dates.** While nobody is waiting and none has been released, a storekeeper could edit a listing that has reached dealers into something else, which the company then gets no days for.
- **It doesn't wholly hide whether anyone is waiting.** An edited description, a removed photo or a page's load time can hint at that.

It also has these smaller ones:
- After a change of post, a person's own list calls an old request a bid, or an old bid a purchase avoided.
- The yard's search doesn't find a taker's firm or field. The board's doesn't find an item's kind, or "4800" in "4,800".
- A taker who moves to where the listing hasn't reached no longer sees how to collect the item.
- A delayed mail can arrive after a later one.
- A year with no releases, typed into the savings' address, leaves the Period menu blank.

## Starting it

    ADMIN_EMAIL=you@example.com ADMIN_PASSWORD=choose-a-long-one stet run --watch

Open http://127.0.0.1:8081 and sign in with those. Add a field under Fields, and then invite people and give them posts under People. Anyone can also join by themselves, and sees nothing until they have a post. With no mail settings, each mail is printed instead. To try every part alone, change your own post, and list an item with 0 days. The server starts with no settings too, but then has no admin. Admins can demote or disable each other.

`stet prove` and `stet test --scripts` check it. The tests need Node 22.15 or later, Chromium and Python 3.

## What's proved

These are proved of every change that the server can make, and are checked again as each is saved (`State.rules`, and src/rules.stet). No change may skip its proof.
- Only an admin gives out posts or edits the fields. Someone who joins gets no post.
- What's been released of a lot never comes to more than was listed, and nobody asks for more than is left.
- Nobody gets more than they asked for, or fewer unless they agreed to and that's all that's left. The money is that share of their amount, rounded up to the cent.
- No part of a lot goes to a dealer while a company request is waiting. Nor does any go to a request whose author has since become a dealer.
- Each release goes to the first in line, and never to the person who releases it. The line goes by the circle that each author was in when they responded, then exact amount per unit, then order of arrival.
- A release changes no other response, and closes the listing exactly when it takes the last of the lot.
- An item goes only to someone who has an account that isn't disabled, and a post that the listing has reached, at the moment of the release.
- People answer only as themselves, and only once the listing has reached their circle. A request's purchase isn't left empty. Nobody gets a second waiting response to a listing.
- A response is never removed, and its words, amount and number wanted never change. Only its author takes it back, only the field's storekeeper declines it, and a recorded reason or release is never replaced or undone.
- A response keeps the item as it was described when it was sent, with its unit, however the listing is edited afterward.
- Declining a response or withdrawing a listing takes a reason that has something to read.
- Only a field's storekeeper lists, edits, releases or withdraws its items, or changes their photos. An item's description and quantity aren't edited while someone waits for it, or after a release.
- A response records the photos that its listing has, and none of those is removed or replaced while it waits, or once it's been accepted.
- A listing's days never change, a closed listing never changes, and none is removed or filed under another field.

These are proved of the calls that the page makes, and the functions behind them. Those who *oversee* a listing are its field's storekeepers and head office.
- **What's accepted.** Listing, responding, taking back, declining, releasing, withdrawing and removing a photo succeed whenever the rules allow, and only then. They save the item, days, quantity, amount and words that the server was sent, and so does an edit that succeeds.
- **Old screens.** A release is refused if it would give another quantity than the page says it showed. A response or a new listing is refused if its sender's post has changed, and a response if a photo that the page says it showed has gone.
- **A listing's page** is given out exactly when the listing has reached the viewer's circle. It has the saved item and days, how many are left, and the widest circle that the listing really reached. It has every response for those who oversee the listing, and just their own for anyone else, each with its true quantity, amount, fate and reason, what it got, the unit that it was sent with, and whether the item is now described otherwise. A place in line is one more than the number waiting ahead, and only those who oversee the listing are shown one.
- **The marks.** A waiting response is marked exactly when its author can't be given the item, or it wants more than is left and won't take fewer. Only those who oversee the listing are shown marks.
- **Secrets** (src/privacy.stet). Asking for the page of a hidden listing gets the same reply as if there were none. While a listing is open, other people's responses and releases change nothing on its page but how many are left, except for those who oversee it. The hints that are named at the top of this file aren't covered.
- **The board, the yard and a person's own responses** show only listings that have reached the viewer. Each row of a person's own list has the quantity and money that one of their responses asked or got, its unit, whether the item is now described otherwise, and no place in line unless they oversee the listing. In the yard, an open listing names whoever is first in line. A closed one has the number of releases and their total, and the taker if there was just one. That these lists leave nothing out is only tested.
- **Mail about a listing** is only begun after a check that its reader's account is neither disabled nor still invited, and that the listing has reached their post. That the check is given the present accounts, listings and time, and that the mail goes to that reader's address, are only tested.
- **The savings** have each release that the viewer oversees exactly once, whether its listing is open or closed, with its money and time, and its taker's circle. A line names its item, kind, quantity and taker only if the listing has reached the viewer, and they're then those of a release with that money and time. Adding up counts each release once, and just the dealers' as recovered.
- **The savings by kind** (site/src/kinds.stet). Each release of the period is in just one row: its kind's, or "Not shown" if its line has no kind. No row is empty. The rows add up to the period's releases, money saved and money recovered, to the cent. Each share is the nearest whole percentage, with a half rounded up. The most money comes first, and a tie goes by the board's order. Picking the period's releases and drawing the rows are only tested.
- **Listings from before lots were shared** keep their responses' order and amounts. Each response is for the whole lot and won't take fewer, and a past release keeps its money and time. That they keep their authors and reasons is only tested.

The compiler checks that only a few functions in src/access.stet, the rules and the indexes can look inside a saved listing or photo (src/main.stet).

### Where the proofs stop
- They start from what the server is sent. That a form sends what the person left in it is only tested.
- A response that was saved before its item was recorded goes by the listing as this build found it, so an edit from before then isn't shown.
- They cover calls that return or are refused, and don't rule out a panic, which saves nothing. They trust the server's clock, Stet's store, and its sign-in to say who is calling, whether they're an admin, and who is disabled.
- One change is checked each time that it's made, since the prover can't see what the library promises: that the admin who is added from ADMIN_EMAIL is an admin as they get their first post.
- Each rule is about one listing. Nothing knows whether two listings are of the same item, or whether a stated purchase is real.
- The rules are about changes. Nothing checks rows that come from a backup or from another build.
- Anything from a browser is checked against its type on every call. That's what keeps out an amount that's out of range, or text that's too long.

## What's only tested

- Everything else on the page, including each total, list, filter, bar and value per unit, and the month that a release is put in. The spreadsheet's cells, and mail, including the one for a response that has stopped fitting.
- That the form for a request or a bid stays as it was left or starts wholly afresh, and is refused once after an edit (src/response_forms.tests). That the savings' top figures are apart, which is measured in Chromium.
- That a mail's reader is checked again just before the relay has all of it (test/slow_relay.py), and that news of a new response only goes to those who still oversee the listing. A mail that the relay has taken can't be called back.
- That the board, the yard and a person's own responses are complete, with the right counts, and that a savings line has the right field, and has its item and kind whenever the listing has reached the viewer. src/model.tests compares those with a plain model, as people list, edit, answer, decide, change photos, change posts and leave. Orders, the search, people's names and what the board and the yard say is left have example tests.
- Which text counts as something to read (src/words.stet), and that names and edited titles have to.
- Which cause a mark or a refused release names, and that the marks' query passes on the right viewer and accounts. An open screen asks for its marks every 2 seconds, so they can be that far behind.
- That the page says which photos it has shown, and which quantity a release's dialog showed.
- That the files of the last build before lots were shared still open (test/old_data.py).
- Which photos a response holds if it was saved before responses recorded them. That goes by when each was added.
- That a photo's address passes on the right viewer and time. Given those, it's proved to send one exactly when its listing has reached them.
- That no other reply gives away a hidden listing or response, by a count, a refusal or a search (src/secrets.tests). How long a reply takes isn't compared.
- What happens on an old screen, and in races, lost replies and crashes. Accounts are the starter's.

## Finding your way

- share/ has what both sides know: posts, circles, items and money.
- src/ is the server. Start with records.stet, rules.stet and access.stet. The files in routes.stet export what the page calls. whole_lots.stet reads listings that were saved before lots were shared. src/cast.tests has the people that scenes use.
- site/ is the page, which starts in site/src/app.stet.

The page uses Stet's look, data tables, dialogs, menus, tabs, toasts, tooltips, uploads and zoomable. The board is cards and not extra/data_table, since people pick equipment by its picture. A post's field is a plain select and not a combobox, since a company has few enough to scroll through. The charts are drawn by hand, since Stet has no part for them.

## Putting it online
Stet's pages are experimental, and `stet doc KNOWN.pages` lists their known bugs.

For a hosting service, run `stet release --verify --target x86_64-linux-gnu` and then `stet deploy docker`, which adds a Dockerfile and out/backup. Ship everything in out/, and give it these settings. `stet doc DEPLOY BACKUPS` has the rest.
- HOST=0.0.0.0 serves other machines, and PORT is 8080 by default. HOSTS lists the names that people call it by, separated by commas, such as notes.example.com or a router's nas.lan or nas.fritz.box. The server refuses any other, apart from an address or a local name such as localhost.
- STET_BEHIND_PROXY=https says that a proxy in front of it handles TLS. With no proxy, as on a local network, set it to `none`. Passwords and cookies then travel unencrypted.
- DATA is the folder that it saves in, which has to be on a disk that lasts. After the first start, set DATA_THERE=1, so that it won't start empty if that disk is missing. Back it up with `out/backup --from FOLDER --to NEW_FOLDER`, and never with cp. Do that before you deploy a build that adds a file to saved/, since an earlier one may not start on its data.
- ADMIN_EMAIL and ADMIN_PASSWORD add an admin. Use an address that's yours, since its mail can reset the password. If no admin can sign in, a new address adds another.
- SMTP is the mail relay's HOST:PORT, and SMTP_LOGIN is user:password@HOST if it needs a login. MAIL_FROM is the sender's address, and SITE_URL is where a mail's links lead.
