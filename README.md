# Our Own Fields First

An oil company's board for surplus pumps, valves and pipe. A storekeeper lists an item, and it opens to their own field, then to the whole company, and then to outside dealers. Engineers request it and name the purchase that it would avoid, and dealers bid. The storekeeper releases it to the first in line, and sees the money saved or recovered. NOTES.md has the rules, and the questions that the spec left open.

## Starting it

    ADMIN_EMAIL=you@example.com ADMIN_PASSWORD=choose-a-long-one stet run --watch

Open http://127.0.0.1:8081 and sign in with those. Add a field under Fields, and then invite people and give them posts under People. Anyone can also join by themselves, and sees nothing until they have a post. With no mail settings, each mail is printed instead. To try every part alone, change your own post, and list an item with 0 days. The server starts with no settings too, but then has no admin. Admins can demote or disable each other.

`stet prove` and `stet test --scripts` check it. The tests need Node 22.15 or later, Chromium and Python 3.

## What's proved

These are proved of every change that the server can make, and are checked again as each is saved (src/rules.stet):
- An item never goes to a dealer while a company request is waiting.
- An item goes only to the first in line, by circle, then value, then order of arrival, and never to the person who releases it.
- People answer only as themselves, and only once the listing has reached their circle. A request names a purchase.
- A response is never reworded or removed. Only its author takes it back, only the field's storekeeper declines it, and a recorded reason is never replaced.
- Only a field's storekeeper lists, edits, releases or withdraws its items, or changes their photos. An item isn't edited while someone waits for it.
- A listing's days never change, a closed listing never changes, and none is removed.

These are proved of the functions that decide them:
- A listing is handed to a query exactly when it has reached the viewer's circle, and a photo no sooner. Someone who doesn't oversee it gets only their own responses, and a dealer gets no place in line (src/access.stet). No other code can look inside a saved listing, apart from the rules and its indexes. Head office does get the date, field and amount of a release that never reached it.
- The line has every waiting response, in the right order, and the check of whose turn it is always passes the first of them.
- Adding up releases counts each once, and counts just the dealers' as recovered.

These are checked on every call, and not proved: a reason isn't blank, and only an admin gives out posts.

## What's only tested

Everything on the page, including each total, list and bar. That a mutation saves the amount and the words that it was sent. That queries pass on the right viewer, time and rows, and that no count, refusal or search gives away a hidden listing or bid, though how long a reply takes isn't compared. Old screens, races, lost replies, crashes, mail and the spreadsheet. Accounts are the starter's.

## Finding your way

- share/ has what both sides know: posts, circles, items and money.
- src/ is the server. Start with records.stet, rules.stet and access.stet. The files in routes.stet export what the page calls. src/cast.tests has the people that scenes use.
- site/ is the page, which starts in site/src/app.stet.

The page uses Stet's look, data tables, dialogs, menus, tabs, toasts, tooltips, uploads and zoomable. The board is cards and not extra/data_table, since people pick equipment by its picture. A post's field is a plain select and not a combobox, since a company has few enough to scroll through. The charts are drawn by hand, since Stet has no part for them.

## Putting it online
Stet's pages are experimental, and `stet doc KNOWN.pages` lists their known bugs.

For a hosting service, run `stet release --verify --target x86_64-linux-gnu` and then `stet deploy docker`, which adds a Dockerfile and out/backup. Ship everything in out/, and give it these settings. `stet doc DEPLOY BACKUPS` has the rest.
- HOST=0.0.0.0 serves other machines, and PORT is 8080 by default. HOSTS lists the names that people call it by, separated by commas, such as notes.example.com or a router's nas.lan or nas.fritz.box. The server refuses any other, apart from an address or a local name such as localhost.
- STET_BEHIND_PROXY=https says that a proxy in front of it handles TLS. With no proxy, as on a local network, set it to `none`. Passwords and cookies then travel unencrypted.
- DATA is the folder that it saves in, which has to be on a disk that lasts. After the first start, set DATA_THERE=1, so that it won't start empty if that disk is missing. Back it up with `out/backup --from FOLDER --to NEW_FOLDER`, and never with cp.
- ADMIN_EMAIL and ADMIN_PASSWORD add an admin. Use an address that's yours, since its mail can reset the password. If no admin can sign in, a new address adds another.
- SMTP is the mail relay's HOST:PORT, and SMTP_LOGIN is user:password@HOST if it needs a login. MAIL_FROM is the sender's address, and SITE_URL is where a mail's links lead.
