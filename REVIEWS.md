# Reviews
Bugs 1 to 7 have since been fixed, and 8 and 9 are open. The owner has decided the questions of both reviews: an address that's only invited gets no mail about a listing, and on the rest the program stays as it is.

## 2027-01-09, of commit 275f6e6

### Bugs, worst first
In the first three, 120 joints of casing are listed with 0 and 0 days.

**1. After a reload or Back, an amount that was typed for 120 joints is sent for 20, with no warning.**
- **Input:** A dealer opens the listing, leaves the quantity at 120, and types 60000. The storekeeper releases 100 joints to an engineer. The dealer reloads, or goes to the board and then Back, and presses "Send bid".
- **Right answer:** The $60,000 stays with the 120 that it was typed for, and is refused since only 20 are left, as it is without the reload. NOTES.md says that the form "keeps that number if some go while it's open". An empty form would do too.
- **What it did:** The form came back with 20 and 60000, and no notice. The first press saved a bid of $60,000 for 20 joints, which is $3,000 each in place of $500. The storekeeper could then release it for good. An engineer's request does the same, and the savings then had $60,000 for 20 joints. It also goes the other way: if the lot is edited to 240 before the reload, the bid is saved as $60,000 for 240. I saw the first two on the built server in Chromium, and the last in a scene.

**2. An open form can change its quantity or its amount, and keep the other.**
- **Input:** A dealer types 10 joints and 5000, and ticks "I'll take fewer". The storekeeper corrects the lot to 118. The dealer presses "Send bid", is asked to check and try again, and does.
- **Right answer:** A bid of $5,000 for 10 joints, or fewer. That's what was typed, and it still fits.
- **What it did:** The quantity became 118 and the tick went, while the amount stayed. A notice quoted the "10", and the refusal said only that "this has changed". The second press saved $5,000 for all 118.
- **Likewise:** A dealer has bid $25,000 for 50, and presses "Change". In another tab they change it to $5,000 for 10. The first tab then shows 50 and 5000.00, which nobody entered, and its second press saves that.

**3. Editing a listing changes what an earlier response is shown to have asked for.**
- **Input:** An engineer requests 100 joints for $180,000, and is declined. The storekeeper edits the lot to 4,800 feet.
- **Right answer:** The record still says 100 joints, at $1,800 each. Rule 9 says that what a response says never changes.
- **What it did:** "On record" says "100 feet, and won't take fewer" and "$1,800 each". The engineer's page of the listing and "My requests" say 100 feet too. If a pump is edited into casing, a declined $42,000 request for the pump reads "1 joint" and "$42,000 each", and nothing says that the listing was edited.

**4. On a phone, the savings' figures overlap at an ordinary company's totals.**
- **Input:** Open the savings at 375 pixels wide, with $12,364,500.50 saved and $1,400 recovered.
- **Right answer:** Both figures can be read.
- **What it did:** The first one's cents are drawn over the second one's "$". They already run together at $1,364,500.50.

### For the owner to decide
I tried each of these. All but the first are as README.md or NOTES.md says.
- **An old listing can be edited into another item, which then skips the company's days.** A pump was listed with 14 and 30 days, and its one request was declined. On day 45 it was edited into 120 joints of casing, which a dealer got at once for $500. Listing with 0 and 0 days does as much, but shows it. Here, head office sees casing that the field has had since March 1, the company since March 15, and dealers since April 14.
- **An item can be listed twice.** With a $42,000 request waiting on one listing, the other was sold for $500, and no reason was given.
- **Head office's "By kind" leaves out what a field reuses in its own days.** With the form's usual 14 days, an $80,000 pump went to "Not shown". This is the open question in NOTES.md.
- **A taker who moves can lose how to collect the item.** An engineer was given a pump within their field, and was then moved to another. "My requests" then said "You haven't answered a listing yet".
- **A response keeps its author's old post.** An engineer who had moved to Gannet was ranked as Red Mesa's own, ahead of one who was still there. A dealer who had moved from Dee Salvage to Rex Iron was given an item, and the savings name Dee Salvage. Neither had a mark in the line.

### What else I tried, and found right
- **Access:** a stranger, a dealer and an engineer on the savings, the spreadsheet, the yard and the people. A hidden listing's page and photo, and that photo under another listing's address. A listing reaching dealers while their board is open.
- **Repeats and races:** 60 races of a request against two storekeepers' releases to a dealer. A request that overtakes a release or a withdrawal. A double click, and a lost reply followed by a crash.
- **Input:** formulas, quotes, line breaks, markup and long non-Latin text in titles, the search and the spreadsheet. Amounts out of range, and "1,000" or "1.000" as a quantity. A share of $999,999,999.99 for 1,000,000 feet. A broken photo among seven good ones. Odd years in the address, and New Year's Eve in Chicago.
- **Size:** 20,003 releases. The savings opened in under a second in Chromium, and the rows by kind added up to the cent.
- **Stored data:** a kill and a restart, a data folder reached by a link, a second server on the same folder (it waits), and a log cut short (it refuses to start).

I didn't try a real mail relay, restoring a backup, or what a page's load time gives away.

## 2027-01-09, a second review, of commit b526ec0
This one looked where the first didn't, and its numbers go on from there. The code hasn't changed, so bugs 1 to 4 are still open. I saw each bug below on the built server, with Chromium.

### Bugs, worst first
Items are listed with 0 and 0 days, unless the input says otherwise.

**5. A bid that's being changed loses its terms if it's declined meanwhile.**
- **Input:** A dealer has bid $5,000 for 10 of 120 joints, with the terms "Only if you deliver to Odessa". They press "Change" and type 6000. The storekeeper declines the first bid. The dealer presses "Send bid".
- **Right answer:** A bid of $6,000 with those terms, or else a refusal that says why. NOTES.md says that "changing a response starts from what it said", and the dealer didn't touch the terms.
- **What it did:** The terms were emptied, while the quantity and the amount stayed. The decline appeared below the form, but nothing mentioned the terms. The first press saved a bid with none, and the storekeeper released it for good. The dealer can't copy them back either, since "What you've sent" doesn't show them. An engineer loses their purchase in the same way, but is then told that it's required.

**6. After Back, an amount that was typed for one description is sent for another, with no warning.**
- **Input:** A dealer opens a pump that's "Unused", types 9000, and goes to the board. The storekeeper edits it to "Needs repair". The dealer goes Back, and presses "Send bid".
- **Right answer:** They're told, or the form is empty. NOTES.md says that a response "is refused if its screen has shown a description that has since changed, or a photo that has since been removed".
- **What it did:** The 9000 came back with no notice, and the first press saved it as a bid for the pump that needs repair. The same happened when a photo was removed in place of the edit. A reload brings the amount back too. This is close to bug 1, but the lot is of one, and no quantity changes.

**7. A delayed mail names a hidden listing to someone who has become a dealer.**
- **Input:** The mail relay answers 421 for now. "Secret pump" is listed with 14 and 30 days, and an engineer requests it. An admin makes one of the field's storekeepers a dealer. The relay comes back.
- **Right answer:** That person gets no mail, by rule 1. They get none if they're moved before the request, and a storekeeper who was disabled in the same outage got none.
- **What it did:** The dealer was sent "An engineer has sent a request: Secret pump", with its reference, while its page told them that there's no such listing. That also tells a dealer of another person's response, against rule 11. A restart in between makes no difference. They could see both before the move, so the harm is small.

**8. After a change of post, a person's own list calls a request a bid, and a bid a purchase avoided.**
- **Input:** An engineer is given a pump for a request of $42,000, and is then made a dealer. A dealer buys another for $500, and is then made an engineer. Each opens their own list.
- **Right answer:** The first is still a request, and the second a bid.
- **What it did:** "My bids" shows an accepted "Bid" of $42,000, which reads as money that they owe. "My requests" shows the $500 under "Purchase avoided".

**9. The yard's search doesn't find a firm or a field that it shows as the taker.**
- **Input:** Release a pump to a dealer at Dee Salvage. On the yard's Closed tab, search for "Dee Salvage".
- **Right answer:** That row, which has those words under "Went to". The search in the savings finds it.
- **What it did:** No rows, as if the firm had been sold nothing. "Gannet" finds nothing either, on the Open or the Closed tab, when the row's engineer is from there.

### For the owner to decide
- **An invitation that was never accepted still gets the field's mail.** A storekeeper was invited at a mistyped address. In a scene ten days later, when the link had expired, that address was sent the name of a listing that was still within its field. Nothing ends this until an admin notices.
- **Mails can arrive in the wrong order.** The relay put off a dealer's "declined" once. They bid again and were accepted, and "Your bid was declined" came five minutes after "Your bid was accepted". Neither says which bid it's about.
- **The board's search is poor at sizes and kinds,** though it offers to search by size. "6 in" found the 4 in and 16 in valves and a pump. "4800" didn't find a lot of 4,800 feet, and "pipe" didn't find casing of the kind Pipe.
- **The storekeeper can't choose the board's photo.** Of four that were added together, the large one that was picked first ended up last, and they can't be reordered.
- **Load time does hint at responses,** as README.md says, but only just. Over 400 calls on one machine, a dealer's page took about 0.6 ms with none, 0.05 ms more with three, and about 2 ms with 1,000. A hidden listing took up to 0.1 ms longer than a missing one.

### What else I tried, and found right
- **Mail, through a small SMTP relay of my own:** non-Latin titles, a title with SMTP commands in it, a refused mailbox and a full one among good ones, and an outage with a restart.
- **Accounts:** inviting an address twice or in another case, an invitation that's disabled or withdrawn, two admins setting one post, and ADMIN_EMAIL set to a member's address, which doesn't make them an admin.
- **A shared browser:** Back and a photo's address after signing out, a dealer signing in over a disabled engineer's open screen, and ten tabs at once.
- **Dialogs and forms:** Cancel and reopen, a reload in the middle of a reason, a take-back or a withdrawal that's overtaken, two storekeepers editing at once, a change of post with the form open, and amounts such as "18.000" and "1500,50", which are refused.
- **Layout:** the board, a listing, the yard, a person's own list, the people, the fields and the new listing's form, on a phone, with long names and links.
- **Size:** 1,000 responses to one listing, and 1,355 people.
- **Stored data:** a copy of a stopped server's folder gave the same spreadsheet and photo.

I didn't try a relay with TLS or a login, a wrong clock, or a browser in another language. Nor could I try out/backup: `stet release` passed, but this copy of Stet lacks the extra tools that `--verify` and `stet deploy docker` need.
