# Reviews

## 2027-01-09, of commit 275f6e6

### Bugs, worst first
In the first three, 120 joints of casing are listed with 0 and 0 days.

**1. After a reload or Back, an amount that was typed for 120 joints is sent for 20, with no warning.**
- **Input:** A dealer opens the listing, leaves the quantity at 120, and types 60000. The storekeeper releases 100 joints to an engineer. The dealer reloads, or goes to the board and then Back, and presses "Send bid".
- **Right answer:** The $60,000 stays with the 120 that it was typed for, and is refused since only 20 are left, as it is without the reload. NOTES.md says that the form "keeps that number if some go while it's open". An empty form would do too.
- **What it did:** The form came back with 20 and 60000, and no notice. The first press saved a bid of $60,000 for 20 joints, which is $3,000 each in place of $500. The storekeeper could then release it for good. An engineer's request does the same, and the savings then had $60,000 for 20 joints. It also goes the other way: if the lot is edited to 240 before the reload, the bid is saved as $60,000 for 240. I saw the first two on the built server in Chromium, and the last in a scene.

**2. An open form can change its quantity or its amount, and keep the other.**
- **Input:** A dealer types 10 joints and 5000, and ticks "I'll take fewer". The storekeeper corrects the lot to 118. The dealer presses "Send bid", is asked to check and try again, and does.
- **Right answer:** A bid of $5,000 for 10 joints, or fewer. That's what was typed, and it still fits.
- **What it did:** The quantity became 118 and the tick went, while the amount stayed. A notice quoted the "10", and the refusal said only that "this has changed". The second press saved $5,000 for all 118.
- **Likewise:** A dealer has bid $25,000 for 50, and presses "Change". In another tab they change it to $5,000 for 10. The first tab then shows 50 and 5000.00, which nobody entered, and its second press saves that.

**3. Editing a listing changes what an earlier response is shown to have asked for.**
- **Input:** An engineer requests 100 joints for $180,000, and is declined. The storekeeper edits the lot to 4,800 feet.
- **Right answer:** The record still says 100 joints, at $1,800 each. Rule 9 says that what a response says never changes.
- **What it did:** "On record" says "100 feet, and won't take fewer" and "$1,800 each". The engineer's page of the listing and "My requests" say 100 feet too. If a pump is edited into casing, a declined $42,000 request for the pump reads "1 joint" and "$42,000 each", and nothing says that the listing was edited.

**4. On a phone, the savings' figures overlap at an ordinary company's totals.**
- **Input:** Open the savings at 375 pixels wide, with $12,364,500.50 saved and $1,400 recovered.
- **Right answer:** Both figures can be read.
- **What it did:** The first one's cents are drawn over the second one's "$". They already run together at $1,364,500.50.

### For the owner to decide
I tried each of these. All but the first are as README.md or NOTES.md says.
- **An old listing can be edited into another item, which then skips the company's days.** A pump was listed with 14 and 30 days, and its one request was declined. On day 45 it was edited into 120 joints of casing, which a dealer got at once for $500. Listing with 0 and 0 days does as much, but shows it. Here, head office sees casing that the field has had since March 1, the company since March 15, and dealers since April 14.
- **An item can be listed twice.** With a $42,000 request waiting on one listing, the other was sold for $500, and no reason was given.
- **Head office's "By kind" leaves out what a field reuses in its own days.** With the form's usual 14 days, an $80,000 pump went to "Not shown". This is the open question in NOTES.md.
- **A taker who moves can lose how to collect the item.** An engineer was given a pump within their field, and was then moved to another. "My requests" then said "You haven't answered a listing yet".
- **A response keeps its author's old post.** An engineer who had moved to Gannet was ranked as Red Mesa's own, ahead of one who was still there. A dealer who had moved from Dee Salvage to Rex Iron was given an item, and the savings name Dee Salvage. Neither had a mark in the line.

### What else I tried, and found right
- **Access:** a stranger, a dealer and an engineer on the savings, the spreadsheet, the yard and the people. A hidden listing's page and photo, and that photo under another listing's address. A listing reaching dealers while their board is open.
- **Repeats and races:** 60 races of a request against two storekeepers' releases to a dealer. A request that overtakes a release or a withdrawal. A double click, and a lost reply followed by a crash.
- **Input:** formulas, quotes, line breaks, markup and long non-Latin text in titles, the search and the spreadsheet. Amounts out of range, and "1,000" or "1.000" as a quantity. A share of $999,999,999.99 for 1,000,000 feet. A broken photo among seven good ones. Odd years in the address, and New Year's Eve in Chicago.
- **Size:** 20,003 releases. The savings opened in under a second in Chromium, and the rows by kind added up to the cent.
- **Stored data:** a kill and a restart, a data folder reached by a link, a second server on the same folder (it waits), and a log cut short (it refuses to start).

I didn't try a real mail relay, restoring a backup, or what a page's load time gives away.
