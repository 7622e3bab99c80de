# Notes

## Open questions about the spec
None.

## Rules that must always hold
1. Nobody sees a listing before it reaches their circle, not even an admin.
2. Nobody answers a listing before it reaches their circle, or after it has closed.
3. A listing's days never change, so each circle gets all the time that it was promised.
4. Responses are ranked by closest circle, then by highest amount per unit, compared exactly, and then by which came first.
5. No part of a lot goes to a dealer while a company request is waiting, even from an old screen, and even if there's enough for both. A dealer only gets any by a bid, so a request whose author has become a dealer can't be granted.
6. Each release goes to the first in line, and a response that's been accepted is final. That binds everyone, so to choose someone else, the storekeeper declines those ahead. Nobody releases an item to themselves.
7. Nobody is declined without a reason. The reason, who gave it and when are kept for good.
8. Only a field's own storekeepers list, edit, withdraw, decline and release for it.
9. Nobody responds in another's name, or takes back another's response. What a response says never changes, and nor does what it's shown to have asked for.
10. An item's written description and quantity don't change while someone is waiting for it, or after its first release, and a closed listing never changes.
11. Nobody but a listing's storekeepers and head office is shown another person's response or release, or any place in line. While a listing is open, what anyone else is sent doesn't depend on other people's responses, except for how many are left, and that an edited description, a removed photo or a page's load time may hint at whether anyone is waiting.
12. Only an admin gives out posts and edits the fields.
13. A person has at most one waiting response to a listing.
14. The savings count each release once, on the day of the release, for the money of that release, even while its listing is open or after the rest is withdrawn.
15. An item is only released to someone who can sign in and see its listing at that moment, even from an old screen.
16. A photo that was there when someone responded stays for as long as they wait, and for good if they're accepted. A changed response counts as newly sent.
17. What's been released of a lot never adds up to more than was listed, even from old screens or two storekeepers at once.
18. Nobody gets more than they asked for, or fewer unless they agreed to.
19. The rows of the savings by kind add up to the figures at the top of the page, to the cent, with each release in just one row.
20. An amount is never saved with another quantity, unit or terms than its author left beside it, or for a changed description without their being told.
21. No mail names a listing to someone who can't sign in and see it at the moment when it's sent.

Each person has one post, which says what they may see and do:

| Post | Sees a listing | May |
|-|-|-|
| Storekeeper of a field | Their field's at once, and others' when they reach the company | List, edit, withdraw, decline and release for their field, and see its responses and savings |
| Engineer at a field | The same | Request an item, and change or take back the request |
| Head office | When it reaches the company | Read its responses and reasons, and see every field's savings |
| Dealer | When it reaches dealers | Bid, and change or take back the bid |
| None yet | Never | Wait for an admin to give them a post |

## Other rules that a user would notice
- A reason, a request's purchase, an item's title and every name need at least one visible letter or digit, in any script.
- There are three circles: the field, the company and dealers. A division is only a label, which is shown beside its fields' names.
- A day is 24 hours, counted from the moment of listing, so it's the same in every time zone. A circle may have from 0 to 365. An item with 0 and 0 reaches dealers at once, though a company request still comes first.
- Every amount is in US dollars.
- A response says how many it wants, from 1 to what's left when it arrives, and whether its author will take fewer. Its amount is for that many. One for more is refused, and told how many are left.
- The form starts at all that's left, and not fewer, and keeps that number if some go while it's open. Changing a response starts from what it said. A lot that was listed as one asks for neither, and its line shows only amounts.
- Once someone has entered anything in the form or pressed Change, its quantity, tick, amount and words stay as they left them. If they've sent a response from another tab meanwhile, the form says that it would replace that. Being accepted ends it.
- A form that's been begun starts afresh, and says so, if the unit changes, the lot becomes or stops being a lot of one, or a new post turns a request into a bid or the other way round.
- After a reload, Back or any other return to a listing, its form starts afresh, and what was typed is only quoted in a notice.
- A release gives the quantity asked. If fewer are left and the author will take fewer, it gives all that's left, for that share of the amount, rounded up to the cent. It's refused if that isn't the quantity that its dialog showed.
- A listing stays open, and widens on its original days, until the last of it goes or the rest is withdrawn. Withdrawing leaves earlier releases as they are.
- The board, the listing and the yard say "20 of 120 joints left" once some have gone, and "120 joints" until then. A lot of one is always "1 unit".
- The line shows a value per unit to the nearest cent, and says "about" if that isn't exact.
- A response is shown in the unit that it was sent with, and with no quantity if it was for a lot of one, except in a person's own list. It says "Sent before the listing was edited" while the written description or the quantity differs from what it answered. A change of photos doesn't count.
- A response that was saved before its item was recorded counts as an answer to the listing as this build first found it.
- A response that was saved before lots were shared is for the whole lot, as it was described when sharing began, and won't take fewer.
- Each listing stands alone, since the board can't know that two are of one item. An edited one keeps its dates, whatever it's edited into.
- A listing stops widening when it closes. One that closes within its field is never shown outside it. Until a listing reaches the company, head office sees only the field, the date and the money of each release, and no quantity or kind.
- A release to a request counts as money saved, and one to a bid as money recovered. Each has its own line in the savings, with its quantity and its listing's kind, which is also the spreadsheet's last column. The list's search finds a kind too, and filtering the list by kind narrows nothing else.
- The three figures at the top of the savings are whole and apart, to the cent, from 320 pixels wide and up to $9,999,999,999.99. One that doesn't fit beside another goes below it.
- "By kind" splits the chosen period's releases into Pumps, Valves, Pipe and Other, each with its number of releases, its money and its share of the period's total. A share is a whole percentage, and a half rounds up. The most money comes first, and a tie goes by the board's order. A kind with no releases has no row, and a period with none has no table.
- A release whose kind is hidden from head office counts in a row of its own, "Not shown", which comes last in a tie. Its kind is blank in the list and the spreadsheet, and no kind's filter finds it. It moves to its kind's row if its listing reaches the company.
- In the yard, a closed listing shows its taker, or the number of releases if there were several, and their total. That goes for one whose rest was withdrawn too.
- The release that takes the last of a lot ends the responses that were still waiting, whose authors are told so. Withdrawing a listing takes a reason, which everyone who was waiting is shown.
- Changing a response takes the old one back and adds a new one, which counts as later in a tie. Someone who was declined or accepted may answer again, up to 20 responses in all. A change that arrives after the response was accepted is refused, and isn't taken as a second one.
- A person's own list has their latest response to each listing, and every accepted one, with how many they got and the money. Rule 1 still hides a listing that hasn't reached their present post.
- A response or a new listing is refused if its sender's post changed while it was on its way.
- A response is refused if its screen has shown a description that has since changed, or a photo that has since been removed. The person is told, and can send it again. An added photo doesn't stop it, and no change of photos stops taking one back.
- Anyone who doesn't oversee a listing sees their own response to it as "Waiting", on the listing, the board and their own list.
- A response keeps the circle that its author was in when they made it. It keeps waiting if they move or their account is disabled, and they can take it back under any post that the listing has reached.
- In the line, storekeepers and head office see a mark on each response whose author is disabled, has no post, has become a dealer since their request, or has moved where the listing hasn't reached, or that wants more than is left and won't take fewer. It names the first of those that applies, and goes when its cause does. A marked response has no Release button, and holds back those behind it until it's changed, taken back or declined.
- A listing has up to six photos, which its storekeeper can add for as long as it's open, and remove unless rule 16 keeps them. A photo that's added while a response is on its way counts as having been there. The page sends a smaller copy, without the place where it was taken.
- A field's storekeepers are mailed about each new response, but not about a change to a waiting one. Its author is mailed about what comes of it, and once if it comes to want more than is left and won't take fewer. Their page of the listing and their own list then say why. A mail has the item's name and a link, and no amount or reason. Nobody is mailed when a listing reaches them.
- A mail that can't go by rule 21 is dropped, and isn't sent later, so someone who hasn't accepted their invitation gets none about a listing. By rule 11, so is a delayed mail about a new response, if its reader no longer oversees the listing.
- Being an admin is apart from having a post. The first admin starts at head office. An admin can give anyone any post, including themselves, so has to be trusted.
