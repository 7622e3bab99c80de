# Notes
These are the program's rules, beyond what SPEC.md and README.md say.

## Rules that must always hold
To *oversee* a listing is to be a storekeeper of its field, or at head office. The *line* is a listing's waiting responses, in the order that they'd be served.

1. Nobody sees a listing before it reaches their circle, not even an admin. No mail names one to someone who can't sign in and see it at the moment when the mail is sent.
2. Nobody answers a listing before it reaches their circle, or after it has closed.
3. Only those who oversee a listing are shown another person's response or release, or any place in line. While a listing is open, what anyone else is sent doesn't depend on other people's responses, except for how many are left, and the hints that README.md names.
4. Only an admin gives out posts and edits the fields. Only a field's own storekeepers list, edit, withdraw, decline and release for it.
5. A listing's days never change, so each circle gets all the time that it was promised. A closed listing never changes at all.
6. An item's written description and quantity don't change while someone is waiting for it, or after its first release. A photo that was there when someone responded stays for as long as they wait, and for good if they're accepted.
7. Nobody responds in another's name, or takes back another's response. A person has at most one waiting response to a listing.
8. An amount is never saved with another quantity, unit or terms than its author left beside it, or for a changed description without their being told. After that, what a response says never changes, and nor does what it's shown to have asked for.
9. The line goes by closest circle, then by highest amount per unit, compared exactly, and then by which came first.
10. Each release goes to the first in line, and is final. That binds everyone, so to choose someone else, the storekeeper declines those ahead. Nobody releases an item to themselves.
11. No part of a lot goes to a dealer while a company request is waiting, even from an old screen, and even if there's enough for both. A dealer only gets any by a bid, so a request whose author has become a dealer can't be granted.
12. An item is only released to someone who can sign in and see its listing at that moment, even from an old screen.
13. Nobody gets more than they asked for, or fewer unless they agreed to. A lot's releases never add up to more than was listed, even from old screens or two storekeepers at once.
14. Nobody is declined without a reason. The reason, who gave it and when are kept for good.
15. The savings count each release once, on its day and for its money, even while its listing is open or after the rest is withdrawn. Each is in just one row by kind, and those rows add up to the figures at the top, to the cent.

## Other rules that a user would notice

### People
Each person has one post, which says what they may see and do:

| Post | Sees a listing | May |
|-|-|-|
| Storekeeper of a field | Their field's at once, and others' when they reach the company | List, edit, withdraw, decline and release for their field, and see its responses and savings |
| Engineer at a field | The same | Request an item, and change or take back the request |
| Head office | When it reaches the company | Read its responses and reasons, and see every field's savings |
| Dealer | When it reaches dealers | Bid, and change or take back the bid |
| None yet | Never | Wait for an admin to give them a post |

- Being an admin is apart from having a post. An admin can give anyone any post, including themselves, so has to be trusted.
- A response or a new listing is refused if its sender's post changed while it was on its way.
- Every name, title and reason, and a request's purchase, needs at least one visible letter or digit, in any script.

### Listings
- There are three circles: the field, the company and dealers. A division is only a label, which is shown beside its fields' names.
- A day is 24 hours, counted from the moment of listing, so it's the same in every time zone. A circle may have from 0 to 365. An item with 0 and 0 reaches dealers at once.
- A listing stays open, and widens on its days, until the last of it goes or the rest is withdrawn. It then stops widening, so one that closes within its field is never shown outside it.
- The board, the listing and the yard say "20 of 120 joints left" once some have gone, and "120 joints" until then. A lot of one is always "1 unit".
- A listing has up to six photos, which its storekeeper can add for as long as it's open, and remove unless rule 6 keeps them. One that's added while a response is on its way counts as having been there. The page sends a smaller copy, without the place where it was taken. A change of photos isn't an edit of the listing, and never stops anyone from taking back a response.

### Responses
- A response says how many it wants, from 1 to what's left when it arrives, and whether its author will take fewer. Its amount is in US dollars, and is for that many. One for more is refused, and told how many are left.
- A response is refused if its screen has shown a description that has since changed, or a photo that has since been removed. The person is told, and can send it again.
- Changing a response takes the old one back and adds a new one, which counts as newly sent, both in a tie and for its photos. A change that arrives after the response was accepted is refused. Someone who was declined or accepted may answer again, up to 20 responses in all.
- The form starts at all that's left, and not fewer, or from what the response said if it's being changed. A lot that was listed as one asks for neither a quantity nor a tick. After that:

  | If | The form |
  |-|-|
  | Some of the lot goes | Keeps its number |
  | Someone has entered anything, or pressed Change | Is begun, and its quantity, tick, amount and words stay as they left them, except as below |
  | They send a response from another tab once it's begun | Says that it would replace that one |
  | The unit changes, the lot becomes or stops being a lot of one, or a new post turns a request into a bid or the other way round | Starts afresh, and says so if it was begun |
  | Their response is accepted | Starts afresh |
  | They reload, go Back or return in any other way | Starts afresh, and what was typed is only quoted in a notice |

- A response keeps the circle that its author was in when they made it. It keeps waiting if they move or their account is disabled, and they can take it back under any post that the listing has reached.
- A response is shown in the unit that it was sent with, and with no quantity if it was for a lot of one, except in a person's own list. It says "Sent before the listing was edited" while the written description or the quantity differs from what it answered.
- Anyone who doesn't oversee a listing sees their own response in its line as just "Waiting". A person's own list has their latest response to each listing that they can see, and every accepted one, with how many they got and the money.

### Deciding
- Unless the lot was listed as one, the line shows a value per unit to the nearest cent, and says "about" if that isn't exact.
- In the line, a response is marked if its author is disabled, has no post, has become a dealer since their request, or has moved where the listing hasn't reached, or if it wants more than is left and won't take fewer. The mark names the first of those that applies, and goes when its cause does. A marked response has no Release button, and holds back those behind it until it's changed, taken back or declined.
- A release gives the quantity asked. If fewer are left and the author will take fewer, it gives all that's left, for that share of the amount, rounded up to the cent. It's refused if that isn't the quantity that its dialog showed.
- The release that takes the last of a lot ends the responses that were still waiting, whose authors are told so. Withdrawing a listing takes a reason, which everyone who was waiting is shown.
- In the yard, a closed listing shows its taker, or the number of releases if there were several, and their total. That goes for one whose rest was withdrawn too.

### The savings
- A release to a request counts as money saved, and one to a bid as money recovered. The list has each release's quantity and its item's kind, which is also the spreadsheet's last column. The list's search finds a kind too, and filtering the list by kind narrows nothing else.
- "By kind" splits the chosen period's releases into Pumps, Valves, Pipe and Other, each with its number of releases, its money and its share of the total. A share is a whole percentage, and a half rounds up. The most money comes first, and a tie goes by the board's order. A kind with no releases has no row, and a period with none has no table.
- Until a listing reaches the company, head office sees only the field, the date and the money of each release. Its kind is blank in the list and the spreadsheet, and no kind's filter finds it. In "By kind" it counts under "Not shown", which comes last in a tie.
- The three figures at the top are whole and apart, to the cent, from 320 pixels wide and up to $9,999,999,999.99. One that doesn't fit beside another goes below it.

### Mail
- A field's storekeepers are mailed about each new response, but not about a change to a waiting one. Its author is mailed about what comes of it, and once if it comes to want more than is left and won't take fewer. Their page of the listing and their own list then say why. Nobody is mailed when a listing reaches them.
- A mail has the item's name and a link, and no amount or reason.
- A mail that would break rule 1 or 3 is dropped, and isn't sent later. So someone who hasn't accepted their invitation gets none about a listing, and delayed news of a response doesn't go to someone who no longer oversees the listing.
