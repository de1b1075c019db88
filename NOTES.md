# Notes

## Open questions
The brief is short, so these were decided without the owner.

1. **Which boats are the lists for?** The next ones: every sailing on the earliest day that one is due to leave. So there is one set of lists, and a later sailing has none until the boats before it have left or been canceled. Mail goes on today's boat even if that takes 20 days and tomorrow's would take one. The alternative is to choose the earliest arrival among all open sailings.
2. **How far does "a personal order beats a household order" reach?** It wins at its own landing, and from there on the household's orders don't touch that person's mail. So if the family forwards from home to the island, and Ola forwards from the island to home, Ola's mail goes home. That isn't counted as a loop. But it has no say before the mail gets to its landing. If the family forwards to the island and Ola forwards from there to the station, a family hold at home stops Ola's mail too. The alternative is that a household's orders never keep mail from a personal one.
3. **Does the address on the envelope matter?** No. Mail follows its recipient, so every chain of orders starts at the household's home landing.
4. **Who may file for a household?** Any member who has a token, and the postmaster. Any of them may withdraw the order too.
5. **Does a loop's mail need the postmaster's release?** No. It's held for as long as the loop would be in force on arrival, and moves again when one of the orders is withdrawn, replaced or over.
6. **How much may others infer about my orders?** Two things. Orders are numbered along the whole coast, so a gap between my own ids shows how many were filed by others, though not by whom or for what. And the lists show staff where my mail is going, even if they live with me, so a sorter can find out by registering an item for me. The alternatives are random ids, and hiding from staff the mail of those they live with.
7. **Must the two lists be of one moment?** No. They're two requests, so an order that's filed between them can put an item on both or neither until they're fetched again. A departure is checked afresh, so such an item can't be recorded as gone by mistake. The alternative is one request for both, or numbered lists that are stored.
8. **What if a boat has already sailed when its departure is refused?** The crew have to record it before they cast off. After midnight, or after a new order, the lists have changed, so what's really aboard may not be recordable, and those items stay on the lists. The alternative is to let the postmaster record a departure as it happened.
9. **Does a season that ends on 02-28 include the leap day?** No, it has to end on 02-29 for that. So a hold for `11-01/02-28` lets mail through on 29 February 2028. The alternative is to read 02-28 as the end of February.
10. **Is a resident's rate of requests limited?** No. One who files and withdraws orders in a loop, with new idempotency keys, stores about 650 bytes a request for a day. The alternative is a limit for each person.

## Rules that must always hold
1. My mail is only loaded for the landing where my orders put me on the day the boat gets there, and only if the boat stops there in that season.
2. My own order beats my household's.
3. Somebody else's forwarding never moves my mail. Only my own orders and my household's do.
4. Mail that's on hold stays ashore, and mail in a forwarding loop is held for the postmaster.
5. At any one moment, every waiting item is on exactly one loading or holding list.
6. An item is only recorded as gone if the crew says that they loaded it, and it never leaves on two boats at once. An item that has gone is on a boat that has left, and a departure is never undone.
7. No other resident, not even one who lives with me, can see or change my own orders, and no other household can see or change ours.

## Other rules
- If two personal orders, or two of a household's, are in force at one landing, a hold wins. Otherwise the one that was filed later does.
- An order only acts on mail that gets to its landing. So a hold at the island does nothing while the mail is going home.
- An order can't be edited, only withdrawn. One that has no day left in force, as when its dates miss its season, is refused. So is one that forwards a landing to itself. One that closes a loop is accepted.
- A person, and a household, may each have 50 orders whose `ends_on` hasn't passed.
- Mail for a household as a whole follows only the household's orders.
- A landing's name is refused if another's differs from it only in case, in spaces at either end, or in how a letter such as å was typed.
- A route has 1 to 100 stops within 30 days, and may pass a landing more than once. It can't be changed, so enter a new one.
- If several calls would find the recipient on the same day, the sailing that was entered first takes the mail.
- A boat that hasn't left on its day counts as leaving today, until it leaves or is canceled. Its arrivals move with it.
- A departure can't be recorded before its day. It's refused whole if an item that it names isn't on that boat's list for that landing and day.
- An order that's filed after a boat has left doesn't change its cargo.
- Sorters see where held mail is due and the ids of the orders behind that. The crew see only the loading lists and the cargo.
- A household's home, and a person's household and role, can't be changed. A household that moves for good files a forward with no end.
- POSTMASTER_TOKEN always signs in person 1, the first postmaster. Only changing the setting ends it.
