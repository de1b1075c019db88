# Notes

## Open questions
The brief is short, so these were decided without the owner.

1. **Which boats are the lists for?** The next ones: every sailing on the earliest day that one is due to leave. So there is one set of lists, and a later sailing has none until the boats before it have left or been canceled.
2. **How far does "a personal order beats a household order" reach?** It wins at its own landing, and from there on the household's orders don't touch that person's mail. So if the family forwards from home to the island, and Ola forwards from the island to home, Ola's mail goes home. That isn't counted as a loop.
3. **Does the address on the envelope matter?** No. Mail follows its recipient, so every chain of orders starts at the household's home landing.
4. **Who may file for a household?** Any member who has a token, and the postmaster. Any of them may withdraw the order too.
5. **Does a loop's mail need the postmaster's release?** No. It's held for as long as the loop would be in force on arrival, and moves again when one of the orders is withdrawn, replaced or over.
6. **How much may others infer about my orders?** Two things. Orders are numbered along the whole coast, so a gap between my own ids shows how many were filed by others, though not by whom or for what. And the lists show staff where my mail is going, even if they live with me, so a sorter can find out by registering an item for me.

## Rules that must always hold
1. My mail is only loaded for the landing where my orders put me on the day the boat gets there, and only if the boat stops there in that season.
2. My own order beats my household's.
3. Somebody else's forwarding never moves my mail. Only my own orders and my household's do.
4. Mail that's on hold stays ashore, and mail in a forwarding loop is held for the postmaster.
5. Every waiting item is on exactly one loading or holding list.
6. An item is only recorded as gone if the crew says that they loaded it, and it never leaves on two boats at once. An item that has gone is on a boat that has left, and a departure is never undone.
7. No other resident, not even one who lives with me, can see or change my own orders, and no other household can see or change ours.

## Other rules
- If two personal orders, or two of a household's, are in force at one landing, a hold wins. Otherwise the one that was filed later does.
- An order only acts on mail that gets to its landing. So a hold at the island does nothing while the mail is going home.
- An order can't be edited, only withdrawn. One that has no day left in force, as when its dates miss its season, is refused. So is one that forwards a landing to itself. One that closes a loop is accepted.
- A person, and a household, may each have 50 orders whose `ends_on` hasn't passed.
- Mail for a household as a whole follows only the household's orders.
- A season that should last through February has to end on 02-29, or it misses the leap day.
- A landing's name is refused if another's differs from it only in case, in spaces at either end, or in how a letter such as å was typed.
- A route has 1 to 100 stops within 30 days, and may pass a landing more than once. It can't be changed, so enter a new one.
- If several calls would find the recipient on the same day, the sailing that was entered first takes the mail.
- A boat that hasn't left on its day counts as leaving today, until it leaves or is canceled. Its arrivals move with it.
- A departure can't be recorded before its day. It's refused whole if an item that it names isn't on that boat's list for that landing and day.
- An order that's filed after a boat has left doesn't change its cargo.
- Sorters see where held mail is due and the ids of the orders behind that. The crew see only the loading lists and the cargo.
- A household's home, and a person's household and role, can't be changed. A household that moves for good files a forward with no end.
- POSTMASTER_TOKEN always signs in person 1, the first postmaster. Only changing the setting ends it.
