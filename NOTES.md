# Notes

## Open questions
None.

## Rules that must always hold
1. The lists, the plans and the crew's departure only send my mail to the landing where my orders put me on the day the boat gets there, and only if the boat stops there in that season. They keep it ashore if it's on hold, and hold it for the postmaster if it's in a forwarding loop.
2. Only my own orders and my household's move my mail, and mine beat my household's.
3. At any one moment, every waiting item is on exactly one loading or holding list, and in one boat's plan at most. The lists, the plans, the crew's departure and what I'm told of it all agree. One reply from `/lists` has each item exactly once, whatever is filed or recorded meanwhile.
4. No sailing that isn't doubtful would reach me on an earlier day than the call that my mail is planned for. If a next boat could take my mail, it only waits for a later one that isn't doubtful, and that reaches me on an earlier day.
5. An item is only recorded as gone if the crew or the postmaster named it, for a call that its boat makes, and it's never on two boats at once. An item that has gone is on a boat that has left. A departure is saved whole or not at all, and is never undone.
6. Only the postmaster may record a boat that has already sailed. They're then told of every item aboard that its recipient's orders don't send there, and of no other.
7. Work that has no bearing on a boat's cargo never stops it from being recorded, and doesn't fail because of it. A change that does bear on it comes wholly before or wholly after.
8. No other resident, not even one who lives with me, can see or change my own orders, and no other household can see or change ours.
9. My household's mail shows me every waiting item that's for me or for my household as a whole, and no other. A relative's isn't even a bare line, since the boat that it vanished with would give away their orders.
10. My household's mail never tells me to expect an item on a doubtful or overdue boat without a warning.
11. Only the current POSTMASTER_TOKEN signs in person 1, the first postmaster.

## Other rules
### Orders
- Mail follows its recipient, and not the address on the envelope, so every chain of orders starts at the household's home. Mail for a household as a whole follows only the household's orders.
- A personal order wins at its own landing, and from there on the household's orders don't touch that person's mail. So if the family forwards from home to the island, and Ola forwards from the island to home, his mail goes home, and that isn't a loop. But a family hold at home stops his mail before it gets to his order.
- If two personal orders, or two of a household's, are in force at one landing, a hold wins. Otherwise the one that was filed later does.
- An order is refused if it has no day left in force, as when its dates miss its season, or if it forwards a landing to itself.
- An order that closes a loop is accepted. The loop's mail needs no release, and moves again when one of the orders is withdrawn, replaced or over.
- A household's move for good makes a new `stay` name its landing even if another order beats that forward. A `stay` that's already on file keeps its landing.

### Boats and mail
- A route may pass a landing more than once. It can't be changed, so enter a new one.
- An overdue boat doesn't count as leaving before today's other boats, in a tie or against a doubtful one.
- Mail with no plan gets its reason from every open sailing's stops in the 30 days, and a loop on any of those stops' days comes first. If several stops show the same reason, `on` is the day of the first, going by the order in which the sailings were entered.
- `misdirected` goes by the orders on file when the report is made. So one that has ended or was filed since counts, and one that was withdrawn doesn't.
- An order that's filed after a boat has left doesn't change its cargo.
- While a boat is being recorded, changes to orders, sailings and landings wait for it, as do an item's removal and other boats. The wait counts towards a request's 30 seconds. Registering mail and reading only wait if those changes have taken all of a copy's connections.

### People and records
- A household's home, and a person's household and role, can't be changed.
- Sorters see where held mail is due and the ids of the orders behind that. The crew see only the loading lists, each boat's plan and the cargo. Both get the same household's mail as any other member, and none for another household.
- Orders are numbered along the whole coast, so a gap between someone's own ids shows how many were filed by others, though not by whom or for what.
- A landing's name is refused if another's differs from it only in case, in spaces at either end, or in how a letter such as å was typed.
- A season is shown as it was typed, even if it ends on 02-28.
- A resident's rate of requests isn't limited. One who files and withdraws orders in a loop, with new idempotency keys, stores about 650 bytes a request for a day.
