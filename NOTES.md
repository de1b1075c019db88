# Notes

## Open questions
None.

## Rules that must always hold
1. The lists, the plans and the crew's departure only send my mail to the landing where my orders put me on the day the boat gets there, and only if the boat stops there in that season.
2. My own order beats my household's.
3. Somebody else's forwarding never moves my mail. Only my own orders and my household's do.
4. The lists, and the crew's departure, keep mail that's on hold ashore, and hold mail in a forwarding loop for the postmaster.
5. At any one moment, every waiting item is on exactly one loading or holding list, and in one boat's plan at most. The lists, the plans and the crew's departure agree on its call. One reply from `/lists` has each of them exactly once, whatever is filed or recorded meanwhile.
6. An item is only recorded as gone if the crew or the postmaster named it, for a call that its boat makes, and it's never on two boats at once. An item that has gone is on a boat that has left. A departure is saved whole or not at all, and is never undone.
7. No other resident, not even one who lives with me, can see or change my own orders, and no other household can see or change ours.
8. Only the postmaster may record a boat that has already sailed. They're then told of every item aboard that its recipient's orders don't send there, and of no other.
9. No sailing that isn't doubtful would reach me on an earlier day than the call that my mail is planned for.
10. If a next boat could take my mail, it only waits for a later one that isn't doubtful, and that reaches me on an earlier day.
11. My household's mail shows me every waiting item that's for me, or for my household as a whole, and none of another household's.
12. At any one moment, what I'm told of an item agrees with the office's lists and the boats' plans.
13. Work that has no bearing on a boat's cargo never stops it from being recorded, and doesn't fail because of it. A change that does bear on it comes wholly before or wholly after.
14. Only the current POSTMASTER_TOKEN signs in person 1, the first postmaster.
15. My household's mail never tells me to expect an item on a doubtful or overdue boat without a warning.
16. My household's mail doesn't show me what's addressed by name to a relative, not even as a bare line. The boat that it vanished with would give away the relative's own orders.

## Other rules
- Mail follows its recipient, and not the address on the envelope. So every chain of orders starts at the household's home landing.
- A personal order wins at its own landing, and from there on the household's orders don't touch that person's mail. So if the family forwards from home to the island, and Ola forwards from the island to home, Ola's mail goes home, and that isn't a loop. But it has no say before the mail gets to its landing. If Ola forwards from the island to the station, a family hold at home stops Ola's mail too.
- If two personal orders, or two of a household's, are in force at one landing, a hold wins. Otherwise the one that was filed later does.
- An order only acts on mail that gets to its landing. So a hold at the island does nothing while the mail is going home.
- A loop's mail needs no release. It's held for as long as the loop would be in force on arrival, and moves again when one of the orders is withdrawn, replaced or over.
- A season that ends on 02-28 includes 29 February, for orders and for stops, however long ago it was stored. It's shown as it was typed.
- Any member who has a token may file or withdraw an order for the household, and so may the postmaster.
- An order can't be edited, only withdrawn. One that has no day left in force, as when its dates miss its season, is refused. So is one that forwards a landing to itself. One that closes a loop is accepted.
- A person, and a household, may each have 50 orders whose `ends_on` hasn't passed.
- A resident's rate of requests isn't limited. One who files and withdraws orders in a loop, with new idempotency keys, stores about 650 bytes a request for a day.
- Mail for a household as a whole follows only the household's orders.
- A landing's name is refused if another's differs from it only in case, in spaces at either end, or in how a letter such as å was typed.
- A route has 1 to 100 stops within 30 days, and may pass a landing more than once. It can't be changed, so enter a new one.
- The next boats are all the open sailings of the earliest day that one leaves, which is the lists' `leaves_on`. Only they have loading lists.
- Mail is planned over every open sailing's calls, up to and including the 30th day after that. It's planned for the earliest call that finds its recipient. In a tie, the boat that leaves first takes it, and then the sailing that was entered first. A plan reserves nothing, and follows every change at once.
- Only the postmaster marks a sailing as doubtful, or clears the mark. A doubtful sailing is left out of an item's plan if any boat that leaves on an earlier day, even another doubtful one, could take that item within those 30 days. Otherwise it's like any other, so it doesn't give way to a sure boat that leaves on the same day.
- Mail that's planned for a later boat is held as `later_boat`. But if the next boats alone would hold it as `on_hold` or `forwarding_loop`, its line says that, beside the plan.
- Mail with no plan gets its reason from every sailing's stops in those days. If several stops show the same reason, `on` is the day of the first, going by the order in which the sailings were entered.
- A boat that hasn't left on its day counts as leaving today, until it leaves or is canceled. Its arrivals move with it, and it doesn't leave before today's other boats, in a tie or against a doubtful one.
- A departure can't be recorded before its day. The crew's is refused whole if an item that it names isn't on that boat's list for that landing and day. It's also refused if any load, even an empty one, isn't for a call that the boat makes in season when it leaves today. One with no loads is accepted.
- The postmaster's report of a boat that has sailed may be for any day from its `departs_on` to today. Each load, even an empty one, must be for a call that the route makes in season when it leaves on that day, and each item must be waiting. Orders and the lists are never grounds for refusing it.
- An item in a report is misdirected if, on its load's `arrives_on`, its recipient's orders lead elsewhere, to a hold or into a loop. That goes by the orders on file when the report is made. So one that has ended or was filed since counts, and one that was withdrawn doesn't.
- While a boat is being recorded, changes to orders, sailings and landings wait for it, as do an item's removal and other boats. The wait counts towards a request's 30 seconds. Registering mail and reading only wait if those changes have taken all of a copy's connections.
- An order that's filed after a boat has left doesn't change its cargo.
- Sorters see where held mail is due and the ids of the orders behind that. The crew see only the loading lists, each boat's plan and the cargo.
- A member who's crew or a sorter gets the same household's mail as any other member, and none for another household.
- Others may infer two things about my orders. Orders are numbered along the whole coast, so a gap between someone's own ids shows how many were filed by others, though not by whom or for what. And the lists and the plans show staff where my mail is going, even if they live with me, so a sorter can find out by registering an item for me.
- A household's home, and a person's household and role, can't be changed. A household that moves for good files a forward with no end. A `stay` for it or for a member then has to name its landing, even before the move, and even if another order beats that forward. A `stay` that's already on file keeps its landing.
- Person 1 can't be issued a token, and one that's on record for them gets 401. Changing POSTMASTER_TOKEN ends nobody else's token.
