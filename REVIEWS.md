# Reviews

## 2027-01-07, at 4423de7
**No bug found.**

### What was tried
All of it went through the running server, on Postgres.
- 8,680 random steps against a model written from NOTES.md: orders, seasons over New Year and a leap day, late and doubtful boats, departures, reports and items taken back. After each, `/lists`, one boat's plan and each member's household mail agreed with the model and with each other.
- A household's mail as a member, a relative, a neighbor, staff and a stranger. Odd names, ids, dates, seasons and page cursors, a route that calls twice at one landing on one day, and the year 9999.
- Repeats with an `Idempotency-Key`, also by another caller. Two departures racing a report for the same items. Eighty orders racing for the quota of 50.
- A departure of 30,000 items while others filed and registered, with 600,000 sent items on record, took about 2 seconds. With the server killed at four moments, it was saved whole or not at all, and a repeat got the right reply.
- With 50,000 items and 20 sailings a day for a year, a household's mail took 0.06 seconds and `/lists` 0.6. While one resident kept 64 requests for their mail going, `/lists` took 1.3.

Midnight wasn't tried. Late boats were made by changing their dates in the database.

### For the owner to decide
These follow README.md or NOTES.md, so they aren't counted as bugs. Each was seen, and could hurt someone. Ola and Kari are a household whose home is Sund.
1. **One member can send a relative's mail away, and leave no order behind.** Ola forwards the household to Øy, the boat leaves with Kari's letter, and he withdraws the order. Kari's mail then shows nothing, and `/orders` shows even the postmaster no trace of it. Nobody can be taken out of a household, so someone who has moved out can do this until the postmaster replaces their token.
2. **A household's order can get round a personal hold.** The family forwards from Sund to Vik, and Kari holds her mail at Vik. Ola then forwards the family from Sund to Øy. Kari's letter goes from `on_hold` to the next boat for Øy, though her hold is still in force. A hold at home would have stopped it.
3. **A member isn't shown what's addressed to a relative by name,** though the ticket lists it. With only Kari's letter waiting, Ola would be told that there's nothing for the house. This is the open question in NOTES.md.
4. **Staff see where a relative's mail goes.** Kari forwards her own mail to Øy, and her daughter on the crew sees "Kari" on Øy's loading list. That's what item 3 hides from other members.
5. **A forgotten sailing keeps mail ashore.** An Express that's six days overdue, and was never canceled, still has the mail. Ola is told that it comes tomorrow, and the Coaster's crew get `not_listed` if they take it today. His line doesn't say that a boat is late, or that it's doubtful, so he may row out for nothing.
6. **`no_call` can be given while a boat is on the timetable.** The next boat leaves today for Vik, and one for Sund leaves in 30 days and arrives a day later. Ola's mail says `no_call`, and that boat's plan is empty, while `/sailings` shows its call.
7. **`stay` means the old home after a move for good.** The family forwards from Sund to Vik with no end. Kari later files a `stay` with no `landing_id`, and her mail goes back to Sund.
8. **Two records can't be got back.** A report sent with no `Idempotency-Key` gets `already_departed` when it's repeated, so a lost reply loses `misdirected`. And an item that's taken back vanishes from the cargo that its boat left with.
