# Reviews

## 2027-01-07, at 4423de7
**No bug found.**

### What was tried
All of it went through the running server, on Postgres.
- 8,680 random steps against a model written from NOTES.md: orders, seasons over New Year and a leap day, late and doubtful boats, departures, reports and items taken back. After each, `/lists`, one boat's plan and each member's household mail agreed with the model and with each other.
- A household's mail as a member, a relative, a neighbor, staff and a stranger. Odd names, ids, dates, seasons and page cursors, a route that calls twice at one landing on one day, and the year 9999.
- Repeats with an `Idempotency-Key`, also by another caller. Two departures racing a report for the same items. Eighty orders racing for the quota of 50.
- A departure of 30,000 items while others filed and registered, with 600,000 sent items on record, took about 2 seconds. With the server killed at four moments, it was saved whole or not at all, and a repeat got the right reply.
- With 50,000 items and 20 sailings a day for a year, a household's mail took 0.06 seconds and `/lists` 0.6. While one resident kept 64 requests for their mail going, `/lists` took 1.3.

Midnight wasn't tried. Late boats were made by changing their dates in the database.

### For the owner to decide
These follow README.md or NOTES.md, so they aren't counted as bugs. Each was seen, and could hurt someone. Ola and Kari are a household whose home is Sund.
1. **One member can send a relative's mail away, and leave no order behind.** Ola forwards the household to Øy, the boat leaves with Kari's letter, and he withdraws the order. Kari's mail then shows nothing, and `/orders` shows even the postmaster no trace of it. Nobody can be taken out of a household, so someone who has moved out can do this until the postmaster replaces their token.
2. **A household's order can get round a personal hold.** The family forwards from Sund to Vik, and Kari holds her mail at Vik. Ola then forwards the family from Sund to Øy. Kari's letter goes from `on_hold` to the next boat for Øy, though her hold is still in force. A hold at home would have stopped it.
3. **A member isn't shown what's addressed to a relative by name,** though the ticket lists it. With only Kari's letter waiting, Ola would be told that there's nothing for the house. This is the open question in NOTES.md.
4. **Staff see where a relative's mail goes.** Kari forwards her own mail to Øy, and her daughter on the crew sees "Kari" on Øy's loading list. That's what item 3 hides from other members.
5. **A forgotten sailing keeps mail ashore.** An Express that's six days overdue, and was never canceled, still has the mail. Ola is told that it comes tomorrow, and the Coaster's crew get `not_listed` if they take it today. His line doesn't say that a boat is late, or that it's doubtful, so he may row out for nothing.
6. **`no_call` can be given while a boat is on the timetable.** The next boat leaves today for Vik, and one for Sund leaves in 30 days and arrives a day later. Ola's mail says `no_call`, and that boat's plan is empty, while `/sailings` shows its call.
7. **`stay` means the old home after a move for good.** The family forwards from Sund to Vik with no end. Kari later files a `stay` with no `landing_id`, and her mail goes back to Sund.
8. **Two records can't be got back.** A report sent with no `Idempotency-Key` gets `already_departed` when it's repeated, so a lost reply loses `misdirected`. And an item that's taken back vanishes from the cargo that its boat left with.

## 2027-01-07, at 2907576
**One bug found.** This review looked where the last one didn't.

### The bug
**A large departure or report can't be recorded while one sorter goes on registering mail.**

- **Input.** There are 100 landings, 2,500 households, 10,000 people and no orders. 50,000 items are waiting, as in README.md, and all are listed for one boat that's due today, with 100 stops. Those rows were put in by SQL, apart from the route and the sailing. One caller sends `POST /items` once a second, each time with a new `Idempotency-Key`. Meanwhile, send the boat's loading lists, unchanged, to `POST /sailings/:id/departure`, and repeat that a second after each failure. The postmaster's token was used for both.
- **The right answer** is 200 within seconds. The departure follows the lists, and the new items have no bearing on it. README.md says that such a departure is accepted, and that a report of all 50,000 takes about four seconds.
- **What it did.** Ten tries in a row got 503 `it can't be done now`, each after 10 to 29 seconds, which is over two minutes in all. Nothing was saved, so mail that was aboard was still waiting. Once the registering stopped, the same request got 200 in 3.7 seconds. The log says that a transaction "conflicted with others on every try".
- **The postmaster's report is no way round it.** `/sailed` failed three times of three in the same way, also with 10,000 keys already stored. So it did when the sorter sent no keys, but registered and removed one item a second.
- **How far it goes,** on four cores. With an item every two seconds, five departures of five failed, and with one every three, a report got through. In an office with 900,000 sent items, 30,000 aboard failed three times of three. With 20,000 or fewer, it always got through. So it takes a very large load, and no data was lost. Registering with no key did no harm. One resident who filed, with a key, and withdrew an order each second also stopped it, but not once 10,000 keys were stored.

### What else was tried
- Midnight in Norway, in a scene on the test clock: a boat that becomes late as a hold runs out, and the change to summer time.
- Two copies that start together on an empty database. Across them, 200 races of a departure with a cancellation or an item's removal, and eight departures at once.
- Twenty departures at once, 200 residents filing at once, a load for each of 30,000 items, and a household of 1,000 with 20 orders each.
- The database's connections cut several times a second during 3,000 registrations with keys. Each was saved once. A dump and a restore gave the same lists.
- A replaced token, at the other copy and in the middle of a request, and a changed POSTMASTER_TOKEN.
- Searching for `%`, `_`, a backslash and Norwegian and Sámi letters in either case, paging through sailings while they're canceled, and README.md's example as it's printed.

### For the owner to decide
These follow README.md or NOTES.md, so they aren't counted as bugs. Each was seen.
1. **A boat that left early, or was canceled but sailed after all, can't be recorded truly.** A report for the day before it was due gets `not_due`, one for a canceled sailing gets 404, and a sailing can't be entered for yesterday. Its mail stays on the lists until someone removes it or records a false day.
2. **A departure that leaves out what's aboard can't be mended.** The crew send one with no items, and it's accepted, even if its empty load is for a landing that doesn't exist. The postmaster's report then gets `already_departed`, and Ola is told that his letter, which is at sea, comes with the next boat.
3. **Changing a leaked POSTMASTER_TOKEN doesn't shut out whoever had it.** They can first call `POST /people/1/token`, and that token still signs in as the postmaster after the change. `/people` doesn't show that it exists. Issuing person 1 another token would end it, but README.md doesn't say to.
