# Mail for Moving Islanders

A mail boat service that sends each item to where its recipient will be when the boat arrives. Residents file forwarding orders, summer addresses and holds. The postmaster enters sailings with seasonal stops. Each item is planned for the call that reaches its recipient first, even on a later boat. The crew get a loading list for each landing, and sorters get the reason why each other item stays ashore. Residents can see what's coming for them. It's an HTTP API on Postgres 14 or later, written in Stet. NOTES.md has the rules.

## Running it

    stet build
    export POSTMASTER_TOKEN=$(openssl rand -hex 16)
    kit/bin/with-database tmp/main &

That serves http://127.0.0.1:8080, on a development database. To use your own, whose encoding has to be UTF8, set `DATABASE_URL` and run the program by itself. `HOST` and `PORT` say where it listens, and `HOSTS` lists the names that it answers to. Several copies can share a database, and take turns by its advisory locks. Nothing else that writes to it waits for those, so stop the copies before you change orders, sailings or mail by hand.

Next summer, the Hansens are on their island, and Ola's own mail is on hold:

    api() { path=$1; shift; curl -s "127.0.0.1:8080$path" -H "Authorization: Bearer $POSTMASTER_TOKEN" "$@"; echo; }
    year=$(($(date +%Y) + 1))

    api /landings --json '{"name": "Sund"}'
    api /landings --json '{"name": "Sommarøy"}'
    api /households --json '{"name": "Hansen", "home_id": 1}'
    api /people --json '{"name": "Ola", "role": "resident", "household_id": 1}'
    api /households/1/orders --json '{"kind": "forward", "to_landing_id": 2, "starts_on": "2027-01-01", "season": "06-01/08-31"}'
    api /people/2/orders --json '{"kind": "hold", "starts_on": "'$year'-06-01", "ends_on": "'$year'-06-14"}'
    api /routes --json '{"name": "Outer", "stops": [{"landing_id": 1, "days_out": 0}, {"landing_id": 2, "days_out": 1, "season": "05-15/09-15"}]}'
    api /sailings --json '{"route_id": 1, "departs_on": "'$year'-06-01"}'
    api /items --json '{"description": "Parcel", "household_id": 1}'
    api /items --json '{"description": "Letter", "person_id": 2}'

    api /lists    # the parcel goes to Sommarøy, and the letter is on hold
    api /households/1/mail    # the same, as it's told to the household

**In the office, print from `/lists`.** It has the loading lists and the holding list from one moment. `/loading-lists` and `/holding-list` are two requests, so if an order is filed or midnight passes between them, an item can be on both printouts or on neither.

### If POSTMASTER_TOKEN leaks
Only that setting signs in person 1, so changing it ends the old one. But whoever had it may have added staff, even a postmaster, or issued a token for anyone, and the API doesn't show which tokens were issued.
1. Stop every copy of the program, and change the setting.
2. End all issued tokens, by running `update person set token_hash = null` in the database. Replacing them one at a time isn't enough, since an intruder's postmaster could issue more meanwhile.
3. Start the program, and go through `GET /people`. Issue new tokens only to those whom you know. Nobody can be removed, but a person with no token can't sign in.
4. Check the orders, the sailings and the waiting mail, since any of them may have been added or removed.

## The API
Send `Authorization: Bearer TOKEN`. The roles are `resident`, `crew`, `sorter` and `postmaster`, and each may do all that the ones before it may. Dates are days in Norway, as in `2027-06-01`, and a season is two days of the year, as in `11-01/02-29`. Both ends of a period count, and a season that ends on `02-28` includes the leap day. A write that's repeated with the same `Idempotency-Key` is done once, apart from issuing a token. The lists of records come in pages of 100: pass a reply's `next` as `?after=`.

| Request | Who | What it takes or does |
|-|-|-|
| `POST /landings` | postmaster | `name` |
| `POST /households` | postmaster | `name`, and `home_id`, which is a landing |
| `POST /people` | postmaster | `name`, `role` and `household_id`, which staff may leave out |
| `POST /people/:id/token` | postmaster | Issues the person's token, and ends their last one. Person 1 gets 409 `token_is_a_setting` |
| `POST /routes` | postmaster | `name`, and `stops`, each with `landing_id`, `days_out` and an optional `season` |
| `POST /sailings`, `DELETE /sailings/:id` | postmaster | `route_id` and `departs_on`. Deleting cancels it |
| `POST /sailings/:id/doubtful`, `DELETE /sailings/:id/doubtful` | postmaster | Marks a sailing that a gale may stop, or clears the mark |
| `GET /me`, `/landings`, `/routes`, `/sailings` | resident | `/sailings` has those that haven't left, with their calls and `doubtful` |
| `GET /people`, `/households` | resident | Your own household, or for a sorter, all. `?name=` searches |
| `POST /people/:id/orders` | that person, postmaster | Files a personal order |
| `POST /households/:id/orders` | its members, postmaster | Files an order for the whole household |
| `GET /orders`, `DELETE /orders/:id` | whoever could file it | Lists orders, or withdraws one. `?household_id=` filters |
| `GET /people/:id/whereabouts`, `/households/:id/whereabouts` | whoever could file for them | Where mail would go today, or `?on=` another day |
| `GET /households/:id/mail` | its members, postmaster | The waiting `items`, and when to expect each. A member gets their own and the whole household's |
| `POST /items` | sorter | `description`, and either `person_id` or `household_id` |
| `GET /items/:id`, `DELETE /items/:id` | sorter | Shows an item, or removes one that's waiting |
| `GET /lists` | sorter | `leaves_on`, the loading `lists`, and the `holding` list's items, all from one moment |
| `GET /loading-lists` | crew | A list for each call of the next boats |
| `GET /sailings/:id/plan` | crew | Any open sailing's `leaves_on`, and its `lists` as they're planned now. They're `provisional` unless it's a next boat |
| `GET /holding-list` | sorter | All other waiting mail, with reasons. `?reason=forwarding_loop` is the postmaster's pile |
| `POST /sailings/:id/departure` | crew | `loads`, each with `landing_id`, `arrives_on` and the `item_ids` that are aboard |
| `POST /sailings/:id/sailed` | postmaster | Records a boat that has already sailed: `departed_on`, and `loads` as in a departure |
| `GET /sailings/:id/cargo` | crew | What the boat left with |
| `DELETE /sailings/:id/cargo/:item_id` | sorter | The item came back, and waits again |

An order says what to do with mail that would be put ashore at `landing_id`, which is home if it's left out. Its `kind` is `forward` (with a `to_landing_id`), `hold`, or `stay`, which keeps one person's mail where it is while the family's moves. It has a `starts_on`, and may have an `ends_on`. With a `season` it comes back every year, which makes a summer address. A `stay` has to name its `landing_id`, or gets 400, if the household has a forward from home with no `ends_on` and no `season`, even one that hasn't begun.

**Residents: an order only acts on mail that gets to its landing, so a hold anywhere but home can be bypassed.** If your family forwards from Sund to Vik and you hold your mail at Vik, a new family forward from Sund to Øy takes it past your hold. To be sure that your mail is held, file a hold of your own with no `landing_id`, which is for the registered home even if you've moved.

The next boats are those that leave first, on the lists' `leaves_on`. Each item is planned for the earliest call that finds its recipient, on any open sailing, up to the 30th day after that. A doubtful sailing doesn't count for an item that a boat which leaves on an earlier day could take. A plan reserves nothing. An item that's planned for a later boat is on the holding list, where its line has `planned`, with `sailing_id`, `leaves_on`, `landing_id` and `arrives_on`.

**Postmaster: a doubtful boat doesn't give way to a sure one that leaves on the same day.** If the gale comes, cancel the doubtful sailing before the other leaves, so that its mail can move over, and enter it again for a later day. The new sailing has no mark, so mail will wait for it if it still gets there first, unless you mark it too.

An item stays ashore for one of these reasons: `later_boat`, `forwarding_loop`, `on_hold`, `out_of_season` (the boat passes without calling), `elsewhere` (the recipient is moving, and the boat would miss them), `no_call` or `no_sailing`. An item with `planned` is `later_boat`, unless the next boats alone would hold it as `on_hold` or `forwarding_loop`.

A household's mail comes lowest id first, and not in pages. A line has `id`, `description` and `addressee`, and then `planned` if the item has a plan, on a next boat or a later one, or else the holding list's `reason`. A line with `planned` also has `uncertain`, which is true if that sailing is doubtful, or its `departs_on` is before today. **A member isn't shown what's addressed by name to a relative,** since that would give away the relative's own orders (NOTES.md). The postmaster is shown it all.

A departure gets 409 `not_listed` if an item isn't on that call's loading list, and otherwise `no_such_call` if a load, even an empty one, isn't for a call that the boat makes in season when it leaves today. A recorded departure can't be added to. **If an item sailed without being named, a sorter removes it** with `DELETE /items/:id`, or it stays on the lists.

If a boat has sailed and the crew's departure gets `not_listed`, the postmaster reports what happened to `/sailed`. Orders and the lists can't refuse that. A `departed_on` after today gets 400, as does an item that's named twice. It gets 409 for `already_departed`, `not_due`, `no_such_call` (the route makes no such call, in season, when it leaves that day) and `not_waiting`, which names the item.

The reply is a departure's, plus `misdirected`: the ids, lowest first, of the items whose orders don't lead to their load's landing on its `arrives_on`. The cargo shows which landings those are. `misdirected` isn't stored with the cargo, so send an `Idempotency-Key`, and repeat the request if the reply is lost.

## What's proved, and what's tested
### Proved
All of this is proved of the mail, orders, sailings and stops that were read from the database. That the right ones are read, and for whom, is only tested.

Where mail goes:
- A season has the days from its first to its last and no others, in every year, even over New Year. The one exception is that a season which ends on 02-28 has 29 February too.
- The next boats are all the open sailings of the earliest day. A late boat counts as leaving today, and its arrivals move with it.
- Mail is planned over the open sailings' stops up to the 30th day after the next boats leave, and no others.
- A boat calls at a seasonal stop only if the day that it gets there is in the season.
- Only the recipient's own orders and their household's are followed, and only while they're in force. Adding anybody else's order changes nothing.
- Orders are followed from the household's home, and that always ends. Once the mail gets to a personal order's landing, that order beats the household's, and no household order is followed after it. A personal order for a landing that the mail never gets to does nothing, even if it's a hold.

What `/loading-lists` and `/holding-list` reply, given the same rows and the same day:
- Between them, they have each waiting item exactly once, and nothing else. `?reason=` leaves out just the other reasons.
- Every call of the next boats has a loading list. A later boat's call has none, and nor has a stop that's out of season.
- An item has a plan if, and only if, some call in those days is at the landing where the recipient's orders lead on the day of that call. So it's never planned for a day on which they end in a hold or a loop.
- It's planned for the earliest such call, leaving out a doubtful sailing if a boat that leaves on an earlier day has one. In a tie, the boat that leaves first takes it, and then the sailing that was entered first.
- So no sailing that isn't doubtful would reach the recipient on an earlier day. And if a next boat could take the item, it only waits for one that isn't doubtful, and that gets there on an earlier day.
- It's on that call's loading list if that's a next boat's. Otherwise it's held, with that call as `planned`. An item with no plan has no `planned`.
- The `reason` for holding an item is true of the day that's given with it. For `later_boat`, that's the planned arrival.
- A held item that has a plan is `later_boat`, unless the next boats alone would hold it as `on_hold` or `forwarding_loop`. Then that's its reason.
- An item with no plan is `forwarding_loop` if its orders loop on any of those days when a boat is at a stop.

What `/lists` replies:
- Just those loading lists and that holding list, from one reading of the rows and the day. So it has each waiting item exactly once, and nothing else.

What a boat's plan replies, given the same rows and the same day:
- A next boat's is its loading lists. Any other's is provisional, and has a list for each of its calls in those days. Between them, those have each item that the holding list plans for that boat once, and nothing else.
- An item is only on the list of the call that it's planned for, and it has one such call at most. So it's in one boat's plan at most, and the lists, the plans and the crew's departure agree on its call.

What a household's mail replies:
- It has each waiting item that was read for the caller once, lowest id first, and nothing else.
- An item with a plan has its call as `planned`, and no `reason`. Any other has a `reason`, and no `planned`. Both are worked out as they are for the office's lists.
- A line with `planned` has `uncertain`, which is true just when that sailing is doubtful or was due before today. No other line has it.
- The office reads everybody's orders, and a member only their own and their household's. That can't change an item's call. That it doesn't change the `reason` is only tested.

What the check of a new order lets through:
- Only an order whose dates and season have a day in common, today or later. Such an order is never refused for its dates or its season. It may still move no mail, as when another order beats it.

What a departure asks the database to do:
- It sends the items that the crew named, for the landing and day that they named, and no others.
- It sends none unless all are on that boat's lists for today. That's checked on every call, and the check is proved to pass exactly when they are.
- It records the boat as having left today, and only if it found it open and due.
- It only does so if the route makes the call of every load, even an empty one, in season. That's checked on every call, by the same check as a report's.

What the postmaster's report asks the database to do:
- It sends the items that were named, for the landing and day that were named, and no others.
- It only sends an item that it found waiting, and only if every load, even an empty one, is for a call that the route makes in season when it leaves on `departed_on`. That's checked on every call, and the check of the calls is proved to pass exactly when the boat makes them all.
- It records the boat as having left on `departed_on`, and only if it found it open and due by then, and that day has come.
- Its `misdirected` has every item aboard whose recipient's orders don't lead to that landing on that day, and no other, lowest first. It asks the database for their households' orders, including any that have ended since a load arrived.

A departure and a report both take their turn before they read the sailing, the mail or the orders. That other changes wait for it is only tested.

Who signs in:
- Looking up an issued token never gives person 1, whatever is stored. The rest of signing in is only tested.

What a resident can't use:
- The statements that send mail and close a sailing. Only a departure and a report use them.
- The function that reads everybody's orders for the staff's lists. Only the sorting of mail uses it.

That wouldn't cover a new statement that did the same. And it doesn't prove that my orders or my mail are private: the rest of who may see and change what is only tested.

### Where the proofs stop
They begin once the database's rows have been turned into orders, routes, sailings and mail, and end with a reply's record or a statement's values. They can't see what SQL does, or how JSON is written. They cover requests that finish, so they don't rule out a 500.

### Checked by the database as it runs
These hold for any route, including one that's added later:
- An item only goes in the transaction that records its boat's departure. After that it can't be altered, deleted or moved to another boat, until it's taken back.
- A departure is never dated before its day, and is never changed or undone.
- An order's `filed_by` is its owner, a member if it's a household's, or a postmaster. An order is never edited.

### Only tested
- Reading the mail, orders, sailings and stops from the database, including whose each order is. So too the SQL that saves a departure, a report or a doubtful mark, and the replies' JSON. Generated steps compare the whole server with a plain post office (src/desks.tests).
- That the rows behind one reply from `/lists`, or a household's mail, are of one moment. They're read in one Postgres snapshot, and tests race that with an order, a departure and midnight.
- That a departure which follows the lists is accepted, that a true report is accepted whatever the orders and the lists say, and which refusal a false one gets.
- Reading a season from text, and which day it is in Norway.
- That every new order goes through its check, when a `stay` has to name its landing, and that two spellings of a name count as one.
- The wording of each reason, which is given if several besides a loop are true, and for which of several days.
- What `/sailings` and the whereabouts routes show.
- Who may see and change what. One test sends every route as a relative, a neighbor and each kind of staff (src/main.tests). It can't do all its checks around a departure or a report, so scenes do those. Other tests play every route in two worlds that differ in one order, and expect outsiders to be sent the same bytes (src/privacy.tests).
- That a departure or a report is saved whole or not at all, with races, crashes and lost replies.
- That no other work makes a departure or a report start again, and that a change which bears on the cargo comes wholly before or after (src/turns.tests). test/busy.py records 50,000 items while a sorter goes on working.

test/largest.py runs 50,000 waiting items through the built program. A list, or both from `/lists`, takes about half a second. A departure with 32,000 of them takes under two, and a report with all of them about four. Then it has 50,000 items for 6,000 people, with a year of 20 sailings a day and 30 stops each. It fails if the lists or a plan take two seconds, and they take about 0.3. By hand, they took under a second with every sailing overdue, with every stop at one landing, or with 49 orders for each person. At that size it also compares five households' mail with the lists, under the same limit, and each takes about 0.06. If all 50,000 items are one household's, its mail takes about as long as the lists.

By hand, with descriptions of 100 letters such as ø, `/lists` served 200,000 waiting items and got 507 at 250,000, where a request's memory ran out. With 100 emoji each, and nearly all on the holding list, it served 100,000 and got 507 at 150,000. With the ø's and every item waiting for a later boat, it got 507 at 200,000. One household's mail was served with 250,000 of those, and got 507 at 500,000. The largest report that fits in a 2 MiB body has about 310,000 items, and took 30 seconds. A reply of over 1 MiB, or about 160,000 misdirected items, isn't kept for a repeat.
