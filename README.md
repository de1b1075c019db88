# Mail for Moving Islanders

People along a Norwegian coast move between winter homes, summer islands and fishing stations. This service sends each item of their mail to where they will be when the boat arrives.

Residents file forwarding orders and holds, and the postmaster enters the sailings. The crew then get a loading list for each landing, and sorters get the reason why every other item stays ashore. It's an HTTP API that keeps its data in Postgres, and it's written in Stet. NOTES.md has the rules that must always hold, and AGENTS.md shows a programmer round the code.

## Send a first boat
You need Stet, Postgres 14 or later, curl and openssl. In this example, the Hansens have left Sund for Sommarøy, and Ola has put his own mail on hold. Paste it into a shell in this folder. It builds the server, which takes a minute or two, starts it on a new database, records today's boat, and stops it again.

```sh
stet build
export POSTMASTER_TOKEN=$(openssl rand -hex 16)
DATA=$(mktemp -d) kit/bin/with-database tmp/main > tmp/server.log 2>&1 &
server=$!
curl -fs --retry 60 --retry-delay 1 --retry-connrefused -o /dev/null 127.0.0.1:8080/healthz

api() { curl -sS -w '\n' -H "Authorization: Bearer $POSTMASTER_TOKEN" "127.0.0.1:8080$@"; }
post() { api "$1" -H 'Content-Type: application/json' -d "$2"; }

post /landings '{"name": "Sund"}'
post /landings '{"name": "Sommarøy"}'
post /households '{"name": "Hansen", "home_id": 1}'
post /people '{"name": "Ola", "role": "resident", "household_id": 1}'
today=$(api /households/1/whereabouts | cut -d '"' -f 4)

post /households/1/orders '{"kind": "forward", "to_landing_id": 2, "starts_on": "'$today'"}'
post /people/2/orders '{"kind": "hold", "starts_on": "'$today'"}'
post /routes '{"name": "Outer", "stops": [{"landing_id": 2, "days_out": 0}]}'
post /sailings '{"route_id": 1, "departs_on": "'$today'"}'
post /items '{"description": "Parcel", "household_id": 1}'
post /items '{"description": "Letter", "person_id": 2}'

api /lists
post /sailings/1/departure '{"loads": [{"landing_id": 2, "arrives_on": "'$today'", "item_ids": [1]}]}'
api /sailings/1/cargo
kill $server
```

The example asks the server for `today`, since that has to be the day in Norway. The first ten replies show the records that were added. The last three look like this, but with today's date, and each on one line. The parcel is listed for Sommarøy and the letter is held, then the boat leaves, and its cargo is the parcel.

```json
{"leaves_on":"2027-03-01",
 "lists":[{"sailing_id":1,"landing_id":2,"landing":"Sommarøy","arrives_on":"2027-03-01",
   "items":[{"id":1,"description":"Parcel","addressee":"Hansen"}]}],
 "holding":[{"id":2,"description":"Letter","addressee":"Ola","reason":"on_hold",
   "explanation":"On 2027-03-01 it is on hold, by order 2.","on":"2027-03-01","order_ids":[2]}]}

{"sailing_id":1,"departed_on":"2027-03-01","item_count":1}

{"items":[{"id":1,"description":"Parcel","addressee":"Hansen","landing_id":2,"arrives_on":"2027-03-01"}]}
```

If the server doesn't start, tmp/server.log says why.

## Running an office
Set `DATABASE_URL` to a database whose encoding is UTF8, and `POSTMASTER_TOKEN` to a secret of at least 16 bytes, and run tmp/main by itself. That token signs in the first postmaster, who is person 1. `HOST` and `PORT` say where the server listens, and `HOSTS` lists the names that it answers to.

Several copies can share a database, and they take turns by its advisory locks. Nothing else that writes to it waits for those, so stop the copies before you change orders, sailings or mail by hand.

### If POSTMASTER_TOKEN leaks
Only that setting signs in person 1, so changing it ends the old one. It ends nobody else's token, and whoever had it may have added staff, even a postmaster, or issued a token for anyone. The API doesn't show which tokens were issued.
1. Stop every copy of the program, and change the setting.
2. End all issued tokens, by running `update person set token_hash = null` in the database. Replacing them one at a time isn't enough, since an intruder's postmaster could issue more meanwhile.
3. Start the program, and go through `GET /people`. Issue new tokens only to those whom you know. Nobody can be removed, but a person with no token can't sign in.
4. Check the orders, the sailings and the waiting mail, since any of them may have been added or removed.

## The API
Send `Authorization: Bearer TOKEN`. The roles are `resident`, `crew`, `sorter` and `postmaster`, and each may do all that the ones before it may. A write that's repeated with the same `Idempotency-Key` is done once, apart from issuing a token. The lists of records come in pages of 100, so pass a reply's `next` as `?after=`.

Dates are days in Norway, as in `2027-06-01`, and a season is two days of the year, as in `11-01/02-29`. Both ends of a period count, and a season that ends on `02-28` includes the leap day.

| Request | Who | What it takes or does |
|-|-|-|
| `POST /landings` | postmaster | `name` |
| `POST /households` | postmaster | `name`, and `home_id`, which is a landing |
| `POST /people` | postmaster | `name`, `role` and `household_id`, which staff may leave out |
| `POST /people/:id/token` | postmaster | Issues the person's token, and ends their last one. Person 1 gets 409 `token_is_a_setting` |
| `POST /routes` | postmaster | `name`, and `stops`, each with `landing_id`, `days_out` and an optional `season` |
| `POST /sailings`, `DELETE /sailings/:id` | postmaster | `route_id` and `departs_on`. Deleting cancels it |
| `POST /sailings/:id/doubtful`, `DELETE /sailings/:id/doubtful` | postmaster | Marks a sailing that a gale may stop, or clears the mark |
| `GET /me`, `/landings`, `/routes`, `/sailings` | resident | `/sailings` has those that haven't left, with their calls and `doubtful` |
| `GET /people`, `/households` | resident | Your own household, or for a sorter, all. `?name=` searches |
| `POST /people/:id/orders` | that person, postmaster | Files a personal order |
| `POST /households/:id/orders` | its members, postmaster | Files an order for the whole household |
| `GET /orders`, `DELETE /orders/:id` | whoever could file it | Lists orders, or withdraws one. `?household_id=` filters |
| `GET /people/:id/whereabouts`, `/households/:id/whereabouts` | whoever could file for them | Where mail would go today, or `?on=` another day |
| `GET /households/:id/mail` | its members, postmaster | The waiting `items`, and when to expect each. A member gets their own and the whole household's |
| `POST /items` | sorter | `description`, and either `person_id` or `household_id` |
| `GET /items/:id`, `DELETE /items/:id` | sorter | Shows an item, or removes one that's waiting |
| `GET /lists` | sorter | `leaves_on`, the loading `lists`, and the `holding` list's items, all from one moment |
| `GET /loading-lists` | crew | A list for each call of the next boats |
| `GET /sailings/:id/plan` | crew | Any open sailing's `leaves_on`, and its `lists` as they're planned now. They're `provisional` unless it's a next boat |
| `GET /holding-list` | sorter | All other waiting mail, with reasons. `?reason=forwarding_loop` is the postmaster's pile |
| `POST /sailings/:id/departure` | crew | `loads`, each with `landing_id`, `arrives_on` and the `item_ids` that are aboard |
| `POST /sailings/:id/sailed` | postmaster | Records a boat that has already sailed: `departed_on`, and `loads` as in a departure |
| `GET /sailings/:id/cargo` | crew | What the boat left with |
| `DELETE /sailings/:id/cargo/:item_id` | sorter | The item came back, and waits again |

### Which boat takes an item
A *call* is a boat's stop at one landing on one day. It only calls at a seasonal stop if it gets there in season. A sailing is *open* until it leaves or is canceled, and one that has missed its day counts as leaving today, so its arrivals move with it. The *next boats* are the open sailings that leave first, on the lists' `leaves_on`, and only they have loading lists.

Each item is planned for the earliest call that finds its recipient, on any open sailing, up to the 30th day after `leaves_on`. In a tie, the boat that leaves first takes it, and then the sailing that was entered first. A doubtful sailing doesn't count for an item that any boat which leaves on an earlier day could take. A plan reserves nothing, and follows every change at once.

### For residents
An order says what to do with mail that would be put ashore at `landing_id`, which is your registered home if you leave it out. Its `kind` is `forward` (with a `to_landing_id`), `hold`, or `stay`, which keeps one person's mail where it is while the family's moves. It has a `starts_on`, and may have an `ends_on`. With a `season` it comes back every year, which makes a summer address. Your own order beats your household's. An order can't be edited, so withdraw it and file another.

If your household moves for good, file a forward from home with no `ends_on` and no `season`. From then on, even before the move, a new `stay` has to name its `landing_id`, or it gets 400.

Your household's mail comes lowest id first, and not in pages. A line has `id`, `description` and `addressee`. If the item has a plan, the line has `planned`, with `sailing_id`, `leaves_on`, `landing_id` and `arrives_on`. It then also has `uncertain`, which is true if that boat is doubtful or overdue. Otherwise it has one of the sorters' reasons as its `reason`. You aren't shown what's addressed by name to a relative, since that would give away their own orders. The postmaster is shown it all.

- **A hold anywhere but home can be bypassed,** since an order only acts on mail that gets to its landing. If your family forwards from Sund to Vik and you hold your mail at Vik, a new family forward from Sund to Øy takes it past your hold. To be sure, file a hold of your own with no `landing_id`, even if you've moved.
- **Any member can file or withdraw the household's orders, and a withdrawn order leaves no trace.** So a relative can send your mail away, and the API won't show anyone afterwards who did.
- **Staff can see where your mail is going,** even if they live with you.

### For the crew
Load the boat from `/loading-lists`, and record its departure on the day that it leaves, with a load for each call that has mail aboard. A boat may leave with no loads. Mail that you don't name keeps waiting. A departure is refused whole, for the first of these that applies:

| Refusal | Why |
|-|-|
| 409 `already_departed` or `not_due` | The boat has left, or its day hasn't come. |
| 400 | An item is named twice. |
| 409 `not_listed` | An item isn't on that call's loading list now. Get the lists again, or if you've sailed, ask the postmaster to report it. |
| 409 `no_such_call` | A load, even an empty one, isn't for a call that the boat makes when it leaves today. |

**Name everything that's aboard,** since nobody can add to a departure or undo it.

### For sorters
An item on the holding list has one of these reasons:

| Reason | Why it stays ashore |
|-|-|
| `later_boat` | It's planned for a boat that leaves after the next ones. |
| `on_hold` | The recipient's orders end in a hold. |
| `forwarding_loop` | Their orders go round in a loop, so it's held for the postmaster. |
| `out_of_season` | A boat passes their landing without calling. |
| `elsewhere` | They're moving, and the boats would miss them. |
| `no_call` | No boat calls at their landing within the 30 days, though `/sailings` may show one that does later. |
| `no_sailing` | There's no open sailing. |

The line of an item that waits for a later boat has `planned`. Its reason is `later_boat`, unless the next boats alone would hold it as `on_hold` or `forwarding_loop`.

- **Print from `/lists`,** which has both kinds of list from one moment. `/loading-lists` and `/holding-list` are two requests, so if an order is filed or midnight passes between them, an item can be on both printouts or on neither.
- **If an item sailed without being named, remove it** with `DELETE /items/:id`, or it stays on the lists.
- **An item that you take back disappears from its boat's cargo,** so nothing shows that it was ever aboard.

### For the postmaster
If a boat has sailed and the crew's departure is refused, report what happened to `/sailed`. Orders and the lists can't refuse a report. It gets 400 if `departed_on` is after today, or an item is named twice. It gets 409 for `already_departed`, for `not_due` and `no_such_call`, which go by `departed_on`, and for `not_waiting`, which names the item.

The reply is a departure's, with `misdirected` added. That has the ids, lowest first, of the items whose orders don't lead to their load's landing on its `arrives_on`. The cargo shows which landings those are.

- **Send a report with an `Idempotency-Key`,** and repeat it if the reply is lost, since `misdirected` isn't stored with the cargo.
- **Cancel a sailing that isn't going to leave.** An overdue boat keeps its mail, and another crew who take that get `not_listed`.
- **A doubtful boat doesn't give way to a sure one that leaves on the same day.** If the gale comes, cancel the doubtful sailing before the other leaves, so that its mail can move over, and enter it again for a later day. The new sailing has no mark, so mail will wait for it if it still gets there first, unless you mark it too.
- **A boat that left before its day, or sailed after it was canceled, can't be reported,** and a sailing can't be entered for a day that has passed. Its mail stays on the lists until a sorter removes it.
- **Nobody can be taken out of a household.** Someone who has moved out can file its orders until you replace their token.

### Limits on size
- A name or a description has up to 100 characters, and a route has 1 to 100 stops within 30 days. A person, and a household, may each have 50 orders whose `ends_on` hasn't passed.
- The tests run 50,000 waiting items, with a year of 20 sailings a day. The lists then take under a second, and recording a boat takes a few seconds.
- With the longest descriptions, `/lists` has served 100,000 waiting items. Somewhere between that and 250,000, depending on the text and on how much is held, it runs out of memory and gets 507. One household's mail has served 250,000 items, and got 507 at 500,000.
- A departure or a report has to fit in 2 MiB. That's about 310,000 items, which can take all of a request's 30 seconds. A reply of over 1 MiB, or about 160,000 misdirected items, isn't kept for a repeat.

## What's proved, and what's tested
`stet prove --thorough` checks the proofs, and `stet test --thorough --scripts` runs the tests.

### Proved
- Only your own orders and your household's move your mail, and only on their dates and in their season. Once the mail gets to the landing of an order of your own, that beats your household's.
- An item is planned for just the call that "Which boat takes an item" describes, if there is one. So it's never planned for a day when its orders end in a hold or a loop.
- At any one moment, each waiting item is on exactly one loading or holding list, and the reason for holding it is true of the day that's given with it. The lists, the boats' plans and a household's mail agree on its call.
- A household's mail has each item that was read for it once, and warns of every doubtful or overdue boat that it names.
- The check of a new order refuses one that has no day left in force, and never refuses another for its dates or its season.
- A departure or a report records just the items that were named, for the calls that were named. Its checks run every time, and it's proved that nothing is saved unless they pass: the boat is open and due, it makes each call, and each item is on its list or, for a report, is waiting.
- A report lists every misdirected item, and no other.
- Looking up an issued token never gives the first postmaster.

### Where the proofs stop
They begin once the mail, orders, sailings and stops have been read, and end with the values that are sent to the database or put in a reply. They can't see what SQL does, or how JSON is written, and they wouldn't cover a new statement that sent mail in another way. They're about requests that finish, so they don't rule out a 500. **They don't prove that your orders or your mail are private.**

### Checked by the database as it runs
- An item only goes aboard as its boat's departure is recorded. After that it can't be altered, deleted or moved to another boat, until it's taken back.
- A departure is never dated before its day, and is never changed or undone.
- An order is filed by its owner, a member if it's a household's, or a postmaster. It's never edited.

### Only tested
- Tests check signing in, and who may see and change what, by sending every request as relatives, neighbors and staff.
- Tests check that the right rows are read and saved, and the replies' JSON, by comparing the server with a plain model of a post office.
- Races, crashes and lost replies test that a reply is from one moment, that a boat is recorded whole or not at all, and that other work neither stops that nor slips into the middle of it.
- Examples test the rest. That includes reading dates and seasons, comparing names, the other checks of a new order, and what `/sailings` and the whereabouts show. It also includes that a true departure or report is accepted, which refusal or reason is given when several apply, how it's worded, and that a member is given the same reason as the office.
