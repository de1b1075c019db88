// Requests that come while a boat is being recorded. Sailing 1 is due today, and leaves with Ola's
// letter, which is item 1, for Sund on 03-02.
import keys
import tasks
import server/scenarios { Reply, TestClient, wait }
import server/test_db
import ./office {
  Coast, add_sailing, created, hold, letter_to, load, postmaster, run_sql, three_letters_and_a_boat,
  with_server,
}

with scenarios
with Keys, keys.KeyChecks = office.fake_keys()

type Recording = departure | report

fn Recording.send(self, sender: TestClient) -> Reply {
  match self {
    :departure => office.depart(sender, 1, 1, "2027-03-02", [1])
    :report => office.report(sender, 1, "2027-03-01", [load(1, "2027-03-02", [1])])
  }
}

// ## Work that has no bearing on the cargo

type Work =
  | register
  | register_and_remove
  | file_and_withdraw
  | enter_mark_and_cancel
  | send_another_boat
  | add_landing
  | add_person

data Worker { work: Work, has_keys: Bool }
type Workers = List<Worker> where 1 <= it.size <= 3

fn sender(key: Str, has_key: Bool) -> TestClient {
  if has_key { postmaster().with_header("idempotency-key", key) } else { postmaster() }
}

// Every request has to succeed. `name` is different in each call.
fn Worker.work_once(self, coast: Coast, name: Str) {
  [first, second, third] = [1, 2, 3].map(n => sender("{name} {n}", @has_keys)) else panic("three")
  letter = letter_to(coast.kari.id)
  match @work {
    :register => _ = created(first.post("/items", letter))
    :register_and_remove => {
      id = created(first.post("/items", letter))
      expect second.delete("/items/{id}").status() == 204
    }
    :file_and_withdraw => {
      id = created(first.post("/people/{coast.kari.id}/orders", hold("2027-03-01", "2027-03-09")))
      expect second.delete("/orders/{id}").status() == 204
    }
    :enter_mark_and_cancel => {
      id = created(first.post("/sailings", `{"route_id":1,"departs_on":"2027-06-01"}`))
      expect second.post("/sailings/{id}/doubtful", "").status() == 204
      expect third.delete("/sailings/{id}").status() == 204
    }
    :send_another_boat => {
      id = created(first.post("/sailings", `{"route_id":1,"departs_on":"2027-03-01"}`))
      expect second.post("/sailings/{id}/departure", `{"loads":[]}`).status() == 200
    }
    :add_landing => _ = created(first.post("/landings", "\{\"name\":\"{name}\"}"))
    :add_person => {
      id = created(first.post("/people", `{"name":"Nils","role":"resident","household_id":1}`))
      expect second.post("/people/{id}/token", "").status() == 201
    }
  }
}

// A small load gets through on a later try, where a large one never would. So this counts how often
// the mail is put aboard, in a sequence, which a rollback doesn't undo.
fn count_tries() {
  run_sql([
    "create sequence tries",
    "create function count_try() returns trigger language plpgsql as 'begin perform nextval(''tries''); return null; end'",
    "create trigger count_try before update on item execute function count_try()",
  ])
}

// The workers start first, and the boat's recording is held up halfway while they go on.
fn record_during(workers: [Worker], recording: Recording, has_key: Bool) {
  with_server(() => {
    coast = three_letters_and_a_boat()
    count_tries()
    _ = tasks.map_index(workers.size + 2, i => match i {
      0 => run_sql(["select from sailing where id = 1 for update"], open_for: 1s)
      1 => {
        wait(200ms)
        expect recording.send(sender("boat", has_key)).int_at("item_count") == 1
      }
      else => for round in 0..4 {
        workers[i - 2].work_once(coast, "{i} {round}")
        wait(100ms)
      }
    })

    expect test_db.rows("select last_value::text from tries") == [["1"]]
  })
}

test "no kind of other work makes a boat's recording start again" {
  set_time_limit(5m)
  (work, recording) = (each(Work.all), each(Recording.all))
  record_during([Worker { work, has_keys: true }], recording, has_key: true)
}

test "nor does any mix of it" (workers: Workers, recording: Recording, has_key: Bool) {
  set_time_limit(5m)
  record_during(workers, recording, has_key)
}

// ## Changes that bear on it

// The statuses of the departure and of the change, by which of them comes first.
table Change     | change_first: (Int, Int) | boat_first: (Int, Int) {
  hold_filed     | (409, 201)               | (200, 201)
  stay_withdrawn | (409, 204)               | (200, 204)
  faster_boat    | (409, 201)               | (200, 201)
  item_removed   | (409, 204)               | (200, 409)
  boat_canceled  | (404, 204)               | (200, 409)
}

fn Change.send(self, coast: Coast) -> Reply {
  match self {
    :hold_filed => coast.ola.file(hold("2027-03-01", "2027-03-09"))
    :stay_withdrawn => coast.ola.client.delete("/orders/1")
    :faster_boat => office.enter_sailing(2, "2027-03-01")
    :item_removed => postmaster().delete("/items/1")
    :boat_canceled => postmaster().delete("/sailings/1")
  }
}

fn has_left() -> Bool {
  test_db.rows("select id from sailing where departed_on is not null").size == 1
}

// Ola's letter only goes to Sund by his stay, which is order 1. Route 2 would get there sooner.
fn letter_on_a_stay() -> Coast {
  coast = three_letters_and_a_boat()
  _ = created(coast.ola.file(`{"kind":"stay","starts_on":"2027-03-01"}`))
  _ = created(coast.file_for_family(office.forward(coast.sund, coast.station)))
  _ = coast.add_route()
  coast
}

// Sends the departure after 40 ms, and a change after `delay`. Returns their statuses, and whether
// the boat had left when the change was answered.
fn race(delay: Duration, change: concurrent fn() -> Reply) -> ((Int, Int), Bool) {
  (departure, (changed, had_left)) = tasks.all(
    () => {
      wait(40ms)
      Recording.departure.send(postmaster()).status()
    },
    () => {
      wait(delay)
      (change().status(), has_left())
    },
  )

  ((departure, changed), had_left)
}

test "a change that bears on the cargo comes wholly before the departure, or wholly after" {
  set_time_limit(5m)
  (change, delay) = (each(Change.all), 10ms * each(0..12))
  with_server(() => {
    coast = letter_on_a_stay()
    (statuses, had_left) = race(delay, () => change.send(coast))

    // Whoever is answered while the boat is still in port has been in time.
    expect statuses == if had_left { change.boat_first } else { change.change_first }
  })
}

// Nothing can put the letter aboard for the next second.
fn hold_up_boarding() {
  run_sql(["select from item where id = 1 for update"], open_for: 1s)
}

test "once the departure has checked its cargo, such a change waits for it" {
  change = each(Change.all)
  with_server(() => {
    coast = letter_on_a_stay()
    (_, outcome) = tasks.all(() => hold_up_boarding(), () => race(500ms, () => change.send(coast)))
    expect outcome == (change.boat_first, true)
  })
}

test "so does a doubtful mark" {
  with_server(() => {
    _ = three_letters_and_a_boat()
    (_, outcome) =
      tasks.all(() => hold_up_boarding(), () => race(500ms, () => office.mark_doubtful(1)))
    expect outcome == ((200, 409), true)
  })
}

// ## Changes that share a turn, or have none

test "when the same change is sent twice at once, it's as if one came first" {
  (path, is_delete, statuses): (Str, Bool, List<Int>) = each(
    ("/items/2", true, [204, 404]),
    ("/orders/1", true, [204, 404]),
    ("/sailings/1/cargo/1", true, [204, 404]),
    ("/sailings/2", true, [204, 404]),
    ("/sailings/2/doubtful", false, [204, 204]),
  )
  with_server(() => {
    coast = three_letters_and_a_boat()
    _ = (add_sailing(1, "2027-03-08"), created(coast.kari.file(hold("2027-03-01", "2027-03-09"))))
    expect Recording.departure.send(postmaster()).status() == 200
    replies = simulate(only: [], () => tasks.map_index(2, _ => {
      if is_delete { postmaster().delete(path) } else { postmaster().post(path, "") }
    }))

    expect replies.map(reply => reply.status()).sorted() == statuses
  })
}

test "two members can't both take the household's last order, however long it takes to save" {
  with_server(() => {
    (coast, order) = (office.settle_coast(), hold("2027-03-01", "2027-03-09"))
    for _ in 0..49 { _ = created(coast.file_for_family(order)) }
    (_, statuses) = tasks.all(
      () => run_sql(["select from household for update"], open_for: 1s),
      () => tasks.map([coast.ola.client, coast.kari.client], member => {
        wait(200ms)
        member.post("/households/1/orders", order).status()
      }),
    )

    expect statuses.sorted() == [201, 409]
  })
}
