#!/usr/bin/env python3
"""Records a boat with 50,000 items aboard, while a sorter goes on working at the other copy."""
import threading
import time
import uuid
from concurrent.futures import ThreadPoolExecutor

from service import ask, call, load_of, norwegian_date, run_sql, with_two_copies

ITEMS = 50_000
LETTER = {"description": "Letter", "person_id": 2}

FILL = """
insert into landing (name) select 'Landing ' || n from generate_series(1, 100) n;
insert into household (name, home_id) select 'Family ' || n, 1 + n % 100 from generate_series(1, 2500) n;
insert into person (name, role, household_id)
  select 'Person ' || n, 'resident', 1 + n % 2500 from generate_series(2, 10001) n;
"""

# Each of the boat's 100 calls is made to take another 30 ms, so that the sorter's work overlaps the
# recording even on a fast machine.
#
# The program takes turns, and doesn't rely on retries. But these three seconds would catch a return
# to them, since the library only rescues a transaction that keeps conflicting if it takes under two.
SLOW_DOWN = """
create function dawdle() returns trigger language plpgsql as 'begin perform pg_sleep(0.03); return null; end';
create trigger dawdle after update on item execute function dawdle();
"""

FRESH_MAIL = """
delete from item where sailing_id is null;
insert into item (description, household_id, person_id)
  select 'Letter', household_id, id from person, generate_series(1, 5) where id > 1;
analyze landing, household, person, item;
"""


def new_key():
    return str(uuid.uuid4())


# Each kind of work returns the ids of the items that it leaves waiting.
def register_with_key():
    return [ask("POST", "/items", LETTER, copy=1, key=new_key())["id"]]


def register_and_remove():
    item = ask("POST", "/items", LETTER, copy=1)["id"]
    assert call("DELETE", f"/items/{item}", copy=1)[0] == 204
    return []


def repeat(work, is_over):
    waiting = work()
    while not is_over.wait(1):
        waiting += work()
    return waiting


def record_during(work, route, verb, key):
    run_sql(FRESH_MAIL)
    today = norwegian_date()
    sailing = ask("POST", "/sailings", {"route_id": route, "departs_on": today})["id"]
    body = {"loads": [load_of(each) for each in ask("GET", "/loading-lists")["lists"]]}
    if verb == "sailed":
        body["departed_on"] = today

    is_over = threading.Event()
    with ThreadPoolExecutor() as pool:
        worker = pool.submit(repeat, work, is_over)
        try:
            time.sleep(0.5)
            recorded = ask("POST", f"/sailings/{sailing}/{verb}", body, key=key)
        finally:
            is_over.set()

    assert recorded["item_count"] == ITEMS
    assert verb == "departure" or recorded["misdirected"] == []
    assert [item["id"] for item in ask("GET", "/holding-list")["items"]] == worker.result()


def main():
    run_sql(FILL + SLOW_DOWN)
    stops = [{"landing_id": n + 1, "days_out": n * 31 // 100} for n in range(100)]
    route = ask("POST", "/routes", {"name": "Long", "stops": stops})["id"]
    record_during(register_with_key, route, "departure", key=None)
    record_during(register_with_key, route, "departure", key=new_key())
    record_during(register_and_remove, route, "sailed", key=new_key())


with_two_copies(main)
