#!/usr/bin/env python3
"""Runs a very large day through two copies of the built program, which share one database.

There are 50,000 items for 10,000 people, and three boats with 100 stops each over 31 days. Fifty
households have the longest chain of orders that the quota allows, and it ends in a loop.

Then there are 50,000 items for 6,000 of those people, and a year of 20 sailings a day. Last,
there are 50,000 for one household.
"""
import json
import sys
import time
from concurrent.futures import ThreadPoolExecutor

from service import ask, call, load_of, norwegian_date, run_sql, with_two_copies

ITEMS = 50_000
FIRST_OF_YEAR = 4  # The id of YEAR's first sailing, after the three of the large day.

# Household h lives at landing 1 + h % 150, and person p is in household 1 + p % 2500. The boats
# call at the first 100 landings.
FILL = f"""
insert into landing (name) select 'Landing ' || n from generate_series(1, 150) n;
insert into household (name, home_id) select 'Family ' || n, 1 + n % 150 from generate_series(1, 2500) n;
insert into person (name, role, household_id)
  select 'Person ' || n, 'resident', 1 + n % 2500 from generate_series(2, 10001) n;
insert into item (description, household_id, person_id)
  select repeat('ø', 100), household_id, id from person, generate_series(1, 5) where id > 1;

insert into mail_order (household_id, kind, landing_id, to_landing_id, starts_on, filed_by)
  select id, 'forward', home_id + step, home_id + step + 1, '2000-01-01', 1
  from household, generate_series(0, 49) step where id <= 50;
insert into mail_order (household_id, person_id, kind, landing_id, to_landing_id, starts_on, filed_by)
  select household.id, person.id, 'forward', 1 + (home_id + 49 + step) % 150,
    1 + (home_id + 49 + (step + 1) % 50) % 150, '2000-01-01', 1
  from household join person on household_id = household.id, generate_series(0, 49) step
  where household.id <= 50;
insert into mail_order (household_id, person_id, kind, landing_id, starts_on, filed_by)
  select household.id, person.id, 'hold', home_id, '2000-01-01', 1
  from household join person on household_id = household.id where household.id between 51 and 100;
analyze;
"""

# Each sailing has its own route, with 30 stops among the first 120 landings, and every seventh is
# doubtful. Most people also have a hold, or a forward, that begins and ends within the month.
YEAR = """
insert into item (description, household_id, person_id)
  select repeat('ø', 100), household_id, id
  from generate_series(1, {items}) n join person on id = 2 + n % 6000;
insert into route (id, name) select 1000 + n, 'Route ' || n from generate_series(0, 7299) n;
insert into stop (route_id, position, landing_id, days_out, season)
  select 1000 + n, stop, 1 + (n * 7 + stop * 11) % 120, stop * (1 + n % 4) / 4,
    case when stop % 10 = 9 then '06-01/08-31' end
  from generate_series(0, 7299) n, generate_series(0, 29) stop;
insert into sailing (route_id, departs_on, is_doubtful)
  select 1000 + n, date '{today}' + n / 20, n % 7 = 0 from generate_series(0, 7299) n;

insert into mail_order (household_id, person_id, kind, landing_id, to_landing_id, starts_on, ends_on, filed_by)
  select household_id, person.id, case when person.id % 2 = 0 then 'hold' else 'forward' end, home_id,
    case when person.id % 2 = 1 then 1 + (home_id + person.id % 100) % 150 end,
    date '{today}' + (person.id % 3)::int, date '{today}' + (2 + person.id % 23)::int, 1
  from person join household on household.id = household_id where household_id > 100;
analyze;
"""


def listed():
    lists = ask("GET", "/loading-lists")["lists"]
    held = ask("GET", "/holding-list", copy=1)["items"]
    both = ask("GET", "/lists")
    assert both["lists"] == lists and both["holding"] == held
    ids = [item["id"] for each in lists for item in each["items"]] + [item["id"] for item in held]
    return lists, held, sorted(ids)


def check(today):
    stops = [{"landing_id": n + 1, "days_out": n * 31 // 100} for n in range(100)]
    route = ask("POST", "/routes", {"name": "Long", "stops": stops})["id"]
    sailing = {"route_id": route, "departs_on": today}
    first = [ask("POST", "/sailings", sailing)["id"] for _ in range(3)][0]

    lists, held, ids = listed()
    assert ids == list(range(1, ITEMS + 1))
    reasons = [item["reason"] for item in held]
    assert reasons.count("forwarding_loop") == 1000 and reasons.count("on_hold") == 1000
    assert reasons.count("no_call") == 20 * sum(h % 150 >= 100 for h in range(101, 2501))
    assert len(ask("GET", "/people/2500/whereabouts")["order_ids"]) == 100

    loads = [load_of(each) for each in lists if each["sailing_id"] == first]
    path = f"/sailings/{first}/departure"
    with ThreadPoolExecutor() as pool:
        replies = list(pool.map(lambda copy: call("POST", path, {"loads": loads}, copy), [0, 1]))
    assert sorted(status for status, _ in replies) == [200, 409], replies

    sent = [item["id"] for item in ask("GET", f"/sailings/{first}/cargo")["items"]]
    assert len(sent) == ITEMS - len(held)
    assert sorted(sent + listed()[2]) == ids
    return first + 1, held


def check_report(today, sailing, held):
    """The first boat's mail has come back, and the next takes every item, even those held."""
    run_sql("update item set sailing_id = null, landing_id = null, arrives_on = null")
    loads = {
        each["landing_id"]: load_of(each)
        for each in ask("GET", "/lists")["lists"]
        if each["sailing_id"] == sailing
    }
    assert len(loads) == 100
    for n, item in enumerate(held):
        loads[1 + n % 100]["item_ids"].append(item["id"])

    path, report = f"/sailings/{sailing}/sailed", {"departed_on": today, "loads": list(loads.values())}
    with ThreadPoolExecutor() as pool:
        replies = sorted(pool.map(lambda copy: call("POST", path, report, copy), [0, 1]))
    assert [status for status, _ in replies] == [200, 409], replies

    sailed = json.loads(replies[0][1])
    assert sailed["item_count"] == ITEMS
    assert sailed["misdirected"] == [item["id"] for item in held]
    assert listed()[2] == []


def ask_in_time(path):
    """The best of three tries counts, since the machine may be busy with other tests."""
    for _ in range(3):
        started = time.monotonic()
        status, text = call("GET", path)
        assert status == 200, text
        if time.monotonic() - started < 2:
            return json.loads(text)
    sys.exit(f"{path} took over two seconds")


def calls_of(lists):
    """Each item's id, with its call."""
    return sorted(
        (item["id"], each["sailing_id"], each["landing_id"], each["arrives_on"])
        for each in lists
        for item in each["items"]
    )


def expecting(plan):
    """YEAR makes every seventh sailing doubtful, and none is overdue."""
    return {"planned": plan, "uncertain": (plan["sailing_id"] - FIRST_OF_YEAR) % 7 == 0}


def lines_of(both):
    """What a household should be told of each item on the lists, by its id."""
    told = [
        (item, expecting(item["planned"]) if "planned" in item else {"reason": item["reason"]})
        for item in both["holding"]
    ]
    for each in both["lists"]:
        plan = {name: each[name] for name in ("sailing_id", "landing_id", "arrives_on")}
        plan["leaves_on"] = both["leaves_on"]
        told += [(item, expecting(plan)) for item in each["items"]]
    return {
        item["id"]: {name: item[name] for name in ("id", "description", "addressee")} | when
        for item, when in told
    }


def check_household(household, both):
    members = {f"Person {n}" for n in range(2, 10002) if 1 + n % 2500 == household}
    names = members | {f"Family {household}"}
    expected = [line for _, line in sorted(lines_of(both).items()) if line["addressee"] in names]
    assert expected and ask_in_time(f"/households/{household}/mail")["items"] == expected


def check_year(today, open_sailing):
    """The last day's mail has all gone."""
    assert call("DELETE", f"/sailings/{open_sailing}")[0] == 204
    run_sql(YEAR.format(items=ITEMS, today=today))
    both = ask_in_time("/lists")
    assert ask_in_time("/loading-lists")["lists"] == both["lists"]
    assert ask_in_time("/holding-list")["items"] == both["holding"]
    for household in (3, 75, 101, 140, 2500):
        check_household(household, both)

    loaded = calls_of(both["lists"])
    ids = [each[0] for each in loaded] + [item["id"] for item in both["holding"]]
    assert len(ids) == len(set(ids)) == ITEMS
    waiting = [
        (item["id"], plan["sailing_id"], plan["landing_id"], plan["arrives_on"])
        for item in both["holding"]
        if (plan := item.get("planned"))
    ]
    assert len(waiting) > ITEMS // 4

    boat, later = loaded[0][1], max(each[1] for each in waiting)
    for sailing, planned in [(boat, loaded), (waiting[0][1], waiting), (later, waiting)]:
        plan = ask_in_time(f"/sailings/{sailing}/plan")
        assert plan["provisional"] == (planned is waiting)
        assert calls_of(plan["lists"]) == [each for each in planned if each[1] == sailing]
    assert ask_in_time(f"/sailings/{open_sailing + 7300}/plan")["lists"] == []

    loads = [load_of(each) for each in both["lists"] if each["sailing_id"] == boat]
    departure = ask("POST", f"/sailings/{boat}/departure", {"loads": loads})
    assert departure["item_count"] == sum(each[1] == boat for each in loaded)


def check_one_household():
    """The waiting mail is replaced by as much again, all for one household."""
    run_sql(f"""
        delete from item where sailing_id is null;
        insert into item (description, household_id, person_id)
          select repeat('ø', 100), 101, nullif(100 + 2500 * (n % 5), 10100)
          from generate_series(1, {ITEMS}) n;
        analyze;
        """)
    check_household(101, ask_in_time("/lists"))


def main():
    run_sql(FILL)
    today = norwegian_date()
    second, held = check(today)
    check_report(today, second, held)
    check_year(today, second + 1)
    check_one_household()


with_two_copies(main)
