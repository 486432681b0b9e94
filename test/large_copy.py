#!/usr/bin/env python3
"""Has the built server copy a hotel with many holidays and staff, and two hotels to each other at once.

Takes the numbers of holidays and of staff, and needs what harness.py does.
"""
import concurrent.futures
import sys

from harness import call, check_no_deadlock, day, run_sql, serving, sign_up, timed

HOLIDAYS, STAFF = map(int, sys.argv[1:] or (5000, 500))


def found_inn(token):
    return call(token, "POST", "/hotels", {
        "name": "Inn", "rooms": 1, "currency": "EUR", "time_zone": "UTC", "records_from": day(0),
    })["id"]


def make_statistics_stale(token):
    """Has Postgres take the tables to be small, as they are before a large hotel is entered."""
    run_sql(f"""
        insert into holiday (hotel_id, name, first_night, last_night)
          select '{found_inn(token)}', 'Feast', date '2000-01-01' + n, date '2000-01-01' + n
          from generate_series(1, 450) n;
        analyze holiday;
        """)


def check_large_copy(token):
    """Copies holidays of one night each, and staff of whom a tenth are owners."""
    source, target = found_inn(token), found_inn(token)
    run_sql(f"""
        insert into holiday (hotel_id, name, first_night, last_night)
          select '{source}', repeat('é', 100), date '1900-01-01' + n, date '1900-01-01' + n
          from generate_series(0, {HOLIDAYS - 1}) n;
        with hired as (insert into account (name) select 'staff' from generate_series(1, {STAFF}) returning id)
        insert into st_seat (tenant, who, role)
          select '{source}', id, case id % 10 when 0 then 'owner' else 'clerk' end from hired;
        """)
    assert timed(token, f"/hotels/{target}/copy", {"from": source}) == {
        "holidays_added": HOLIDAYS, "holidays_skipped": 0, "members_added": STAFF * 9 // 10,
    }
    assert timed(token, f"/hotels/{target}/copy", {"from": source}) == {
        "holidays_added": 0, "holidays_skipped": HOLIDAYS, "members_added": 0,
    }

    # All of them have left this one.
    deserted = found_inn(token)
    run_sql(f"""
        delete from holiday where hotel_id = '{source}';
        insert into departure select '{deserted}', who from st_seat where tenant = '{source}';
        """)
    assert timed(token, f"/hotels/{deserted}/copy", {"from": source})["members_added"] == 0


def check_opposite_copies(token):
    inns = [found_inn(token), found_inn(token)]
    with concurrent.futures.ThreadPoolExecutor(8) as owners:
        list(owners.map(
            lambda n: call(token, "POST", f"/hotels/{inns[n % 2]}/copy", {"from": inns[1 - n % 2]}), range(100)))
    check_no_deadlock()


with serving():
    token = sign_up("ann")
    check_opposite_copies(token)
    make_statistics_stale(token)
    check_large_copy(token)
