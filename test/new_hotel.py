#!/usr/bin/env python3
"""Checks that the work for one stay doesn't grow with its hotel, even if Postgres's statistics are
from before the hotel was founded. It counts the rows that Postgres reads, which a busy machine
doesn't change, and only prints the times.

Takes the number of stays at a hotel, and needs what harness.py does.
"""
import sys
import time

from harness import call, day, run_sql, serving, sign_up

STAYS = int(sys.argv[1]) if len(sys.argv) > 1 else 5000
ROUNDS = 12  # Postgres may change a statement's plan once it has run five times.
MOST_ROWS_PER_REQUEST = 20


def add_hotels(name, count, stays):
    """Returns the first one's id. The rules would take minutes to check, so they're left out."""
    run_sql(f"""
        begin;
        create temp table new as select 'tenant:' || md5('{name}' || n) as id from generate_series(1, {count}) n;
        insert into st_seat (tenant, who, role) select id, '2', 'owner' from new;
        insert into hotel select id, '{name}', 400, 'EUR', 'UTC', '{day(-900)}' from new;
        insert into stay (hotel_id, reference) select id, 'OLD-' || n from new, generate_series(1, {stays}) n;
        alter table stay_version disable trigger user;
        insert into stay_version
          select hotel_id, id, 0, '{day(-900)}', null, check_in, check_in + 1 + (id / 800 % 4)::int, 'leisure', 100
          from stay, lateral (select date '{day(-800)}' + (id % 800)::int as check_in) night
          where hotel_id in (select id from new);
        alter table stay_version enable trigger user;
        commit;
        """)
    return run_sql(f"select 'tenant:' || md5('{name}1')").strip()


def rows_read():
    """A connection may only report what it has read as it ends, so stop the server first."""
    others = "select 1 from pg_stat_activity where datname = current_database() and usename = user and pid <> pg_backend_pid()"
    deadline = time.monotonic() + 60
    while run_sql(others):
        assert time.monotonic() < deadline, "the server's connections haven't ended"
        time.sleep(0.1)
    time.sleep(0.5)  # Postgres 14 passes the counts through another process.
    return int(run_sql("""
        select (select sum(seq_tup_read) from pg_stat_user_tables where relname in ('stay', 'stay_version'))
          + (select sum(idx_tup_read) from pg_stat_user_indexes where relname in ('stay', 'stay_version'))
        """))


def requests_about(stay, reference):
    """One for each route that's about a single stay. The void frees its reference to be booked again."""
    return [
        ("GET", f"/{stay}", None),
        ("GET", f"?reference={reference}", None),
        ("GET", "?limit=1", None),
        ("POST", f"/{stay}/changes", {"rate": 90}),
        ("POST", f"/{stay}/cancellation", {}),
        ("POST", f"/{stay}/reinstatement", {}),
        ("POST", f"/{stay}/void", {}),
        ("POST", "", {"reference": reference, "check_in": day(1), "check_out": day(2), "customer_type": "group", "rate": 1}),
    ]


def check_stays(token, hotel, which):
    stays = run_sql(f"""
        select id, reference from stay where hotel_id = '{hotel}' and voided_on is null
        order by entered_at desc limit {ROUNDS}
        """)
    requests = [request for stay in stays.split() for request in requests_about(*stay.split("|"))]
    before = rows_read()
    with serving():
        started = time.monotonic()
        for method, path, body in requests:
            call(token, method, f"/hotels/{hotel}/stays{path}", body)
        seconds = time.monotonic() - started

    rows = (rows_read() - before) / len(requests)
    print(f"{1000 * seconds / len(requests):.1f} ms and {rows:.1f} rows for each request at {which}")
    assert 1 <= rows <= MOST_ROWS_PER_REQUEST, f"{rows:.1f} rows for each request at {which}"


with serving():
    token = sign_up("ann")

run_sql("alter table stay set (autovacuum_enabled = off); alter table stay_version set (autovacuum_enabled = off)")
check_stays(token, add_hotels("first", 1, STAYS), "the first hotel, with no statistics")

# Each adds some hotels to those that the statistics have, and then one that they lack.
for name, count, stays in [("a large one", 1, STAYS), ("15 more", 15, STAYS), ("many tiny ones", STAYS // 2, 2)]:
    old = add_hotels(f"known beside {name}", 1, STAYS)
    add_hotels(name, count, stays)
    run_sql("analyze stay, stay_version")
    check_stays(token, old, f"an old hotel beside {name}")
    check_stays(token, add_hotels(f"new beside {name}", 1, STAYS), f"a new hotel beside {name}")
