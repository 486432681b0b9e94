#!/usr/bin/env python3
"""Runs the built server on a hotel that's always full, with busy clerks and the largest reports.

Takes the name of one of SIZES, and needs what harness.py does.
"""
import concurrent.futures
import sys
import time
import urllib.error

from harness import TODAY, call, check_no_deadlock, day, run_sql, serving, sign_up, timed

# The hotel's rooms, and then how many long stays, of how many versions each, are too much for a report.
SIZES = {"usual": (500, 100, 2000), "largest": (10_000, 1, 300_000)}
ROOMS, LONG_STAYS, VERSIONS = SIZES[sys.argv[1] if len(sys.argv) > 1 else "usual"]


def fill_part(hotel, first, last):
    """Sells every room on those nights, in stays of two nights. Even rooms are booked 120 days
    ahead and repriced later, and odd ones are booked 10 days ahead."""
    run_sql(f"""
        create temp table planned as
          select ({first} + 2000) * {ROOMS} + row_number() over () as id, room, date '{TODAY}' + start as check_in,
            date '{TODAY}' + start - case room % 2 when 0 then 120 else 10 end as booked_on
          from generate_series({first}, {last}, 2) start, generate_series(1, {ROOMS}) room;
        delete from planned where booked_on > '{TODAY}';
        insert into stay (hotel_id, id, reference) select '{hotel}', id, 'OLD-' || id from planned;
        insert into stay_version
          select '{hotel}', id, 0, booked_on, case room % 2 when 0 then booked_on + 5 end,
            check_in, check_in + 2, 'leisure', 90 + 10 * (room % 2) from planned;
        insert into stay_version
          select '{hotel}', id, 1, booked_on + 5, null, check_in, check_in + 2, 'leisure', 100
          from planned where room % 2 = 0;
        """)


def fill(hotel, first, last):
    """The database checks each row, which is slow, so this fills several parts at once."""
    with concurrent.futures.ThreadPoolExecutor(4) as pool:
        list(pool.map(lambda start: fill_part(hotel, start, min(start + 49, last)), range(first, last + 1, 50)))
    run_sql("analyze stay, stay_version")


def check_reports(token, path):
    report = timed(token, f"{path}/pace?as_of={day(0)}&nights=100")
    tonight, later = report["nights"][0], report["nights"][40]
    assert tonight["occupancy"] == 100 and tonight["average_rate"] == 100, tonight
    assert later["occupancy"] == later["last_year"]["occupancy"] == 50, later
    assert later["forecast"] == {"usual_gain": ROOMS // 2, "rooms": ROOMS, "occupancy": 100}, later
    assert report["summary"]["lagging_nights"] == []

    comparison = timed(token, f"/comparison?as_of={day(0)}&nights=100")
    assert comparison["items"][0]["summary"] == report["summary"]

    curve = timed(token, f"{path}/nights/{day(0)}?max_lead_days=730")
    sold = [curve["leads"][lead]["this_year"]["rooms_sold"] for lead in (10, 11, 120, 121)]
    assert sold == [ROOMS, ROOMS // 2, ROOMS // 2, 0], sold


def check_holidays(token, hotel):
    """Makes each night of the report a holiday, with eight matches that it wouldn't otherwise load."""
    path, query = f"/hotels/{hotel}", f"as_of={day(0)}&nights=100"
    before = call(token, "GET", f"{path}/pace?{query}")
    fill(hotel, -1200, -401)
    for start in [0, *range(-1200, -400, 100)]:
        for offset in range(0, 100, 25):
            call(token, "POST", f"{path}/holidays", {
                "name": f"Fair {offset}", "first_night": day(start + offset),
                "last_night": day(start + offset + 24),
            })

    report = timed(token, f"{path}/pace?{query}")
    assert report["nights"][40]["holiday"] == {"name": "Fair 25", "earlier": [
        {"night": day(start + 40), "rooms_sold": ROOMS // 2, "final_rooms_sold": ROOMS}
        for start in range(-1200, -400, 100)
    ]}, report["nights"][40]
    for figure in ("rooms_sold", "revenue"):
        assert [night[figure] for night in report["nights"]] == [night[figure] for night in before["nights"]]

    # A late booking comes 10 days before a stay's first night, and so 11 before its second.
    for lead, night in enumerate(report["nights"]):
        gain = 0 if lead <= 11 else ROOMS // 2
        assert night["forecast"] == {"usual_gain": gain, "rooms": ROOMS, "occupancy": 100}, night

    assert [holiday["forecast_rooms"] for holiday in report["summary"]["holidays"]] == [25 * ROOMS] * 4
    assert timed(token, f"/comparison?{query}")["items"][0]["summary"] == report["summary"]
    assert timed(token, f"{path}/nights/{day(99)}?max_lead_days=730")["last_year_night"] == day(99 - 364)


def check_scattered_holidays(token, hotel):
    """Has 400 matches of which no two are on consecutive nights, so that each takes its own query."""
    path, years = f"/hotels/{hotel}", range(-1200, -400, 100)
    run_sql("delete from holiday")
    for lead in range(50):
        for night in [day(lead), *(day(start + 2 * lead) for start in years)]:
            call(token, "POST", f"{path}/holidays", {"name": f"Feast {lead}", "first_night": night, "last_night": night})

    report = timed(token, f"{path}/pace?as_of={day(0)}&nights=50")
    for lead, night in enumerate(report["nights"]):
        sold = ROOMS if lead <= 10 else ROOMS // 2
        assert night["holiday"]["earlier"] == [
            {"night": day(start + 2 * lead), "rooms_sold": sold, "final_rooms_sold": ROOMS} for start in years
        ], night


def check_busy_clerks(token, path):
    def book_and_change(number):
        stay = call(token, "POST", f"{path}/stays", {
            "reference": f"NEW-{number}", "check_in": day(200), "check_out": day(201),
            "customer_type": "group", "rate": 1,
        })
        call(token, "POST", f"{path}/stays/{stay['id']}/changes", {"rate": 1_000_000_000})

    started = time.monotonic()
    with concurrent.futures.ThreadPoolExecutor(8) as clerks:
        list(clerks.map(book_and_change, range(400)))
    print(f"{time.monotonic() - started:.2f} s for 800 writes by 8 clerks")

    latest = call(token, "GET", f"{path}/nights/{day(200)}")["latest"]
    assert (latest["rooms_sold"], latest["revenue"]) == (400, 400_000_000_000), latest
    assert len(timed(token, f"{path}/stays")["items"]) == 100


def check_voiding(token, hotel):
    """Adds stays of 650 nights, with too many versions for a pace report, and voids them."""
    path, query = f"/hotels/{hotel}", f"as_of={day(0)}&nights=100"
    before = call(token, "GET", f"{path}/pace?{query}")
    run_sql(f"""
        insert into stay (hotel_id, id, reference)
          select '{hotel}', -n, 'LONG-' || n from generate_series(1, {LONG_STAYS}) n;
        insert into stay_version
          select '{hotel}', -n, number, '{day(-600)}',
            case when number < {VERSIONS - 1} then date '{day(-600)}' end,
            '{day(-500)}', '{day(150)}', 'group', number
          from generate_series(1, {LONG_STAYS}) n, generate_series(0, {VERSIONS - 1}) number;
        """)
    try:
        call(token, "GET", f"{path}/pace?{query}")
        sys.exit("the report no longer runs out of memory, so this needs more versions")
    except urllib.error.HTTPError as refusal:
        assert refusal.code == 507, refusal

    for n in range(1, LONG_STAYS + 1):
        assert len(call(token, "POST", f"{path}/stays/{-n}/void", {})["history"]) == VERSIONS

    assert timed(token, f"{path}/pace?{query}") == before
    assert timed(token, f"/comparison?{query}")["items"][0]["summary"] == before["summary"]


with serving():
    token = sign_up("ann")
    hotel = call(token, "POST", "/hotels", {
        "name": "Grand", "rooms": ROOMS, "currency": "EUR", "time_zone": "UTC",
        "records_from": day(-1400),
    })["id"]

    fill(hotel, -400, 110)
    check_reports(token, f"/hotels/{hotel}")
    check_busy_clerks(token, f"/hotels/{hotel}")
    check_voiding(token, hotel)
    check_holidays(token, hotel)
    check_scattered_holidays(token, hotel)
    check_no_deadlock()
