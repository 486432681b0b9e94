# Hotel Booking Pace

Forty days before a busy night, is being half full good news? This service answers that for a hotel's manager. It compares the rooms sold for each coming night with what similar nights had sold equally far ahead, flags the nights that are lagging, and forecasts how full each will be.

It's an HTTP service that keeps its data in Postgres. Clerks record stays and rooms out of service, managers record holidays and read the reports, and owners compare their hotels.

## Running it
You need Stet, and Postgres 14 or later. The example also uses curl, openssl and Python. Build the server, and start it with a token for its admin:

    stet build
    export ADMIN_TOKEN=$(openssl rand -hex 16)
    sh kit/bin/with-database tmp/main &

That starts a development database, unless DATABASE_URL names one, and the server creates its own tables. It won't start unless ADMIN_TOKEN has at least 16 bytes. HOST and PORT default to 127.0.0.1 and 8080, and HOSTS lists any names that the server is called by.

## A first report
Once the server prints `ready`, make an account for Ann in the same shell, and have her found a hotel of 10 rooms:

    api() { route=$1; shift; curl -s "127.0.0.1:8080$route" -H "Authorization: Bearer $TOKEN" "$@"; }
    field() { python3 -c "import json, sys; print(json.load(sys.stdin)['$1'])"; }

    TOKEN=$ADMIN_TOKEN
    ANN=$(api /accounts --json '{"name": "Ann"}' | field id)
    TOKEN=$(api /accounts/$ANN/token -X POST | field token)
    HOTEL=/hotels/$(api /hotels --json '{"name": "Harbor Inn", "rooms": 10, "currency": "EUR",
      "time_zone": "Europe/Lisbon", "records_from": "2025-01-01"}' | field id)

A hotel needs a past to be compared with, so it enters its old stays, with the days on which they were booked, changed and canceled. `records_from` is the first day on which every booking that it held is in the service. Here, seven Saturdays of last winter each sold eight rooms early, and one more on the day. Saturday 2027-02-13 has sold only five.

    sell() {  # Takes a number of rooms, then check_in, check_out and booked_on.
      for room in $(seq $1); do
        api $HOTEL/stays -o /dev/null --json '{"reference": "'$2/$4/$room'", "check_in": "'$2'",
          "check_out": "'$3'", "booked_on": "'$4'", "customer_type": "leisure", "rate": 100}'
      done
    }

    for night in 01-24 01-31 02-07 02-14 02-21 02-28 03-07; do
      sunday=$(python3 -c "from datetime import *; print(date.fromisoformat('2026-$night') + timedelta(1))")
      sell 8 2026-$night $sunday 2025-12-01
      sell 1 2026-$night $sunday 2026-$night
    done
    sell 5 2027-02-13 2027-02-14 2026-12-01

Now ask how that Saturday stood 40 days ahead:

    api "$HOTEL/pace?as_of=2027-01-04&from=2027-02-13&nights=1" | python3 -m json.tool

The reply has the hotel, a `summary`, and an item in `nights` for each night. This is that item, without its figures for each customer type:

    {
      "night": "2027-02-13", "lead_days": 40, "rooms_in_service": 10,
      "rooms_sold": 5, "occupancy": 50.0, "revenue": 500.0, "average_rate": 100.0,
      "last_year": {"rooms_sold": 8, "occupancy": 80.0, "revenue": 800.0, "average_rate": 100.0},
      "usual_rooms_sold": 8,
      "pace": "lagging",
      "forecast": {"usual_gain": 1, "rooms": 6, "occupancy": 60.0},
      "last_year_night": "2026-02-14",
      "similar_nights": ["2026-01-24", "2026-01-31", "2026-02-07", "2026-02-14", "2026-02-21",
        "2026-02-28", "2026-03-07"],
      "holiday": null
    }

With 40 days to go, the night has sold 5 of its 10 rooms. By that point last year's night had sold 8, and so had each of the seven `similar_nights`, which makes 8 the `usual_rooms_sold`. Five is far enough behind for its `pace` to be `lagging`. Those nights went on to gain one more room each, so the `forecast` is that it will end with 6 rooms sold, or 60% full.

## Reading a report
- **Lead time** is the number of days before a night. What had been sold at a lead time is what stood at the end of that day.
- **`as_of`** defaults to yesterday. `from` defaults to `as_of` if that's given, and to today if it isn't. Giving today as `as_of` shows today's bookings, but against whole past days, so a night can seem to lag until the day is over. One night's report is always as of today.
- **`occupancy`** is the rooms sold as a percentage of those in service, and **`average_rate`** is the revenue for each room sold.
- **`last_year`** is the night 52 weeks earlier, or `weeks_back`, at the same lead time. Holidays can move it, as described below, so `last_year_night` says which it is.
- **`similar_nights`** are, for an ordinary night, the past nights of the same weekday within three weeks of `weeks_back` earlier. If there are fewer than four, they're those of the last eight weeks. A night is left out, before they're counted, if it was a holiday, if the hotel was closed or had fewer than half as many rooms in service as on the night being judged, or if that lead time was before `records_from`. Smaller outages can still lower the usual figures.
- **`pace`** is `lagging` if a night is at least two rooms, and over 20%, short of `usual_rooms_sold`, the similar nights' median at that lead time, and has sold fewer than every one of them had. If it hasn't enough rooms left to reach that, it's measured against what it could reach. With fewer than four similar nights it's `unknown`, and an ordinary night has no forecast. A summary's `nights_not_judged` counts the `unknown` nights, even those with a forecast.
- **`forecast`** adds the median of what similar nights gained from that lead time on, net of cancellations, and stays between zero and the rooms in service.
- **A null** for rooms sold or revenue means that the records don't reach that night or that day. It isn't zero.

## Holidays
Record each year's holiday under the same name. Names match if they differ only in capitals, in white space at either end, or in how an accented letter is encoded. Any other difference makes another holiday. Each name is kept and shown as it was entered. Going on from the example above:

    api $HOTEL/holidays --json '{"name": "Easter", "first_night": "2026-04-03", "last_night": "2026-04-05"}'
    api $HOTEL/holidays --json '{"name": "Easter", "first_night": "2027-03-26", "last_night": "2027-03-28"}'
    sell 1 2026-04-04 2026-04-05 2026-03-01
    api "$HOTEL/pace?as_of=2027-01-04&from=2027-03-27&nights=1"

That night is now compared with last Easter's second night, which had sold no room this far ahead, and ended with one:

    "holiday": {"name": "Easter", "earlier": [{"night": "2026-04-04", "rooms_sold": 0, "final_rooms_sold": 1}]}

A night in no holiday is *ordinary*, and its `holiday` is null. A holiday night's *matches* are the nights in the same position in the hotel's earlier holidays with a matching name.
- **`earlier`** has its latest eight usable matches, oldest first, with their rooms at the same lead time and as of `as_of`. A match is usable if it's before `as_of`, the hotel was open with at least half as many rooms in service, and that lead time wasn't before `records_from`.
- **`similar_nights`** are those of `earlier` that share its weekday. It still takes four to judge its `pace`.
- **`forecast`** adds the median gain of all of `earlier`, whatever their weekday, even if there's only one. With none, it's forecast as an ordinary night would be.
- **`last_year_night`** is its match from 322 to 406 days earlier, usable or not, that's nearest to 364, whatever `weeks_back` is. Any other night goes back by `weeks_back`, and if that's a holiday, moves to the nearest ordinary night of that weekday within three weeks, if there is one. A tie goes to the earlier night.
- **`holidays`,** in a summary or a comparison, lists each holiday with a night in the report, in date order. Its `rooms_sold`, `last_year_rooms_sold` and `forecast_rooms` add up those nights, and each is null if any of its parts is.

## Routes
Each route takes a bearer token. At a hotel, a manager may do all that a clerk may, and an owner all that a manager may. `H` stands for `/hotels/:hotel`, and a field in brackets is optional.

| Who | Route | Body or query |
|-|-|-|
| Admin | `POST /accounts` | name |
| Admin | `POST /accounts/:id/token` | Ends the account's last token |
| Any account | `POST /hotels`, whose caller becomes its owner | name, rooms (up to 10,000), currency, time_zone, records_from |
| Any account | `GET /hotels`, which lists the caller's | |
| Any account | `GET /offers`: the `id` and `name` of each hotel that they've been offered | |
| Any account | `POST /offers/:hotel/acceptance`, which returns the hotel, or `DELETE /offers/:hotel` to decline | |
| Clerk | `GET H`, and `DELETE H/membership` to leave | |
| Clerk | `POST H/stays` | reference, check_in, check_out, customer_type, rate, [booked_on] |
| Clerk | `GET H/stays`, `GET H/stays/:id` | The list takes [reference] |
| Clerk | `POST H/stays/:id/changes` | [check_in, check_out, customer_type, rate, changed_on] |
| Clerk | `POST H/stays/:id/cancellation` | [canceled_on], or just `{}` |
| Clerk | `POST H/stays/:id/reinstatement` | [reinstated_on], or just `{}` |
| Clerk | `POST H/outages` | first_night, back_on, rooms, [reason] |
| Clerk | `GET H/outages`, `PATCH` or `DELETE H/outages/:id` | |
| Manager | `POST H/stays/:id/void` | `{}` |
| Manager | `POST H/holidays` | name, first_night, last_night |
| Manager | `GET H/holidays`, latest first, and `PATCH` or `DELETE H/holidays/:id` | |
| Manager | `GET H/pace`: each coming night, and a summary | [as_of, from, nights (90, up to 100), weeks_back (52, from 46 to 58)] |
| Manager | `GET H/nights/:date`: one night at each lead time | [customer_type, max_lead_days (90, up to 730), weeks_back] |
| Owner | `GET /comparison`: the summary of each hotel that they own | As for `pace` |
| Owner | `PATCH H` | Any of the hotel's fields |
| Owner | `GET H/members`, `PUT` or `DELETE H/members/:account` | role: clerk, manager or owner |
| Owner | `GET H/offers`: each `account` that has an offer | |
| Owner of both | `POST H/copy`, which adds another hotel's holidays and staff | from: that hotel's id |

A stay is one room at a nightly `rate`, and its `customer_type` is leisure, business, group or other. An event's day is today at the hotel, unless an earlier one is given. Lists take `limit`, and `after` from the last page's `next`. A report or a list refuses a query name that it doesn't take with 400, the `code` `unknown_name` and that name as `field`, once the token and the role have been checked. Other routes ignore their query. A write can be retried safely under an `idempotency-key` header. `GET /healthz` needs no token.

Voiding marks a stay as entered by mistake. It then counts in no report, at any lead time or `as_of`, and its reference is free for a new stay. It's still shown and listed, with its history and `voided_on`, but any further event gets 409 `voided`.

A holiday has a `name` of 1 to 100 characters, and covers 1 to 31 nights, past or coming. A write that would put a night in two of a hotel's holidays gets 409 `holiday_overlap`.

Giving the role of owner to an account that isn't one only makes an offer (202), and the account keeps the role that it has until it accepts. To withdraw an offer, give the account a lower role or remove it.

## Setting a hotel up from another
`POST H/copy` adds the holidays and staff of the hotel `from` to `H`, all at once or not at all. Nothing else is copied, and the hotels aren't linked afterwards.
- **Each holiday** is added with the same name and nights, and an id of its own. One that shares a night with a holiday of `H` is skipped whole.
- **Each clerk and manager** gets the same role, and **each other owner** gets an offer of ownership from the caller. An account that already has a role or an offer at `H` is left as it is.
- **Anyone who has left `H`,** or whom an owner has removed there, gets no role or offer, even if they only had an offer. An owner can still give them either by `PUT`. Declining an offer isn't leaving.

It answers 200 with the counts `holidays_added`, `holidays_skipped` and `members_added`, which leaves out the offers. `H` is checked first, and then `from`: 404 if the caller has no role there, and 403 if they aren't an owner. It's 400 if `from` is missing, or is `H`.

## Known limits
- Until a hotel's old stays are entered, the nights since its `records_from` seem to have been empty, so it's `on_pace`.
- A `check_in` long before the booking is accepted, so a mistyped year adds a room to past nights.
- Holidays are matched by position, so one that begins a night earlier than last year's shifts all of its matches.
- A new currency relabels past revenue, and doesn't convert it.
- A hotel can't be deleted, and any owner can remove its founder.
- Reports at a new hotel are slower until Postgres analyzes its rows, which `analyze stay, stay_version` does at once.
- During the largest copy, writes at its two hotels can get 503, and other hotels' requests can wait.
- A change to a stay with 300,000 versions can get 500, though a void works.
- A report can get 503 at a hotel that has a holiday on every date, each with a long accented name.

NOTES.md has the rules that must always hold, and the smaller ones that this page leaves out.

## What's proved, and what's only tested
The reports' arithmetic and rules are proved for every input, against src/ledger.stet, which says what each figure should be in terms of a hotel's stays, outages and holidays. So are the rules for a stay's history, and some of those for roles. Whatever reads a request, writes JSON or talks to the database is only tested. `stet prove` checks the proofs, and `stet test --scripts` runs the tests.

### Proved
These hold for what the pace report, the comparison and one night's report return, provided that the database gave them the right rows:
- Rooms sold and revenue count each stay once on each of its nights, and never on its checkout day, by the terms that stood at the end of the day in question. That holds for the total and each customer type, this year and last, at every lead time and any `weeks_back`. Holidays play no part in a night's own figures.
- Rooms in service are the hotel's rooms less that night's outages. Occupancy and average rate are rounded to the nearest, with halves up.
- Rooms sold and revenue are null just when their night or their day is before `records_from`, or that day is still to come. Occupancy and average rate are null then too. Otherwise occupancy is only null with no room in service, and average rate with none sold.
- `last_year_night`, `holiday` and `similar_nights` are exactly those described above. So a holiday night's `pace` is only judged against holidays with a matching name, and an ordinary night's only against ordinary nights. Which names match is left to Stet's Unicode library, and is only tested.
- No night is judged or forecast by a past night that had fewer than half as many rooms in service, and `earlier` has none.
- A night's `usual_rooms_sold` is the median of what its similar nights had sold, and its `usual_gain` is the median gain of the nights that its forecast goes by. A median is the middle value, or halfway between the middle two, rounded down.
- A night is lagging exactly by the rule above. So it never is against fewer than four different past nights of its weekday, or if it's full, or if one of those nights had sold as few at that lead time.
- A forecast is the rooms sold plus the usual gain, held between zero and the rooms in service.
- A pace report has each night that was asked for, in order. A summary adds up those nights, in all and for each holiday, and lists just the lagging ones.
- The hotels on a page of a comparison are all as of the same day.
- Without `as_of`, a pace report or a comparison is as of a day that has ended at each hotel that it shows.

These are proved too:
- A change, a cancellation or a reinstatement leaves a stay as it was on every day before the event's date. A clerk may give an earlier date than today, so past reports can still change.
- No booking, change or reinstatement has a stay check out before it was booked.
- A change that alters nothing adds nothing to a stay's history.
- The check of a caller's role passes just if the role that it looked up for them is high enough. So a clerk never passes as a manager, or a manager as an owner.
- A copy's caller has passed that check as an owner of each of its two hotels. What's then copied, and in which direction, is only tested.
- Apart from a hotel's founder, an account only becomes an owner as it answers its own offer from that hotel. It's only tested that the answer has to be an acceptance, and that the offer has to be one that still stands.
- No list reads a page, and no report reads a stay, until the request has passed the check for unknown query names. What that refuses, and which names each route takes, is only tested (src/queries.tests).

### Where the proofs stop
The rest of each job is only tested.
- The proofs of reports begin once the rows are loaded. They assume that those are the right hotel's details, holidays, outages and stays, as they were saved. None that the report needs may be missing or repeated, and no stay may be a voided one.
- They end before the JSON is written, and take the query string as already read.
- They're about reports that succeed. One that hadn't loaded a night that it needs would fail with 500.
- They don't say what today is at a hotel, that one night's report is as of today, or which hotels a comparison lists.
- The rules for a stay's history are proved before it's saved, and don't cover reading the request.
- The rules for roles don't cover looking a role up in the database, or which hotel and role each route asks for.

### Checked by the database
On every write, it checks that a stay's versions never overlap and are never rewritten, no two of a hotel's stays share a reference unless one is voided, no night has more rooms out of service than the hotel has, no night is in two of its holidays, a hotel keeps an owner, and every offer's maker is an owner.

### Only tested
- Recording, saving and loading rows, and writing JSON, are tested by a replay of random requests (src/replay.tests). Whole pace reports, a comparison's items and one night's reports are compared byte for byte with a separate model (src/model.tests), for two hotels and several values of `weeks_back`, with and without holidays.
- Voided stays count in no report. The replay voids some of its stays, and never tells the model of them. test/full_hotel.py has a report run out of memory, and work again once the stays are voided.
- Time zones, signing in, and who may use each route are tested by calling the server.
- Offers are tested by comparing random changes of staff with a model (src/hotels.tests), and by racing an acceptance against the other ways in which its offer can end.
- Copies are tested by trying the roles and offers at one hotel against those at the other (src/copies.tests), and against a model that remembers who has gone (src/hotels.tests). A copy is raced against other copies and writes, and has to be whole or absent after simulated crashes and lost replies. test/large_copy.py checks that copies in opposite directions don't deadlock.
- A comparison still succeeds if one of its hotels changes, or changes hands, while it's being made (src/reports/comparison.tests).
- Booking, showing, finding, changing, canceling, reinstating or voiding a stay reads only a few rows, however many its hotel has, and even if Postgres hasn't analyzed it (test/new_hotel.py, and slow/new_hotel.sh for hotels of 100,000).
- Hotels are kept apart (src/access.tests). One scene is played with and without another hotel's booking, outage and holiday, and an outsider has to be sent the same bytes by the routes for hotels, members, offers, stays, outages and holidays. The reports are too slow for that search, so each is compared before and after another hotel's business. Nothing checks how long a reply takes.

## How long it takes
These times are from one run on a machine with four cores, at hotels that are full every night. test/full_hotel.py measures the smaller hotel, and slow/largest_hotel.sh the larger. Runs can differ by a fifth or so.

| A pace report of | 500 rooms | 10,000 rooms |
|-|-|-|
| 100 ordinary nights | 0.2 s | 4 s, and 400 MB |
| 100 holiday nights, each with eight matches | 0.8 s | 15 s, and 1.3 GB |
| 50 one-night holidays, whose 400 matches are scattered, so that each takes its own query | 4 s | 52 s |

The largest copy, of 10,000 staff and a holiday on every date (401,767), took 41 s (slow/largest_copy.sh).

## Upgrading an older installation
The server brings its tables up to date as it starts. First stop any build from before it recorded who has left a hotel, since that can't work with the new tables. Those who left or were removed under such a build aren't known, so a copy can still bring them back.
