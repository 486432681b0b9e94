# Reviews

## 2027-01-07, at 7e9ffe0
**One bug was found, and it's one of speed.** No wrong figure or lost data was seen. This review looked where the one below didn't, on the built server with Postgres 15 at its default settings.

### Bug: entering a new hotel's old stays takes quadratic time, if the database already holds much more
- **Input.** The database has 17 hotels with 3 million stays (4 million versions), loaded by SQL and analyzed. Then found a hotel of 400 rooms, and enter its old stays as README.md says, from four clients: 100,000 stays of one to four nights, over 800 days. Change every third one's rate, and cancel every fourth.
- **The right answer.** Each 5,000 stays take about 16 s, and all of them 5.5 minutes, since a stay's event has nothing to do with the hotel's other stays. That's what the same requests took when `analyze stay, stay_version` was run by hand after the first 5,000. Nothing tells an operator to do that.
- **What it did.** The first 5,000 took 22 s, those from 45,000 on took 85 s, and the last took 137 s: **29 minutes in all.** Postgres never analyzed the table by itself meanwhile. Afterwards a cancellation took 53 ms, and 2.5 ms once it was analyzed. Every request succeeded.
- **To see it quickly,** load 15 hotels of 100,000 stays by SQL, analyze, and load one more. A change, a cancellation or a void takes 50 ms there, and 2 or 3 ms at the others. With 50 holidays, such a hotel's pace report took 2.4 s, and 0.55 s once analyzed. The first hotel in an empty database isn't affected.

### What else was tried
- **Upgrades.** Databases of 1,500 stays from the builds at d811462 and 1319f35 were each opened by three new servers at once. Stays, their order, owners and idempotency keys were kept, and nights differed only in `pace`, whose rule has changed since. The old builds then refused to start.
- **Losing the database.** Two servers had their connections cut 124 times during 2,200 writes, which were retried under keys at either server. Each was saved exactly once.
- **Two servers at once.** 150 rounds raced outages against a shrinking hotel, overlapping holidays, one reference twice, and two changes to a stay. No rule broke, and no change was lost.
- **Many reports at once.** 100 pace reports of 400 rooms, and 40 comparisons of 16 such hotels, all succeeded. So did 16 of an overfull hotel of 4,000 rooms. Of 32 of those, four got 503, and another hotel's booking waited 8 s.
- **Input.** Nulls, duplicate keys and ids in a PATCH, another hotel's rows under one's own path, cursors that were altered or from another list, paging under an English collation, 40 stalled bodies, and 30,000 outages.

### For the owner to decide
README.md or NOTES.md allows each of these, or doesn't say. Each was seen, and could hurt someone. The likeliest are first.
1. **A renovation last year hides a lagging night.** With 38 of 40 rooms out for last year's season, a night with 3 sold has a usual 2, `on_pace` and a forecast of 3. With all 40 out, it goes by recent weeks, and has a usual 20, `lagging` and a forecast of 13. Should a night that was mostly closed count as similar?
2. **Until its old stays are entered, a hotel is on pace.** With `records_from` four years ago and no past stays yet, a night with 1 sold has seven similar nights, a usual 0, `on_pace` and a forecast of 1. Should it be `unknown` if they all ended empty?
3. **A report ignores a parameter that it doesn't take,** though a body gets 400 for one. `pace?customer_type=group` counts everyone, and `nights/:date?as_of=…` is as of today, although the other report takes each. `pace?asof=…` is as of yesterday. Should those get 400?
4. **A mistyped year in `check_in` is accepted.** Booked on 2027-01-07, a stay from 2026-01-12 to 2027-01-13 got 201, and added a room and its rate to the `latest` of last September. Should a stay that began long before it was booked be refused?
5. **A hotel that was founded by mistake stays for good.** It can't be deleted, and its only owner can't leave (409). It's in each of their comparisons, and with a time zone further west, set all their `as_of` back a day. Should an empty hotel be removable?
6. **A holiday that begins a night earlier than last year's shifts its matches.** After a one-night Fair with 30 sold, this year's eve is compared with those 30, and the Fair's own night with an ordinary one that had 0. Is going by position right for that?
7. **A new currency relabels the past.** After a change from EUR to JPY, a revenue of 100 is still 100. Should that be refused once there are stays?
8. **Any owner can remove the founder,** at once after accepting an offer, and the founder then gets 404. Should that take the founder's consent?

## 2027-01-07, at e2d2d14
**No bug was found.** All of this was tried on the built server, with Postgres 15.
- **Reports.** A new model, written from README.md, agreed on 22,620 nights and 480 single nights' reports, at 60 random hotels with changes, cancellations, voids, outages, and entered or copied holidays.
- **Input.** The ends of each range, odd text, ids and rates, paging through tied names, and today's date in every time zone.
- **Callers.** Strangers, clerks, replaced tokens, and repeats under a key, also after leaving the hotel. 19,200 mixed requests from 16 clients, with copies and changes of staff, gave no 5xx and no deadlock.
- **A crash.** A server was killed during a copy and 2,000 bookings. It lost no booking that it had answered, left none of the copy, and the retries added each once.
- **Size,** with most rows loaded by SQL. A full hotel of 10,000 rooms, with one-night stays of four versions each, took 14 s for a pace report. A comparison of 20 full hotels of that size, with two-night stays, took 55 s. A stay mistyped to end in 2072 slowed the report with 400 scattered matches from 29 s to 34 s, even once it was voided.

### For the owner to decide
README.md or NOTES.md allows each of these, or it takes input that no real hotel has. Each was seen, and could hurt someone. The likeliest are first.
1. **A second copy gives a removed member their access back.** Ann copies Harbor to Lodge, removes the manager Bo at Lodge, and later copies again, as she might for next year's holidays. Bo can read Lodge's reports again, and the reply only says `members_added: 1`. Should a copy leave out those who were removed, or name those that it adds?
2. **A clerk can rewrite past figures, and nothing says who did it or when.** A clerk canceled a stay that had been slept, with `canceled_on` set to its `booked_on`. It left the reports at every `as_of`, as after a void, which takes a manager. Should that take a manager too, or be recorded?
3. **A holiday loses its earlier years to a name that looks the same.** "Páscoa" with á as one character in 2026, and as a and an accent in 2027, has `earlier: []`, and is compared with an ordinary night. Should names be normalized and trimmed?
4. **A new rate reprices the nights already slept.** Changing a finished stay from 100 to 50 changed its nights' `latest` revenue to 50. So a clerk who records a new rate for the rest of a stay changes past revenue too. Should that be refused or warned of?
5. **A mistyped account id gives a stranger the role at once,** since ids are consecutive and the reply and the list of members show no name. A copy then gives them the role at a second hotel. Should those show the account's name?
6. **A long copy can stall every hotel.** During the largest copy in README.md (401,767 holidays and 10,000 staff, 31 s here), 20 bookings were sent to `from`. NOTES.md says that they wait, but all got 503 and weren't saved. Another owner's `GET H` and booking, at an unrelated hotel, each took 29.5 s. No real hotel has that many holidays, but any account could enter them. Should there be a limit on them?
7. **Moving a hotel's time zone back to yesterday hides today's bookings,** and canceling one gets 409 `out_of_order`, until that day comes again.
8. **A stay can have too many versions to change.** With 300,000, a change got 500, though it could still be shown, listed and voided. With 100,000 it worked. NOTES.md allows any number.

NOTES.md's open question also stands: a copy only offers ownership to the other owners of `from`, where the ticket gives everyone the same role.
