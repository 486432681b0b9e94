# Reviews

## 2027-01-07, at e2d2d14
**No bug was found.** All of this was tried on the built server, with Postgres 15.
- **Reports.** A new model, written from README.md, agreed on 22,620 nights and 480 single nights' reports, at 60 random hotels with changes, cancellations, voids, outages, and entered or copied holidays.
- **Input.** The ends of each range, odd text, ids and rates, paging through tied names, and today's date in every time zone.
- **Callers.** Strangers, clerks, replaced tokens, and repeats under a key, also after leaving the hotel. 19,200 mixed requests from 16 clients, with copies and changes of staff, gave no 5xx and no deadlock.
- **A crash.** A server was killed during a copy and 2,000 bookings. It lost no booking that it had answered, left none of the copy, and the retries added each once.
- **Size,** with most rows loaded by SQL. A full hotel of 10,000 rooms, with one-night stays of four versions each, took 14 s for a pace report. A comparison of 20 full hotels of that size, with two-night stays, took 55 s. A stay mistyped to end in 2072 slowed the report with 400 scattered matches from 29 s to 34 s, even once it was voided.

### For the owner to decide
README.md or NOTES.md allows each of these, or it takes input that no real hotel has. Each was seen, and could hurt someone. The likeliest are first.
1. **A second copy gives a removed member their access back.** Ann copies Harbor to Lodge, removes the manager Bo at Lodge, and later copies again, as she might for next year's holidays. Bo can read Lodge's reports again, and the reply only says `members_added: 1`. Should a copy leave out those who were removed, or name those that it adds?
2. **A clerk can rewrite past figures, and nothing says who did it or when.** A clerk canceled a stay that had been slept, with `canceled_on` set to its `booked_on`. It left the reports at every `as_of`, as after a void, which takes a manager. Should that take a manager too, or be recorded?
3. **A holiday loses its earlier years to a name that looks the same.** "Páscoa" with á as one character in 2026, and as a and an accent in 2027, has `earlier: []`, and is compared with an ordinary night. Should names be normalized and trimmed?
4. **A new rate reprices the nights already slept.** Changing a finished stay from 100 to 50 changed its nights' `latest` revenue to 50. So a clerk who records a new rate for the rest of a stay changes past revenue too. Should that be refused or warned of?
5. **A mistyped account id gives a stranger the role at once,** since ids are consecutive and the reply and the list of members show no name. A copy then gives them the role at a second hotel. Should those show the account's name?
6. **A long copy can stall every hotel.** During the largest copy in README.md (401,767 holidays and 10,000 staff, 31 s here), 20 bookings were sent to `from`. NOTES.md says that they wait, but all got 503 and weren't saved. Another owner's `GET H` and booking, at an unrelated hotel, each took 29.5 s. No real hotel has that many holidays, but any account could enter them. Should there be a limit on them?
7. **Moving a hotel's time zone back to yesterday hides today's bookings,** and canceling one gets 409 `out_of_order`, until that day comes again.
8. **A stay can have too many versions to change.** With 300,000, a change got 500, though it could still be shown, listed and voided. With 100,000 it worked. NOTES.md allows any number.

NOTES.md's open question also stands: a copy only offers ownership to the other owners of `from`, where the ticket gives everyone the same role.
