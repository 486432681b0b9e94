# Notes

## Open questions
None.

## What must always hold
1. A stay counts once for each of its nights, and never for its checkout day, however often it was changed.
2. A booking that's changed or canceled still counts, as it stood, at the lead times before that happened. Only a voided stay doesn't: every report is as if it had never been entered.
3. A night is only called lagging or on pace against at least four past nights of its weekday: those of the same holiday for a holiday night, and ordinary ones for an ordinary night. No verdict or forecast goes by a past night that had fewer than half as many rooms in service, and a full night is never lagging.
4. A forecast is the rooms sold plus what similar nights usually gained, or for a holiday night, what its `earlier` nights did, if it has any. It's never below zero, or above the rooms in service.
5. A pace report or comparison without `as_of` is as of a day that has ended at each of its hotels.
6. No night has more rooms out of service than the hotel has, or is in two of its holidays.
7. Nobody sees or changes a hotel that they don't work for, and clerks don't see its reports. No id, count, order, refusal or other hotel's report tells them about its business, and an offer reveals only its id and name.
8. Nobody becomes an owner except by founding the hotel or accepting a standing offer.
9. A copy happens whole or not at all, and repeating it adds nothing. It changes nothing at `from`, never alters or removes what the hotel already had, and never brings back someone who has left the hotel or been removed from it.
10. A report or a list never answers 200 to a query name that it doesn't take.

## Other rules
These are the ones that neither SPEC.md nor README.md gives.

### Stays
- A reference is 1 to 64 ASCII characters with no spaces, and is kept in capitals. A canceled stay keeps its own until it's voided.
- Dates are from 1900 to 2999. A rate has at most two decimal places, and is from 0 to 1,000,000,000.
- A stay's events are recorded in order: none can be dated in the future, or before the last one. To correct a wrong date, void the stay and enter it again.
- The service doesn't keep who recorded an event, even one that's dated in the past.
- A booking doesn't count on the day of its cancellation, so one that's made and canceled on the same day never counts.
- A change or a cancellation applies to all of a stay's nights, even those already slept. Record an early departure as a change of `check_out`, and a no-show as a cancellation. To keep the old rate for nights already slept, end the stay early and enter the rest as another, which then counts as a late booking.
- A change that alters nothing is checked like any other, and then answers 200. It doesn't count as the stay's last event.
- A void is dated today at the hotel, and can't be undone.
- Overbooking is recorded and not refused, so occupancy can pass 100.
- A stay may have any number of versions. A pace report needs memory for each on each of its nights, and gets 507 past 2 GiB, as does its page of a comparison. Voiding those stays ends that.

### Hotels, outages and holidays
- Outages, holidays and a hotel's details have no history, so a correction applies to earlier reports too. For a new wing, raise `rooms`, and record the new ones as out of service until they open.
- If a new time zone takes a hotel back to yesterday, what it recorded today is left out of reports, and those stays can't be changed, until that day comes again.
- A holiday's `last_night` is one of its nights, but an outage's `back_on` isn't.
- Capitals in a holiday's name follow Unicode's default rules. So ß matches SS, but the Turkish ı and İ don't match I and i.

### Reports
- A pace report starts no earlier than its `as_of`, which can't be in the future. So without `as_of`, `from` may be yesterday. A past night's final figures are the `latest` of its own report.
- Each customer type is judged against its own rooms on the similar nights. Forecasts are for the whole hotel.
- Two nights can have the same last year's night, and a summary then counts it for each.
- A summary's forecast is null if any of its nights has none. It has an item for each holiday in the report, even if two have the same name.
- A comparison lists hotels by name, up to 20 on a page, and its today is the latest date that all of them have reached. One that its owner loses meanwhile is left out. Currencies aren't converted.

### Staff and copies
- An owner may make any account a clerk or a manager at once. Anyone but the last owner may leave, and an offer doesn't count as an owner.
- The admin has no access to a hotel without a role there, but can issue any account's token.
- Account ids are handed out in order, and giving a role to one that isn't in use gets 404. So an owner can tell how many accounts there are, but not where anyone works.
- An account has at most one offer from a hotel, and a new one replaces it, maker and all. It ends when it's answered, withdrawn, or its maker stops being an owner. It still stands if the account leaves by itself.
- That an account left a hotel, or was removed, is kept for good. So if an owner then offers it the hotel and it declines, a copy still passes it over. A removal that gets 404 doesn't count.
- A copy takes both hotels as they are at one moment, so other writes at either wait for it. It may take up to two minutes.
- Copies aren't remembered. A later one brings back a holiday that the hotel has since removed, and makes an offer again that was declined, or that ended with its maker's ownership.

### Ids, order and refusals
- A new stay, outage or holiday gets a random id of up to 15 digits.
- Stays are listed in the order that they were entered, and outages by `back_on`, latest first, with ties in no particular order. An account's offers are listed by the hotel's name, and a hotel's by account.
- A query with both a bad value and an unknown name may be refused for either.
- A copy's 400 for its body comes after the path's hotel is checked, and before `from` is.
