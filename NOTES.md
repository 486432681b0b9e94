# Notes

## Open questions
None.

## What must always hold
1. A stay counts once for each of its nights, and never for its checkout day, however often it was changed.
2. A booking that's changed or canceled still counts, as it stood, at the lead times before that happened.
3. A night is only flagged as lagging against at least four past nights of the same weekday, and a full night is never flagged.
4. A forecast is the rooms sold plus what similar nights usually gained, or for a holiday night, what its `earlier` nights did, if it has any. It's never below zero, or above the rooms in service.
5. No night has more rooms out of service than the hotel has.
6. Nobody sees or changes a hotel that they don't work for, and clerks don't see its reports. No id, count, order or refusal tells them about its business, and an offer reveals only its id and name.
7. A pace report or comparison without `as_of` is as of a day that has ended at each of its hotels.
8. Nobody becomes an owner except by founding the hotel or accepting a standing offer.
9. Every report is as if voided stays had never been entered. Any other stay still counts at the lead times when it stood.
10. A holiday night is only called lagging or on pace against the same holiday, and an ordinary night only against ordinary nights.
11. Holidays never change a night's own rooms sold or revenue, or anything at another hotel.
12. No night is in two of a hotel's holidays.
13. A copy changes nothing at `from`, and never alters or removes anything that `H` already had.
14. A copy happens whole or not at all, and repeating it adds nothing.
15. A night is never judged or forecast by a past night that had fewer than half as many rooms in service.
16. A copy never brings back someone who has left the hotel or been removed from it.
17. A report or a list never answers 200 to a query name that it doesn't take.

## Other rules
- A booking doesn't count on the day of its cancellation, so one that's made and canceled on the same day never counts.
- A stay's events are recorded in order: none can be dated in the future, or before the last one. To correct a wrong date, void the stay and enter it again.
- A stay can't be booked after its checkout day, so a past one needs its `booked_on`. Nor can a change or a reinstatement have it check out before it was booked.
- Any clerk may date an event in the past. That changes the reports from that day on, and the service doesn't keep who did it.
- A change or a cancellation applies to all of a stay's nights, even those already slept. Record an early departure as a change of `check_out`, and a no-show as a cancellation.
- A change that alters nothing is checked like any other, and then answers 200 and records nothing. So it doesn't count as the stay's last event.
- A stay may have any number of versions. A pace report needs memory for each on each of its nights, and gets 507 past 2 GiB, as does its page of a comparison. Voiding those stays ends that.
- A stay has one rate for all of its nights. To keep the old rate for those already slept, end the stay early and enter the rest as another, which then counts as a late booking.
- There are four customer types: leisure, business, group and other.
- A new stay, outage or holiday gets a random id of up to 15 digits. Stays are listed in the order that they were entered, and outages by `back_on`, latest first, with ties in no particular order.
- References are kept in capitals, and a canceled stay keeps its own until it's voided.
- A void is dated today at the hotel, and can't be undone. It changes earlier reports too.
- Overbooking is recorded and not refused, so occupancy can pass 100. It's null for a night with no room in service.
- If a new time zone takes a hotel back to yesterday, what it recorded today is left out of reports, and those stays can't be changed, until that day comes again.
- Outages, holidays and a hotel's details have no history, so a correction applies to earlier reports too. For a new wing, raise `rooms`, and record the new ones as out of service until they open.
- Dates are from 1900 to 2999, and a rate has two decimal places and is at most 1,000,000,000. Occupancy and average rate round halves up, and medians round down.
- A pace report starts no earlier than its `as_of`, which can't be in the future. So without `as_of`, `from` may be yesterday. A past night's final figures are the `latest` of its own report.
- A figure that can't be known is null and not zero: any for a night or a day before `records_from`, a lead time that's still to come, and a summary's forecast if any of its nights has none.
- A holiday covers 1 to 31 nights, and its `last_night` is one of them. A holiday night's matches are the nights in the same position in earlier holidays with a matching name.
- Capitals in a holiday's name follow Unicode's default rules. So ß matches SS, but the Turkish ı and İ don't match I and i.
- Last year's night is a holiday night's match from 322 to 406 days earlier, the nearest to 364, if it has one. Otherwise it's 52 weeks earlier, so that a Saturday meets a Saturday, and moves up to three weeks to avoid a holiday. Ties go to the earlier night.
- Two nights can have the same last year's night, and a summary then counts it for each.
- An ordinary night's similar nights are the ordinary ones of its weekday within three weeks of 52 weeks earlier, or in the last eight weeks for a hotel without enough of those. A holiday night's are those of its weekday among its latest eight usable matches. Four are enough.
- A summary has an item for each holiday in the report, even if two have the same name.
- A lagging night is over 20%, and at least two rooms, below what similar nights usually had at the same lead time, and below what every one of them had.
- Each customer type is judged against its own rooms on those nights. Forecasts are for the whole hotel.
- A comparison lists hotels by name, up to 20 on a page, and its today is the latest date that all of them have reached. One that its owner loses meanwhile is left out. Currencies aren't converted.
- An owner may make any account a clerk or a manager at once, or offer it ownership. Anyone but the last owner may leave, and an offer doesn't count as an owner. The admin has no access to a hotel without a role there, but can issue any account's token.
- An account has at most one offer from a hotel, and a new one replaces it, maker and all. It ends when it's answered, when its maker stops being an owner, or when an owner gives the account a lower role or removes it. It still stands if the account leaves by itself.
- An account's offers are listed by the hotel's name, and a hotel's by account.
- A copy takes both hotels as they are at one moment, so other writes at either wait for it. It may take up to two minutes.
- Copies aren't remembered. A later one brings back a holiday that `H` has since removed, and makes an offer again that was declined, or that ended with its maker's ownership.
- That an account left a hotel, or was removed, is kept for good. So if an owner then offers it the hotel and it declines, a copy still passes it over. A removal that gets 404 doesn't count.
- A query with both a bad value and an unknown name may be refused for either. A route that's neither a report nor a list ignores its query.
- A copy's 400 for its body comes after `H` is checked, and before `from` is.
- Account ids are handed out in order, and giving a role to one that isn't in use gets 404. So an owner can tell how many accounts there are, but not where anyone works.
