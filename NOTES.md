# Notes

## Open questions
- **Which night is "last year"?** Taken as 52 weeks earlier, so that a Saturday meets a Saturday. The service knows no holidays, so for one that moves, a report takes `weeks_back`.
- **Which nights are similar, and how many are enough?** Taken as the same weekday within three weeks of last year's night, or the latest eight of that weekday for a hotel without those. Four are enough.
- **How far behind is lagging?** Taken as over 20%, and at least two rooms, below what similar nights usually had at the same lead time.
- **Which customer types?** Taken as leisure, business, group and other.

## What must always hold
1. A stay counts once for each of its nights, and never for its checkout day, however often it was changed.
2. What was on the books on a day stays as it was. A booking that's changed or canceled later still counts, as it stood, at the earlier lead times.
3. A night is only flagged as lagging against at least four past nights of the same weekday, and a full night is never flagged.
4. A forecast is the rooms sold plus what similar nights usually gained. It's never below zero, or above the rooms in service.
5. No night has more rooms out of service than the hotel has.
6. Nobody sees or changes a hotel that they don't work for, and clerks don't see its reports.
