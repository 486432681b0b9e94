# Hotel Booking Pace

An HTTP service on Postgres that compares the rooms sold for each future night with the same lead time last year, and forecasts how full the hotel will be.
