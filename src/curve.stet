// How one night filled up: what it had sold at each lead time, beside last year's night.
import json { Json }
import time { Date }
import ./books { Books }
import ./calendar { Day, date_of }
import ./ledger { Ledger }
import ./nights { Customers }
import ./sales { SalesView }

pub data Point { lead_days: Int, this_year: SalesView?, last_year: SalesView? }
pub Point is Json { writes_null = true }

pub data Curve {
  night: Date,
  last_year_night: Date,
  as_of: Date,

  // This has corrections that were made after the night, such as no-shows, which no lead time does.
  latest: SalesView?,
  leads: List<Point>,
}

pub Curve is Json { writes_null = true }

// Whether every date and figure is what the ledger gives.
pub spec fn Curve.agrees_with(
  self,
  ledger: Ledger,
  night: Int,
  last_year: Int,
  as_of: Int,
  customers: Customers,
) -> Bool {
  @night.day_number() == night
    and @last_year_night.day_number() == last_year
    and @as_of.day_number() == as_of
    and ledger.gives_sales(@latest, night, as_of, as_of, customers)
    and every lead, point in @leads {
      point.lead_days == lead
        and ledger.gives_sales(point.this_year, night, night - lead, as_of, customers)
        and ledger.gives_sales(point.last_year, last_year, last_year - lead, as_of, customers)
    }
}

pub fn of(books: Books, night: Day, last_year: Day, max_lead: Size, customers: Customers) -> Curve {
  claim result.leads.size == max_lead + 1
  claim every ledger: Ledger {
    if books.are_from(ledger) {
      result.agrees_with(ledger, night, last_year, books.as_of(), customers)
    }
  }

  Curve {
    night: date_of(night),
    last_year_night: date_of(last_year),
    as_of: date_of(books.as_of()),
    latest: books.known_sales(night, books.as_of(), customers)?.view(),
    leads: List.filled_by(max_lead + 1, lead_days => Point {
      lead_days,
      this_year: books.known_sales(night, night - lead_days, customers)?.view(),
      last_year: books.known_sales(last_year, last_year - lead_days, customers)?.view(),
    }),
  }
}
