// Occupancy and average rate, for one night or for many.
import format { Flat }
import json { Json }
import ./history { Money }

pub data Sales { rooms_in_service: Int, rooms_sold: Int, revenue: Money }

pub fn total(nights: [Sales]) -> Sales {
  claim result.rooms_in_service == nights.sum(night => night.rooms_in_service)
  claim result.rooms_sold == nights.sum(night => night.rooms_sold)
  claim result.revenue == nights.sum(night => night.revenue)

  Sales {
    rooms_in_service: nights.sum(night => night.rooms_in_service),
    rooms_sold: nights.sum(night => night.rooms_sold),
    revenue: nights.sum(night => night.revenue),
  }
}

pub type Percent = Decimal(1)

// Whether `rounded` is the nearest whole number to amount / parts, with halves going up.
spec fn is_rounded(rounded: Int, amount: Int, parts: Int) -> Bool {
  if amount >= 0 and parts > 0 { -parts < 2 * (rounded * parts - amount) <= parts }
}

pub spec fn is_occupancy(shown: Percent?, rooms: Int, rooms_in_service: Int) -> Bool {
  (shown is none) == (rooms_in_service == 0)
    and if shown is some(percent) { is_rounded(percent.units, 1000 * rooms, rooms_in_service) }
}

// It's none if no room is in service, and over 100 if the hotel is overbooked.
pub fn occupancy(rooms: Int, rooms_in_service: Int) -> Percent? {
  claim is_occupancy(result, rooms, rooms_in_service)

  if rooms_in_service == 0 { return none }
  Percent.from_ratio(100 * rooms, rooms_in_service, :half_up)
    else panic("a count is far too small to overflow")
}

pub data SalesView { rooms_sold: Int?, occupancy: Percent?, revenue: Money?, average_rate: Money? }
pub SalesView is Json { writes_null = true }

// Where a report has these figures among its own fields, each is null if they aren't known.
pub fn flat(view: SalesView?) -> Flat<SalesView> {
  Flat(view else SalesView { rooms_sold: none, occupancy: none, revenue: none, average_rate: none })
}

pub spec fn SalesView.unless_blank(self) -> SalesView? {
  is_blank =
    @rooms_sold is none and @occupancy is none and @revenue is none and @average_rate is none
  if is_blank { none } else { self }
}

pub spec fn SalesView.shows(self, rooms_in_service: Int, rooms_sold: Int, revenue: Money) -> Bool {
  @rooms_sold == rooms_sold
    and @revenue == revenue
    and is_occupancy(@occupancy, rooms_sold, rooms_in_service)
    and (@average_rate is not none) == (rooms_sold > 0)
    and if @average_rate is some(rate) { is_rounded(rate.units, revenue.units, rooms_sold) }
}

pub fn Sales.view(self) -> SalesView {
  claim result.shows(@rooms_in_service, @rooms_sold, @revenue)

  SalesView {
    rooms_sold: @rooms_sold,
    occupancy: occupancy(@rooms_sold, @rooms_in_service),
    revenue: @revenue,
    average_rate: if @rooms_sold > 0 { @revenue.div(@rooms_sold, :half_up) } else { none },
  }
}
