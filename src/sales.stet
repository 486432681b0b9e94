// Occupancy and average rate, for one night or for many.
import json { Json }
import ./history { Money }

pub data Sales { rooms_in_service: Int, rooms_sold: Int, revenue: Money }

pub fn total(nights: [Sales]) -> Sales {
  Sales {
    rooms_in_service: nights.sum(night => night.rooms_in_service),
    rooms_sold: nights.sum(night => night.rooms_sold),
    revenue: nights.sum(night => night.revenue),
  }
}

pub type Percent = Decimal(1)

// It's none if no room is in service, and over 100 if the hotel is overbooked.
pub fn occupancy(rooms: Int, rooms_in_service: Int) -> Percent? {
  if rooms_in_service == 0 { return none }
  Percent.from_ratio(100 * rooms, rooms_in_service, :half_up)
    else panic("a count is far too small to overflow")
}

pub data SalesView { rooms_sold: Int, occupancy: Percent?, revenue: Money, average_rate: Money? }
pub SalesView is Json { writes_null = true }

pub fn Sales.view(self) -> SalesView {
  SalesView {
    rooms_sold: @rooms_sold,
    occupancy: occupancy(@rooms_sold, @rooms_in_service),
    revenue: @revenue,
    average_rate: if @rooms_sold > 0 { @revenue.div(@rooms_sold, :half_up) } else { none },
  }
}
