// Spreads stays and outages over nights, and counts what a night had sold as of any day.
import ./calendar { Day }
import ./history { CustomerType, Money, Version }

pub data Outage { first_night: Day, back_on: Day, rooms: Int }

// `versions` has every version that was ever for this night, including those that no longer stand.
pub data Night { rooms_in_service: Int, versions: List<Version> }

pub type Customers = everyone | only(CustomerType)

fn Customers.include(self, version: Version) -> Bool {
  match self {
    :everyone => true
    :only(customer_type) => version.terms.customer_type == customer_type
  }
}

pub fn Night.rooms_sold(self, as_of: Day, customers: Customers) -> Int {
  @versions.count(version => version.stood_on(as_of) and customers.include(version))
}

pub fn Night.revenue(self, as_of: Day, customers: Customers) -> Money {
  @versions.sum(version => {
    if version.stood_on(as_of) and customers.include(version) { version.terms.rate } else { 0 }
  })
}

pub spec fn is_for(version: Version, night: Int) -> Bool {
  version.terms.check_in <= night < version.terms.check_out
}

// Returns the nights from `first` to `last`, for a hotel with that many rooms.
pub fn spread(
  versions: [Version],
  outages: [Outage],
  rooms: Int,
  first: Day,
  last: Day,
) -> List<Night> {
  require first <= last
  claim result.size == last - first + 1
  claim every i, night in result {
    night.versions == versions.filter(version => is_for(version, first + i))
  }

  claim every i, night in result {
    night.rooms_in_service
      == rooms - outages.sum(outage => {
        if outage.first_night <= first + i < outage.back_on { outage.rooms } else { 0 }
      })
  }

  var nights = List.filled_by(last - first + 1, i => {
    Night { rooms_in_service: rooms - rooms_out(outages, first + i), versions: [] }
  })

  for version in versions {
    for day in max(version.terms.check_in, first)..min(version.terms.check_out, last + 1) {
      nights[day - first].versions.push(version)
    }
  }

  nights
}

pub fn rooms_out(outages: [Outage], night: Day) -> Int {
  outages.sum(outage => if outage.first_night <= night < outage.back_on { outage.rooms } else { 0 })
}

pub proof fn customer_types_add_up(night: Night, as_of: Day) {
  claim night.rooms_sold(as_of, :everyone)
    == night.rooms_sold(as_of, :only(:leisure))
      + night.rooms_sold(as_of, :only(:business))
      + night.rooms_sold(as_of, :only(:group))
      + night.rooms_sold(as_of, :only(:other))
}
