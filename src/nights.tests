import ./history { History, Terms }

fn terms(check_in: Day, check_out: Day) -> Terms {
  Terms { check_in, check_out, customer_type: :group, rate: 80.50 }
}

fn sold(stay: History, as_of: Day) -> List<Int> {
  spread(stay.versions, [], 10, 100, 104).map(night => night.rooms_sold(as_of, :everyone))
}

test "a stay counts on its nights as they stood that day, and not on its checkout day" {
  var stay = History.book(terms(101, 103), 10)
  stay.change(terms(102, 200), 20)
  stay.change(terms(50, 101), 30)
  stay.cancel(40)

  expect sold(stay, 9) == [0, 0, 0, 0, 0]
  expect sold(stay, 10) == [0, 1, 1, 0, 0]
  expect sold(stay, 20) == [0, 0, 1, 1, 1]
  expect sold(stay, 39) == [1, 0, 0, 0, 0]
  expect sold(stay, 40) == [0, 0, 0, 0, 0]
}

test "revenue is the nightly rate, and belongs to the stay's customer type" {
  night = spread(History.book(terms(99, 103), 10).versions, [], 10, 100, 100)[0]
  expect night.revenue(10, :only(:group)) == 80.50 and night.revenue(10, :only(:leisure)) == 0
}

test "rooms are out of service until the day that they're back" {
  outages = [
    Outage { first_night: 90, back_on: 102, rooms: 2 },
    Outage { first_night: 101, back_on: 103, rooms: 8 },
  ]
  expect spread([], outages, 10, 100, 103).map(night => night.rooms_in_service) == [8, 0, 2, 10]
}
