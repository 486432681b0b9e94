fn at_rate(rate: Rate) -> Terms {
  Terms { check_in: 100, check_out: 102, customer_type: :leisure, rate }
}

fn History.rates_on(self, day: Day) -> List<Rate> {
  @versions.filter(version => version.stood_on(day)).map(version => version.terms.rate)
}

test "each day keeps the terms that stood at its end" {
  var history = History.book(at_rate(80), 10)
  history.change(at_rate(85), 20)
  history.change(at_rate(90), 20)
  history.cancel(30)
  history.reinstate(at_rate(95), 40)

  for day in [9, 30, 39] { expect history.rates_on(day).is_empty() }
  for day in [10, 19] { expect history.rates_on(day) == [80] }
  for day in [20, 29] { expect history.rates_on(day) == [90] }
  expect history.rates_on(40) == [95]
  expect History.restore(history.versions) == history
}

test "an event has to follow the last one" {
  var history = History.book(at_rate(80), 10)
  expect history.change(at_rate(90), 9) fails :out_of_order
  expect history.reinstate(at_rate(90), 11) fails :not_canceled

  history.cancel(12)
  expect history.cancel(13) fails :canceled
  expect history.change(at_rate(90), 13) fails :canceled
  expect history.reinstate(at_rate(90), 11) fails :out_of_order
}

test "a saved stay that ends before its booking can be canceled or moved, and nothing else" {
  saved = [Version { terms: at_rate(80), since: 103, until: none }]
  var history = History.restore(saved) else panic("it has to load")
  expect history.change(at_rate(90), 104) fails :ends_before_booking

  var moved = copy history
  moved.change(Terms { ..at_rate(80), check_out: 103 }, 104)

  history.cancel(104)
  expect history.reinstate(at_rate(80), 105) fails :ends_before_booking
}

test "versions that overlap aren't restored" {
  first = Version { terms: at_rate(80), since: 10, until: each(none, some(21)) }
  expect History.restore([first, Version { ..first, since: 20, until: none }]) is none
}
