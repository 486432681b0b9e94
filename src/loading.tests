test "other nights are loaded once each, in runs" {
  spans = with_nights([Span { first: 5, last: 6 }], [9, 3, 4, 5, 7, 3, 10, 6])
  expect spans.map(span => (span.first, span.last)) == [(5, 6), (3, 4), (7, 7), (9, 10)]
}

test "a long run is loaded in parts" {
  nights = List.filled_by(201, night => Day(night))
  spans = with_nights([], nights + nights)
  expect spans.map(span => (span.first, span.last)) == [(0, 99), (100, 199), (200, 200)]
}
