fn shown(rooms_in_service: Int, rooms_sold: Int, revenue: Money) -> Text {
  json.encode(Sales { rooms_in_service, rooms_sold, revenue }.view())
}

test "occupancy and average rate are rounded to the nearest, with halves up" {
  expect shown(3, 2, 100.01)
    == `{"rooms_sold":2,"occupancy":66.7,"revenue":100.01,"average_rate":50.01}`
  expect shown(2, 3, 100)
    == `{"rooms_sold":3,"occupancy":150.0,"revenue":100.00,"average_rate":33.33}`
}

test "a closed hotel has no occupancy, and an empty one no average rate" {
  expect shown(0, 0, 0) == `{"rooms_sold":0,"occupancy":null,"revenue":0.00,"average_rate":null}`
}
