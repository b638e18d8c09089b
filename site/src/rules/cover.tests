test "a pick is shared by the ranges that overlap, whatever their order" {
  demands = [Demand { from: 2, to: 5, picks: 1 }, Demand { from: 0, to: 3, picks: 1 }]
  expect smallest_cover([true; 5], demands) == [false, false, true, false, false]
}

test "a place that isn't open is passed over" {
  demands = [Demand { from: 0, to: 4, picks: 2 }]
  expect smallest_cover([true, true, false, true], demands) == [false, true, false, true]
}
