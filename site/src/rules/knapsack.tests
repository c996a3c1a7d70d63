fn item(minutes: Size, gain: Size) -> Item { Item { minutes, gain } }

test "two short practices beat the one that gains most by the minute" {
  expect choose([item(35, 240), item(30, 150), item(30, 150)], 60) == [false, true, true]
  expect choose([item(35, 240), item(30, 150), item(30, 150)], 59) == [true, false, false]
}

test "a tie goes to the plan that ends sooner" {
  expect choose([item(50, 200), item(20, 200)], 60) == [false, true]
}

test "nothing is chosen if nothing fits" {
  expect choose([item(20, 200)], 19) == [false]
  expect choose([], 60).is_empty()
}
