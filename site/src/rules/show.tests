import ./fixtures { march }

test "parts are judged on the day of the show, or today once that has passed" {
  expect Show { date: march(25) }.day(march(20)) == march(25)
  expect Show { date: march(5) }.day(march(20)) == march(20)
  expect Show {}.day(march(20)) == march(20)
}

test "parts are judged today until a sharp run would last until the show" {
  expect Show { date: march(25) }.day(march(10)) == march(10)
  expect Show { date: march(25) }.day(march(11)) == march(25)
  expect Show { date: march(25), fresh_days: 15 }.day(march(10)) == march(25)
  expect Show { date: Date.of(9999, 12, 31) }.day(march(10)) == march(10)
}
