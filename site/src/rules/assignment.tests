type Cost = Size where it <= 4
type Side = Size where it <= 5

// Tries every way to cast the parts. Returns the fewest empty parts, and then the lowest cost.
fn best_by_trying_all(costs: [List<Size?>], taken: [Size]) -> (Int, Int) {
  row = costs.first() else return (0, 0)
  without = best_by_trying_all(costs[1..], taken)
  var best = (without.0 + 1, without.1)
  for dancer, entry in row {
    if entry is some(cost) and not taken.has(dancer) {
      rest = best_by_trying_all(costs[1..], taken + [dancer])
      best = min(best, (rest.0, rest.1 + cost))
    }
  }

  best
}

test "the auction does as well as trying every cast" (
  grid: [Cost?; 25],
  parts: Side,
  dancers: Side,
) {
  costs = List.filled_by(parts, part => {
    List.filled_by(dancers, dancer => grid[part * 5 + dancer].map(cost => Size(cost)))
  })

  var empty = 0, total = 0
  for part, pick in cheapest(costs) {
    if pick is some(dancer) and costs[part][dancer] is some(cost) {
      total += cost
    } else {
      empty += 1
    }
  }

  expect (empty, total) == best_by_trying_all(costs, [])
}

test "a part gives up its cheapest dancer so that another isn't left empty" {
  expect cheapest([[0, 30], [10, none]]) == [1, 0]
}

test "with no dancers, every part is empty" { expect cheapest([[], []]) == [none, none] }
