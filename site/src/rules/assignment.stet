// Finds the cheapest way to give parts to dancers, by holding an auction. Each part asks for the
// dancers who are its best value, and those in a bottleneck get dearer until nobody clashes.
import ./matching { Bottleneck }

// `costs[part][dancer]` is none where that dancer can't take that part. This fills as many parts as
// it can, as cheaply as it can, and returns the position of each part's dancer.
pub fn cheapest(costs: [List<Size?>]) -> List<Int?> {
  claim result.size == costs.size
  claim every part in 0..result.size {
    if result[part] is some(dancer) {
      0 <= dancer < costs[part].size
        and costs[part][dancer] is not none
        and every other in 0..part { result[other] != dancer }
    }
  }

  picks = auction(squared(costs))
  List.filled_by(costs.size, part => {
    if cost_at(costs, part, picks[part]) is none { none } else { some(picks[part]) }
  })
}

fn cost_at(costs: [List<Size?>], part: Int, dancer: Int) -> Size? {
  try (try costs.get(part)).get(dancer)
}

// The auction is only right if every dancer is sold, so this adds imaginary parts or dancers. A
// pairing that isn't real costs more than all the real ones together.
fn squared(costs: [List<Size?>]) -> List<List<Int>> {
  claim result.size >= costs.size

  side = max(costs.size, costs.map(row => row.size).max() else 0)
  penalty = 1 + costs.sum(row => row.sum(cost => cost else 0))
  List.filled_by(side, part => {
    List.filled_by(side, dancer => if cost_at(costs, part, dancer) is some(cost) {
      Int(cost)
    } else {
      penalty
    })
  })
}

fn auction(costs: [List<Int>]) -> List<Int> {
  claim result.size == costs.size and result.all_distinct(it => it)

  var prices: List<List<Int>> = copy costs
  loop {
    match matching.fill(prices.map(row => best_buys(row))) {
      :filled(picks) => return picks
      :stuck(bottleneck) => {
        rise = least_rise(prices, bottleneck)
        for edit row in prices {
          for dancer in bottleneck.dancers { row[dancer] += rise }
        }
      }
    }
  }
}

fn best_buys(prices: [Int]) -> List<Int> {
  lowest = prices.min()
  List.filled_by(prices.size, dancer => dancer).filter(dancer => prices[dancer] == lowest)
}

// How much dearer a bottleneck's dancers have to get before one of its parts looks elsewhere.
fn least_rise(prices: [List<Int>], bottleneck: Bottleneck<Int>) -> Int {
  var rise = Int.max_value()
  for part in bottleneck.parts {
    lowest = prices[part].min() else panic("a square has no empty row")
    for dancer, price in prices[part] {
      if not bottleneck.dancers.has(dancer) { rise = min(rise, price - lowest) }
    }
  }

  rise
}
