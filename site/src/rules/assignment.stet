// Finds the cheapest way to give parts to dancers, by holding an auction. Each part asks for the
// dancers who are its best value, and those in a bottleneck get dearer until nobody clashes.
import ./matching { Bottleneck }

part proofs/assignment

// Each part is empty, or has a dancer who can take it and has no other.
pub spec fn is_allowed(costs: [List<Size?>], picks: [Int?]) -> Bool {
  picks.size == costs.size and every part in 0..picks.size {
    if picks[part] is some(dancer) {
      0 <= dancer < costs[part].size
        and costs[part][dancer] is not none
        and every other in 0..part { picks[other] != dancer }
    }
  }
}

pub spec fn gaps(picks: [Int?]) -> Int { picks.count(pick => pick is none) }

pub spec fn cost_of(costs: [List<Size?>], picks: [Int?]) -> Int {
  require is_allowed(costs, picks)

  range_list(0, costs.size).sum(part => paid(costs[part], picks[part]))
}

pub spec fn paid(row: [Size?], pick: Int?) -> Int {
  if pick is some(dancer) and 0 <= dancer < row.size and row[dancer] is some(cost) {
    cost
  } else {
    0
  }
}

// The picks leave fewer parts empty than the others do, or as many for no more cost.
pub spec fn is_as_good(costs: [List<Size?>], picks: [Int?], others: [Int?]) -> Bool {
  require is_allowed(costs, picks) and is_allowed(costs, others)

  gaps(picks) < gaps(others)
    or (gaps(picks) == gaps(others) and cost_of(costs, picks) <= cost_of(costs, others))
}

// `costs[part][dancer]` is none where that dancer can't take that part. This fills as many parts as
// it can, as cheaply as it can, and returns the position of each part's dancer.
pub fn cheapest(costs: [List<Size?>]) -> List<Int?> {
  claim is_allowed(costs, result)
  claim every others: List<Int?> {
    if is_allowed(costs, others) { is_as_good(costs, result, others) }
  }

  square = squared(costs)
  picks = auction(square)
  found = List.filled_by(costs.size, part => {
    if cost_at(costs, part, picks[part]) is none { none } else { some(picks[part]) }
  })

  prove every others: List<Int?> {
    if is_allowed(costs, others) { is_as_good(costs, found, others) }
  } by {
    best_sale_is_best_cast(costs, square, picks, found, others)
  }

  found
}

fn cost_at(costs: [List<Size?>], part: Int, dancer: Int) -> Size? {
  claim result == real_cost(costs, part, dancer)

  try (try costs.get(part)).get(dancer)
}

// The auction is only right if every dancer is sold, so this adds imaginary parts or dancers. A
// pairing that isn't real costs more than all the real ones together.
fn squared(costs: [List<Size?>]) -> List<List<Int>> {
  claim is_padded(costs, result)

  side = max(costs.size, costs.map(row => row.size).max() else 0)
  penalty = 1 + costs.sum(row => row.sum(cost => cost else 0))
  List.filled_by(side, part => {
    List.filled_by(side, dancer => if cost_at(costs, part, dancer) is some(cost) {
      Int(cost)
    } else {
      penalty
    })
  })
}

fn auction(costs: [List<Int>]) -> List<Int> {
  proved require is_square(costs)
  claim sells_all(result, costs.size)
  claim is_best_sale(costs, result)

  var prices: List<List<Int>> = copy costs
  loop {
    // However long the auction runs, a dancer's price rises equally for every part.
    invariant is_marked_up(costs, prices)

    match matching.fill(prices.map(row => best_buys(row))) {
      :filled(picks) => {
        proof best_buys_cost_least(costs, prices, picks)
        return picks
      }
      :stuck(bottleneck) => {
        rise = least_rise(prices, bottleneck)
        raise(edit prices, bottleneck.dancers, rise)
      }
    }
  }
}

fn raise(edit prices: List<List<Int>>, dancers: [Int], rise: Int) {
  claim prices.size == old prices.size
  claim every part in 0..prices.size { is_raised((old prices)[part], prices[part], dancers, rise) }

  for edit row in prices { raise_row(edit row, dancers, rise) }
}

fn raise_row(edit row: List<Int>, dancers: [Int], rise: Int) {
  claim is_raised(old row, row, dancers, rise)

  for dancer in dancers { row[dancer] += rise }
}

fn best_buys(prices: [Int]) -> List<Int> {
  claim every dancer in result { is_best_buy(prices, dancer) }

  lowest = prices.min()
  List.filled_by(prices.size, dancer => dancer).filter(dancer => prices[dancer] == lowest)
}

// How much dearer a bottleneck's dancers have to get before one of its parts looks elsewhere.
fn least_rise(prices: [List<Int>], bottleneck: Bottleneck<Int>) -> Int {
  var rise = Int.max_value()
  for part in bottleneck.parts {
    lowest = prices[part].min() else panic("a square has no empty row")
    for dancer, price in prices[part] {
      if not bottleneck.dancers.has(dancer) { rise = min(rise, price - lowest) }
    }
  }

  rise
}
