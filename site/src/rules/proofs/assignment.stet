part of assignment

spec fn is_square(rows: [List<Int>]) -> Bool {
  every row in rows { row.size == rows.size }
}

// The picks are the numbers below `side`, in some order.
spec fn sells_all(picks: [Int], side: Int) -> Bool {
  picks.size == side and picks.all_distinct(it => it) and every pick in picks { 0 <= pick < side }
}

spec fn entry(rows: [List<Int>], part: Int, dancer: Int) -> Int {
  if 0 <= part < rows.size and 0 <= dancer < rows[part].size { rows[part][dancer] } else { 0 }
}

spec fn total(rows: [List<Int>], picks: [Int]) -> Int {
  range_list(0, picks.size).sum(part => entry(rows, part, picks[part]))
}

spec fn is_best_sale(costs: [List<Int>], picks: [Int]) -> Bool {
  every others: List<Int> {
    if sells_all(others, costs.size) { total(costs, picks) <= total(costs, others) }
  }
}

spec fn is_best_buy(prices: [Int], dancer: Int) -> Bool {
  0 <= dancer < prices.size and every price in prices { prices[dancer] <= price }
}

spec fn is_raised(before: [Int], after: [Int], dancers: [Int], rise: Int) -> Bool {
  after.size == before.size and every dancer in 0..after.size {
    after[dancer] == before[dancer] + dancers.sum(it => if it == dancer { rise } else { 0 })
  }
}

spec fn markup(costs: [List<Int>], prices: [List<Int>], dancer: Int) -> Int {
  entry(prices, 0, dancer) - entry(costs, 0, dancer)
}

// Each dancer has got dearer by the same amount for every part.
spec fn is_marked_up(costs: [List<Int>], prices: [List<Int>]) -> Bool {
  is_square(costs)
    and is_square(prices)
    and prices.size == costs.size
    and every part in 0..costs.size {
      every dancer in 0..costs.size {
        prices[part][dancer] == costs[part][dancer] + markup(costs, prices, dancer)
      }
    }
}

// Any sale of all the dancers pays the same markups, so the cheapest by price is cheapest by cost.
proof fn best_buys_cost_least(costs: [List<Int>], prices: [List<Int>], picks: [Int]) {
  require is_marked_up(costs, prices) and picks.size == costs.size and picks.all_distinct(it => it)
  require every part in 0..picks.size { is_best_buy(prices[part], picks[part]) }
  claim sells_all(picks, costs.size) and is_best_sale(costs, picks)

  prove every others: List<Int> {
    if sells_all(others, costs.size) { total(costs, picks) <= total(costs, others) }
  } by {
    markups_add_up(costs, prices, others, picks.size)
    pigeonhole_in_range(picks, it => it, 0, costs.size)
    pigeonhole_in_range(others, it => it, 0, costs.size)
    prove is_permutation(picks, others)
    permutation_sum(picks, others, dancer => markup(costs, prices, dancer))
    sum_le(
      range_list(0, picks.size),
      part => entry(prices, part, picks[part]),
      part => entry(prices, part, others[part]),
    )
  }
}

proof fn markups_add_up(costs: [List<Int>], prices: [List<Int>], picks: [Int], count: Int) {
  require is_marked_up(costs, prices) and sells_all(picks, costs.size) and 0 <= count <= picks.size
  claim range_list(0, count).sum(part => entry(prices, part, picks[part]))
    == range_list(0, count).sum(part => entry(costs, part, picks[part]))
      + picks[..count].sum(dancer => markup(costs, prices, dancer))

  if count > 0 { markups_add_up(costs, prices, picks, count - 1) }
}

spec fn real_cost(costs: [List<Size?>], part: Int, dancer: Int) -> Size? {
  if 0 <= part < costs.size and 0 <= dancer < costs[part].size { costs[part][dancer] } else { none }
}

spec fn penalty_of(costs: [List<Size?>]) -> Int {
  1 + costs.sum(row => row.sum(cost => cost else 0))
}

spec fn padded_cost(costs: [List<Size?>], part: Int, dancer: Int) -> Int {
  if real_cost(costs, part, dancer) is some(cost) { cost } else { penalty_of(costs) }
}

spec fn is_padded(costs: [List<Size?>], square: [List<Int>]) -> Bool {
  is_square(square)
    and square.size >= costs.size
    and (every row in costs { row.size <= square.size })
    and every part in 0..square.size {
      every dancer in 0..square.size { square[part][dancer] == padded_cost(costs, part, dancer) }
    }
}

// `found` is the sale, less its imaginary parts and the pairings that aren't real.
spec fn is_real_part(costs: [List<Size?>], sale: [Int], found: [Int?]) -> Bool {
  found.size == costs.size <= sale.size and every part in 0..found.size {
    found[part] == if real_cost(costs, part, sale[part]) is none { none } else { some(sale[part]) }
  }
}

// A sale of all the dancers that agrees with the picks wherever they have one.
spec fn completed(picks: [Int?], side: Int) -> [Int] {
  require picks.size <= side and every part in 0..picks.size {
    if picks[part] is some(dancer) {
      0 <= dancer < side and every other in 0..part { picks[other] != dancer }
    }
  }

  claim sells_all(result, side) and every dancer in 0..side { result.has(dancer) }
  claim every part in 0..picks.size {
    if picks[part] is some(dancer) { result[part] == dancer }
  }

  last = picks.last() else return range_list(0, side)
  part = picks.size - 1
  sale = completed(picks[..part], side)
  dancer = last else return sale
  holder = sale.find(dancer) else return sale
  sale.with_item_at(holder, sale[part]).with_item_at(part, dancer)
}

proof fn penalty_outweighs(costs: [List<Size?>], picks: [Int?], count: Int) {
  require picks.size == costs.size and 0 <= count <= costs.size
  claim 0
    <= range_list(0, count).sum(part => paid(costs[part], picks[part]))
    < penalty_of(costs[..count])

  if count > 0 { penalty_outweighs(costs, picks, count - 1) }
}

// What the picks cost in the square, where each empty or imaginary part pays the penalty.
spec fn charge(costs: [List<Size?>], picks: [Int?], part: Int) -> Int {
  if 0 <= part < picks.size and picks[part] is some(dancer) {
    padded_cost(costs, part, dancer)
  } else {
    penalty_of(costs)
  }
}

proof fn charges_add_up(costs: [List<Size?>], picks: [Int?], count: Int) {
  spec real = min(count, costs.size)

  require is_allowed(costs, picks) and count >= 0

  claim range_list(0, count).sum(part => charge(costs, picks, part))
    == range_list(0, real).sum(part => paid(costs[part], picks[part]))
      + penalty_of(costs) * (gaps(picks[..real]) + count - real)

  if count > 0 { charges_add_up(costs, picks, count - 1) }
}

proof fn best_sale_is_best_cast(
  costs: [List<Size?>],
  square: [List<Int>],
  sale: [Int],
  found: [Int?],
  others: [Int?],
) {
  require is_padded(costs, square) and sells_all(sale, square.size) and is_best_sale(square, sale)
  require is_real_part(costs, sale, found)
    and is_allowed(costs, found)
    and is_allowed(costs, others)
  claim is_as_good(costs, found, others)

  parts = range_list(0, square.size)
  rival = completed(others, square.size)
  sum_same(parts, part => charge(costs, found, part), part => entry(square, part, sale[part]))
  prove every part in parts {
    entry(square, part, rival[part]) <= charge(costs, others, part)
  } by {
    no_pairing_costs_more(costs, part, rival[part])
  }

  sum_le(parts, part => entry(square, part, rival[part]), part => charge(costs, others, part))
  charges_add_up(costs, found, square.size)
  charges_add_up(costs, others, square.size)

  // So `found` is no dearer with its penalties, and one more of those would outweigh any saving.
  prove cost_of(costs, found) + penalty_of(costs) * gaps(found)
    <= cost_of(costs, others) + penalty_of(costs) * gaps(others)
  penalty_outweighs(costs, others, costs.size)
}

proof fn no_pairing_costs_more(costs: [List<Size?>], part: Int, dancer: Int) {
  claim padded_cost(costs, part, dancer) <= penalty_of(costs)
}
