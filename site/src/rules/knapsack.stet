// Chooses the practices that gain the most within the time that there is.

pub data Item { minutes: Size, gain: Size }

// `picks` says which of the first items are taken.
pub spec fn minutes_of(items: [Item], picks: [Bool]) -> Int {
  require picks.size <= items.size
  claim result >= 0

  is_taken = picks.last() else return 0
  minutes_of(items, picks[..picks.size - 1])
    + if is_taken { items[picks.size - 1].minutes } else { 0 }
}

pub spec fn gain_of(items: [Item], picks: [Bool]) -> Int {
  require picks.size <= items.size

  is_taken = picks.last() else return 0
  gain_of(items, picks[..picks.size - 1]) + if is_taken { items[picks.size - 1].gain } else { 0 }
}

// The picks fit the time, and no others that fit gain more.
pub spec fn is_best(items: [Item], picks: [Bool], minutes: Int) -> Bool {
  picks.size <= items.size and minutes_of(items, picks) <= minutes and every others: List<Bool> {
    if others.size == picks.size and minutes_of(items, others) <= minutes {
      gain_of(items, others) <= gain_of(items, picks)
    }
  }
}

data Choice { picks: List<Bool>, gain: Int }

spec fn Choice.is_best_of(self, items: [Item], count: Int, minutes: Int) -> Bool {
  @picks.size == count and is_best(items, @picks, minutes) and @gain == gain_of(items, @picks)
}

// Of the choices that gain the most, this returns the one that ends soonest.
pub fn choose(items: [Item], minutes: Size) -> List<Bool> {
  claim result.size == items.size and is_best(items, result, minutes)

  // This has the best choice so far for an evening of each length.
  var best = List.filled(minutes + 1, Choice { picks: [], gain: 0 })
  for at in 0..items.size {
    invariant best.size == minutes + 1
    invariant every limit in 0..best.size { best[limit].is_best_of(items, at, limit) }

    best = List.filled_by(best.size, limit => take_or_leave(items, at, best, limit))
  }

  quickest = best.find_where(choice => choice.gain == best[minutes].gain) else minutes
  best[quickest].picks
}

fn take_or_leave(items: [Item], at: Size, best: [Choice], limit: Size) -> Choice {
  proved require at < items.size and limit < best.size
  proved require every other in 0..best.size { best[other].is_best_of(items, at, other) }
  claim result.is_best_of(items, at + 1, limit)

  item = items[at]
  if item.minutes <= limit {
    rest = best[limit - item.minutes]
    if rest.gain + item.gain > best[limit].gain {
      return Choice { picks: rest.picks + [true], gain: rest.gain + item.gain }
    }
  }

  Choice { picks: best[limit].picks + [false], gain: best[limit].gain }
}

pub proof fn taking_one_more(items: [Item], picks: [Bool], at: Int) {
  spec more = picks.with_item_at(at, true)

  require 0 <= at < picks.size <= items.size and not picks[at]

  claim minutes_of(items, more) == minutes_of(items, picks) + items[at].minutes
  claim gain_of(items, more) == gain_of(items, picks) + items[at].gain

  if at < picks.size - 1 { taking_one_more(items, picks[..picks.size - 1], at) }
}
