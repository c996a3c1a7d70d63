// Gives each part a different dancer, or shows why that can't be done. Here a part is a position in
// `options`, which lists the dancers who could take it, with the first choice first.

pub type Matching<Dancer> = filled(List<Dancer>) | stuck(Bottleneck<Dancer>)

// Some parts that have too few dancers between them.
pub data Bottleneck<Dancer> { parts: List<Size>, dancers: List<Dancer> }

// The first parts each have a different dancer, from their own options.
spec fn is_allowed<Dancer: Equal>(options: [List<Dancer>], picks: [Dancer]) -> Bool {
  picks.size <= options.size
    and picks.all_distinct(it => it)
    and every part in 0..picks.size { options[part].has(picks[part]) }
}

pub spec fn fills<Dancer: Equal>(options: [List<Dancer>], picks: [Dancer]) -> Bool {
  picks.size == options.size and is_allowed(options, picks)
}

// Each of these dancers is held by a part that has been asked to give them up.
spec fn are_held<Dancer: Equal>(dancers: [Dancer], picks: [Dancer], asked: [Size]) -> Bool {
  every dancer in dancers { picks.find(dancer) is some(holder) and asked.has(holder) }
}

pub spec fn is_bottleneck<Dancer: Equal>(
  options: [List<Dancer>],
  found: Bottleneck<Dancer>,
) -> Bool {
  found.dancers.size < found.parts.size
    and found.parts.all_distinct(it => it)
    and every part in found.parts {
      part < options.size and every dancer in options[part] { found.dancers.has(dancer) }
    }
}

proof fn bottleneck_rules_out<Dancer: Equal>(
  options: [List<Dancer>],
  found: Bottleneck<Dancer>,
  picks: [Dancer],
) {
  require is_bottleneck(options, found)
  claim not fills(options, picks)

  if fills(options, picks) { pigeonhole(found.parts, part => picks[part], found.dancers) }
}

pub fn fill<Dancer: Equal + Copy + Owned>(options: [List<Dancer>]) -> Matching<Dancer> {
  claim if result is :filled(picks) { fills(options, picks) }
  claim if result is :stuck(found) { is_bottleneck(options, found) }
  claim if result is :stuck(_) {
    every picks: List<Dancer> { not fills(options, picks) }
  }

  var picks = List<Dancer>()
  for part in 0..options.size {
    var asked = List<Size>()
    dancer = free_up(options, part, edit picks, edit asked) else {
      found = Bottleneck { parts: asked + [part], dancers: asked.map(holder => picks[holder]) }
      prove is_bottleneck(options, found)
      prove every cast: List<Dancer> { not fills(options, cast) } by {
        bottleneck_rules_out(options, found, cast)
      }

      return :stuck(found)
    }

    picks.push(dancer)
  }

  :filled(picks)
}

// Finds a dancer for `part` whom no other part holds. If they're all taken, it asks each holder in
// turn to find a substitute. No part is asked twice, which keeps the search quick.
fn free_up<Dancer: Equal + Copy + Owned>(
  options: [List<Dancer>],
  part: Size,
  edit picks: List<Dancer>,
  edit asked: List<Size>,
) -> Dancer? {
  proved require part < options.size and is_allowed(options, picks)
  proved require asked.all_distinct(it => it) and every holder in asked { holder < picks.size }
  claim picks.size == old picks.size and is_allowed(options, picks)
  claim asked.all_distinct(it => it) and every holder in asked { holder < picks.size }
  claim every holder in old asked { asked.has(holder) and picks[holder] == (old picks)[holder] }
  claim if result is some(dancer) { options[part].has(dancer) and not picks.has(dancer) }
  claim if result is none {
    picks == old picks and are_held(options[part], picks, asked) and every holder in asked {
      (old asked).has(holder) or are_held(options[holder], picks, asked)
    }
  }

  if options[part].first_where(dancer => not picks.has(dancer)) is some(free) { return free }
  for at, dancer in options[part] {
    invariant picks == old picks and are_held(options[part][..at], picks, asked)
    invariant asked.all_distinct(it => it) and every other in asked { other < picks.size }

    // A part that couldn't find a substitute has no options outside the parts that were asked. That
    // is what makes them a bottleneck if the search fails.
    invariant every other in asked {
      (old asked).has(other) or are_held(options[other], picks, asked)
    }

    holder = picks.find(dancer) else panic("a free dancer would have been returned")
    if asked.has(holder) { continue }
    asked.push(holder)
    if free_up(options, holder, edit picks, edit asked) is some(substitute) {
      picks[holder] = substitute
      return dancer
    }
  }

  none
}
