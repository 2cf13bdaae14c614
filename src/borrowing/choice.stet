// Chooses the excerpts for a chart whose own repeats have been found already.
//
// Either kind may be the better. One excerpt can stand for all the repeats of a corrected quilt,
// and one repeat for all the excerpts of a wallpaper.
import ../chart { Shape }
import ../excerpts { all_fit }
import ../placement { Placement, Rectangle }
import ../plan { Plan, Price, pay_in_turn }
import ../range_coder { Cost, one_bit }
import ../repeats { Repeat }

const ratio_scale = 1 << 20

// A rectangle that either kind of copy could cover, for that cost. An excerpt has its index.
data Bid { target: Rectangle, cost: Cost, excerpt: Int? }

// A few stray stitches cost about this much, and aren't worth a search for repeats.
const most_left_by_corrected = 256 * one_bit

// Returns the largest excerpt, with any others that carry it on around a patch that was changed, if
// they're most of the chart and leave nearly nothing to code.
pub fn corrected(
  found: [Repeat],
  take prices: List<Price>,
  shape: Shape,
  base: Shape,
) -> List<Repeat>? {
  claim if result is some(chosen) {
    pay_in_turn(chosen, old prices, shape, base) and all_fit(chosen, shape, base)
  }

  claim if result is some(chosen) {
    every excerpt in chosen { found.has(excerpt) }
  }

  largest = (try found.max_by(excerpt => excerpt.placement.target.area())).placement
  in_line =
    found.filter(excerpt => Placement { ..excerpt.placement, target: largest.target } == largest)
  plan = choose(in_line, prices, shape, base, [], [])
  is_most = 2 * plan.chosen.sum(excerpt => excerpt.placement.target.area()) > shape.area()
  if is_most and plan.estimate(Rectangle.whole(shape)) <= most_left_by_corrected {
    plan.chosen
  } else {
    none
  }
}

// `repeat_bits` has what a file spends on each repeat.
pub fn choose(
  found: [Repeat],
  take prices: List<Price>,
  shape: Shape,
  base: Shape,
  repeats: [Repeat],
  repeat_bits: [Int],
) -> Plan {
  claim pay_in_turn(result.chosen, old prices, shape, base)
  claim all_fit(result.chosen, shape, base)
  claim every excerpt in result.chosen { found.has(excerpt) }

  var bids = List<Bid>()
  for k, repeat in repeats {
    bids.push(Bid {
      target: repeat.placement.target,
      cost: repeat_bits[k] * one_bit,
      excerpt: none,
    })
  }

  for k, excerpt in found {
    cost = excerpts.bits_of(excerpt, shape, base) * one_bit
    bids.push(Bid { target: excerpt.placement.target, cost, excerpt: k })
  }

  // The largest go first, so the plan drops any that they swallow.
  chosen = winners(bids, prices, shape).sorted_by(k => -found[k].placement.target.area())
  var plan = Plan(shape, prices, base)
  for k in chosen { _ = plan.offer(found[k]) }
  plan
}

// Returns the excerpts that still gain in their turn. The bids that cost least for their price go
// first. Going by gain would favor a copy that needs swaps, just for a line that it shares with the
// next.
fn winners(take bids: List<Bid>, take prices: List<Price>, shape: Shape) -> List<Int> {
  bids.sort_by_int(bid => bid.cost * ratio_scale / (price_of(bid.target, prices, shape) + 1))
  var won = List<Int>()
  for Bid { target, cost, excerpt } in bids {
    if price_of(target, prices, shape) <= cost { continue }
    for y in target.top..target.bottom {
      prices.chunk(y, shape.width)[target.left..target.right].fill(0)
    }

    if excerpt is some(k) { won.push(k) }
  }

  won
}

fn price_of(target: Rectangle, prices: [Price], shape: Shape) -> Cost {
  var total = 0
  for y in target.top..target.bottom {
    total += prices.chunk(y, shape.width)[target.left..target.right].sum(price => Int(price))
  }

  total
}
