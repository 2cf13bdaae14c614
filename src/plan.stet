// Decides which copies are used. The search only proposes them, and this is the one way in.
//
// A plan with a base chooses excerpts, and one without chooses repeats, by the same rules.
import ./chart { Shape }
import ./excerpts
import ./placement { Placement, Rectangle, is_in, is_inside, reads_inside, reads_only_known }
import ./range_coder { Cost, one_bit }
import ./repeats { Repeat, described_bits, is_taken }
import ./runs

// What a cell is estimated to cost if it's coded from its neighbors, or else `covered`.
pub type Price = u16
pub const covered: Price = 0xffff

// A cost of over 255 bits, which takes thousands of threads, is estimated low.
pub fn price_for(cost: Cost) -> Price {
  claim result <= cost and result != covered

  Price(min(cost, covered - 1))
}

// Whether each repeat's description costs less than its cells that no earlier repeat covers.
pub spec fn pay_in_turn(repeats: [Repeat], prices: [Price], shape: Shape, base: Shape?) -> Bool {
  every k in 0..repeats.size {
    charged_bits(repeats[k], shape, base) * one_bit
      < price_of_new(repeats[k].placement.target, repeats[..k], prices, shape)
  }
}

spec fn charged_bits(repeat: Repeat, shape: Shape, base: Shape?) -> Int {
  if base is some(source) {
    excerpts.described_bits(repeat, shape, source)
  } else {
    described_bits(repeat, shape)
  }
}

spec fn may_read(placement: Placement, shape: Shape, base: Shape?) -> Bool {
  if base is some(source) {
    reads_inside(placement, source)
  } else {
    reads_only_known(placement, shape)
  }
}

// A cell that was covered before the plan began has no price.
spec fn price_of_new(target: Rectangle, earlier: [Repeat], prices: [Price], shape: Shape) -> Int {
  range_list(target.top, target.bottom).sum(y => {
    range_list(target.left, target.right).sum(x => {
      price = price_at(prices, shape, x, y)
      if is_taken(earlier, x, y) or price == covered { 0 } else { price }
    })
  })
}

spec fn price_at(prices: [Price], shape: Shape, x: Int, y: Int) -> Int {
  prices.get(y * shape.width + x) else 0
}

pub type Plan {
  pub readonly shape: Shape,
  pub readonly base: Shape?,
  pub readonly prices: List<Price>,
  pub readonly first_prices: ProofOnly<List<Price>>,
  pub readonly chosen: List<Repeat> = [],
  total_area: Int = 0,
}
  claim @prices.size == @shape.width * @shape.height
  claim pay_in_turn(@chosen, @first_prices, @shape, @base)
  claim every repeat in @chosen {
    is_inside(repeat.placement.target, @shape) and may_read(repeat.placement, @shape, @base)
  }
  claim every y in 0..@shape.height {
    every x in 0..@shape.width {
      price_at(@prices, @shape, x, y)
        == if is_taken(@chosen, x, y) { covered } else { price_at(@first_prices, @shape, x, y) }
    }
  }

pub fn Plan.new(shape: Shape, take prices: List<Price>, base: Shape? = none) -> Plan {
  require prices.size == shape.area()
  claim result.shape == shape and result.base == base and result.first_prices == old prices

  Plan { shape, base, first_prices: proof_only(prices), prices }
}

// Uses the repeat if it pays for itself, and returns whether it did.
pub fn Plan.offer(edit self, take repeat: Repeat) -> Bool {
  claim result
    == (is_inside(repeat.placement.target, @shape)
      and may_read(repeat.placement, @shape, @base)
      and old @total_area + repeat.placement.target.area() <= runs.max_total_area(@shape)
      and charged_bits(repeat, @shape, @base) * one_bit
        < cost_of_new(old @prices, @shape, repeat.placement.target))
  claim @chosen == if result { old @chosen + [repeat] } else { old @chosen }
  claim @shape == old @shape and @base == old @base and @first_prices == old @first_prices

  target = repeat.placement.target
  if not repeat.placement.is_readable(@shape, @base) { return false }
  if @total_area + target.area() > runs.max_total_area(@shape) { return false }
  bits = if @base is some(source) {
    excerpts.bits_of(repeat, @shape, source)
  } else {
    repeat.bits(@shape)
  }

  if bits * one_bit >= @estimate(target) { return false }

  proof counts_only_new(self, target)
  cover(edit @prices, @shape, target)
  @total_area += target.area()
  @chosen.push(repeat)
  true
}

fn cover(edit prices: [Price], shape: Shape, target: Rectangle) {
  proved require is_inside(target, shape), prices.size == shape.width * shape.height
  claim is_marked(prices, old prices, shape, target)

  for y in target.top..target.bottom {
    invariant is_marked(prices, old prices, shape, Rectangle { ..target, bottom: y })

    prices[y * shape.width + target.left..y * shape.width + target.right].fill(covered)
  }
}

spec fn is_marked(after: [Price], before: [Price], shape: Shape, target: Rectangle) -> Bool {
  every y in 0..shape.height {
    every x in 0..shape.width {
      price_at(after, shape, x, y)
        == if is_in(target, x, y) { covered } else { price_at(before, shape, x, y) }
    }
  }
}

proof fn counts_only_new(plan: Plan, target: Rectangle) {
  require is_inside(target, plan.shape)
  claim cost_of_new(plan.prices, plan.shape, target)
    <= price_of_new(target, plan.chosen, plan.first_prices, plan.shape)
}

// The estimated cost of the rectangle's cells that no repeat covers yet.
pub fn Plan.estimate(self, target: Rectangle) -> Cost {
  require target.top <= target.bottom
  claim result == cost_of_new(@prices, @shape, target)

  var total = 0
  for y in target.top..target.bottom {
    invariant total == cost_of_new(@prices, @shape, Rectangle { ..target, bottom: y })

    row = @prices[y * @shape.width + target.left..y * @shape.width + target.right]
    total += row.sum(price => if price == covered { 0 } else { Int(price) })
  }

  total
}

spec fn cost_of_new(prices: [Price], shape: Shape, target: Rectangle) -> Int {
  range_list(target.top, target.bottom).sum(y => {
    row = prices.slice(y * shape.width + target.left, y * shape.width + target.right) else []
    row.sum(price => if price == covered { 0 } else { Int(price) })
  })
}
