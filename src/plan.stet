// Decides which repeats are used. The search only proposes them, and this is the one way in.
import ./chart { Shape }
import ./placement { Rectangle, is_inside, reads_only_known }
import ./range_coder { Cost, one_bit }
import ./repeats { Repeat }
import ./runs

// What a cell is estimated to cost if it's coded from its neighbors, or else `covered`.
pub type Price = u16
pub const covered: Price = 0xffff

// A cost of over 255 bits, which takes thousands of threads, is estimated low.
pub fn price_for(cost: Cost) -> Price { Price(min(cost, covered - 1)) }

// `estimate` is the cost of the cells that were new when the repeat was chosen.
data Choice { repeat: Repeat, estimate: Cost }

pub type Plan {
  pub readonly shape: Shape,
  pub readonly prices: List<Price>,
  choices: List<Choice> = [],
  total_area: Int = 0,
}
  claim every choice in @choices { choice.repeat.bits(@shape) * one_bit < choice.estimate }
  claim every choice in @choices { reads_only_known(choice.repeat.placement, @shape) }

pub fn Plan.new(shape: Shape, take prices: List<Price>) -> Plan {
  require prices.size == shape.area()

  Plan { shape, prices }
}

pub fn Plan.repeats(self) -> List<Repeat> { @choices.map(choice => choice.repeat) }

// Uses the repeat if it pays for itself, and returns whether it did.
pub fn Plan.offer(edit self, take repeat: Repeat) -> Bool {
  claim result
    == (is_inside(repeat.placement.target, @shape)
      and reads_only_known(repeat.placement, @shape)
      and old @total_area + repeat.placement.target.area() <= runs.max_total_area(@shape)
      and repeat.bits(@shape) * one_bit < cost_of_new(old @prices, @shape, repeat.placement.target))
  claim @choices.size == old @choices.size + Int(result)

  target = repeat.placement.target
  if not repeat.placement.is_decodable(@shape) { return false }
  if @total_area + target.area() > runs.max_total_area(@shape) { return false }
  estimate = @estimate(target)
  if repeat.bits(@shape) * one_bit >= estimate { return false }

  for y in target.top..target.bottom {
    @prices[y * @shape.width + target.left..y * @shape.width + target.right].fill(covered)
  }

  @total_area += target.area()
  @choices.push(Choice { repeat, estimate })
  true
}

// The estimated cost of the rectangle's cells that no repeat covers yet.
pub fn Plan.estimate(self, target: Rectangle) -> Cost {
  require target.top <= target.bottom
  claim result == cost_of_new(@prices, @shape, target)

  var total = 0
  for y in target.top..target.bottom {
    invariant total == cost_of_new(@prices, @shape, Rectangle { ..target, bottom: y })

    row = @prices[y * @shape.width + target.left..y * @shape.width + target.right]
    total += row.sum(price => if price == covered { 0 } else { Int(price) })
  }

  total
}

spec fn cost_of_new(prices: [Price], shape: Shape, target: Rectangle) -> Int {
  range_list(target.top, target.bottom).sum(y => {
    row = prices.slice(y * shape.width + target.left, y * shape.width + target.right) else []
    row.sum(price => if price == covered { 0 } else { Int(price) })
  })
}
