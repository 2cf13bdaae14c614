// Prices the search's repeats again, by what the model would really spend on their cells.
//
// The search can't wait for a model, and goes by corners. Dithering and other textures are full of
// those and yet cheap to code, so most of the copies that it makes there would lose bytes.
import masks
import parallel
import cpu/simd
import cpu/simd512
import ../chart { Shape }
import ../placement { Rectangle }
import ../plan { Price, price_for }
import ../range_coder { Cost, one_bit }
import ../repeats { Repeat }
import ./bands
import ./canvas { Canvas }
import ./guesses { Guesser }
import ./listing { most_bits }
import ./model { Model, for_each_lane }
import ./tiles { Board, cells_in, load_tile }

// `model` is for the chart with no repeats.
pub fn worthwhile(take repeats: List<Repeat>, canvas: Canvas, model: Model) -> List<Repeat> {
  // It only thins the list, so what the search claims of each repeat still holds.
  claim every repeat in result { result.count_of(repeat) <= (old repeats).count_of(repeat) }

  verdicts = parallel.filled_by(repeats.size, k => {
    target = repeats[k].placement.target
    (target, costs_more(target, canvas, model, hurdle(repeats[k], canvas.shape)))
  })

  cheap = Set.of(verdicts.filter_map(((target, pays)) => if pays { none } else { target }))
  repeats.retain(repeat => not cheap.has(repeat.placement.target))
  repeats
}

// A long description is mostly departures, as in a texture, where the hole costs something too. A
// short one is usually of a motif that's often copied, which this model knows better than the
// file's will. So a repeat is charged a quarter more than its bits, less this many.
const forgiven_bits = 32

fn hurdle(repeat: Repeat, shape: Shape) -> Cost {
  (most_bits(repeat, shape) * 5 / 4 - forgiven_bits) * one_bit
}

// It stops as soon as it knows, which takes only a few tiles of a good repeat.
simd fn costs_more(target: Rectangle, canvas: Canvas, model: Model, limit: Cost) -> Bool {
  simd512.enable()
  simd.enable_gathers()
  var cost = 0
  for y in target.top..target.bottom by 8 {
    for x in target.left..target.right by 8 {
      cost += cost_of_tile(canvas, y * canvas.shape.width + x, cells_in(target, x, y), model)
      if cost > limit { return true }
    }
  }

  false
}

inline fn cost_of_tile(canvas: Canvas, at: Int, counted: Board, model: Model) -> Cost {
  (cells, width) = (canvas.cells[..], u32(canvas.shape.width))
  guesser = Guesser.of((right, down) => load_tile(cells, at + down * width + right, width))
  bands.cost_of(load_tile(cells, at, width), guesser, counted, model)
}

// Gives each cell a price, for the search of a base. A tile's cost is shared by its cells that
// differ from the one to their left or the one above, so plain ground has none.
pub fn prices_of(canvas: Canvas, model: Model) -> List<Price> {
  var prices = List.filled(canvas.shape.area(), Price(0))
  prices.parallel_chunks(8 * canvas.shape.width, (start, edit rows) => {
    price_rows(canvas, start / canvas.shape.width, model, edit rows)
  })

  prices
}

simd fn price_rows(canvas: Canvas, top: Int, model: Model, edit prices: [Price]) {
  simd512.enable()
  simd.enable_gathers()
  (cells, width) = (canvas.cells[..], u32(canvas.shape.width))
  whole = Rectangle.whole(canvas.shape)
  for left in 0..width by 8 {
    (at, inside) = (top * width + left, cells_in(whole, left, top))
    (tile, beside, above) = (
      load_tile(cells, at, width),
      load_tile(cells, at - 1, width),
      load_tile(cells, at - width, width),
    )

    // The chart's first row and column have nothing to differ from.
    across = masks.bitmask_x64(k => tile[k] != beside[k])
      & cells_in(Rectangle { ..whole, left: 1 }, left, top)
    down = masks.bitmask_x64(k => tile[k] != above[k])
      & cells_in(Rectangle { ..whole, top: 1 }, left, top)
    changes = across | down
    if changes == 0 { continue }

    price = price_for(cost_of_tile(canvas, at, inside, model) / changes.count_ones())
    for_each_lane(changes, k => { prices[k / 8 * width + left + k % 8] = price })
  }
}
