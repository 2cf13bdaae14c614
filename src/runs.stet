// Splits a chart's rows into runs of cells that belong to one repeat, or to none.
import ./chart { Shape }
import ./placement { Point }
import ./repeats { Repeat }

// Repeats may overlap, and a cell then belongs to the first that's listed. Sorting that out takes
// time for each cell of each rectangle, so their total area is limited.
pub fn max_total_area(shape: Shape) -> Int { 16 * shape.area() }

// Calls `visit` with each run's first cell, its size and the index of its repeat, in reading order.
pub inline fn for_each<E>(repeats: [Repeat], shape: Shape, visit: fn(Point, Int, Int?) fails E) {
  // The repeats that cross the current row, in order, and those that begin further down.
  var active = List<Int>(), waiting = List.filled_by(repeats.size, index => index)
  waiting.sort_by_int(index => -repeats[index].placement.target.top)

  var owners = List.filled(shape.width, nobody)
  for y in 0..shape.height {
    before = active.size
    active.retain(index => repeats[index].placement.target.bottom > y)
    var has_changed = active.size < before
    while waiting.last() is some(index) and repeats[index].placement.target.top == y {
      active.push(index)
      waiting.pop()
      has_changed = true
    }

    if has_changed {
      active.sort()
      assign_owners(edit owners, repeats, active)
    }

    var x = 0
    while x < shape.width {
      owner = owners[x]
      count = owners[x..].find_where(other => other != owner) else shape.width - x
      visit(Point { x, y }, count, if owner == nobody { none } else { Int(owner) })
      x += count
    }
  }
}

pub fn covered_cells(repeats: [Repeat], shape: Shape) -> Int {
  var covered = 0
  for_each(repeats, shape, (_, count, owner) => {
    if owner is not none { covered += count }
  })

  covered
}

const nobody = i32(-1)

fn assign_owners(edit owners: [i32], repeats: [Repeat], active: [Int]) {
  owners.fill(nobody)
  for index in reverse active {
    target = repeats[index].placement.target
    owners[target.left..target.right].fill(i32(index))
  }
}
