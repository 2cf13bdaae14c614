// Where a copy goes, where it reads from, and whether a decoder can follow it.
import ./chart { Shape }

// How a copy is turned from its source. To find a cell's source, swap the axes first, if at all.
pub table Orientation | label: Str            | swaps_axes: Bool | negates_x: Bool | negates_y: Bool {
  upright             | "upright"             | false            | false           | false
  mirrored            | "mirrored"            | false            | true            | false
  upside_down         | "flipped upside down" | false            | false           | true
  half_turned         | "turned halfway"      | false            | true            | true
  transposed          | "flipped along \\"    | true             | false           | false
  turned_left         | "turned left"         | true             | true            | false
  turned_right        | "turned right"        | true             | false           | true
  anti_transposed     | "flipped along /"     | true             | true            | true
}

// x counts columns from the left, and y counts rows from the top.
pub data Point { x: Int, y: Int }

pub fn Point.of_index(index: Int, shape: Shape) -> Point {
  Point { x: index % shape.width, y: index / shape.width }
}

// The position in reading order. For a step between two cells, it's the distance in that order.
pub fn Point.index(self, shape: Shape) -> Int { @y * shape.width + @x }

// Returns the step that the source takes when the copy takes this one.
pub fn Orientation.source_step(self, step: Point) -> Point {
  x = if @swaps_axes { step.y } else { step.x }
  y = if @swaps_axes { step.x } else { step.y }
  Point { x: if @negates_x { -x } else { x }, y: if @negates_y { -y } else { y } }
}

// `right` and `bottom` are just past the last column and row.
pub data Rectangle { left: Int, top: Int, right: Int, bottom: Int }

pub fn Rectangle.at(corner: Point, width: Int, height: Int) -> Rectangle {
  Rectangle { left: corner.x, top: corner.y, right: corner.x + width, bottom: corner.y + height }
}

pub fn Rectangle.whole(shape: Shape) -> Rectangle {
  Rectangle { left: 0, top: 0, right: shape.width, bottom: shape.height }
}

pub fn Rectangle.corner(self) -> Point { Point { x: @left, y: @top } }
pub fn Rectangle.width(self) -> Int { @right - @left }
pub fn Rectangle.height(self) -> Int { @bottom - @top }
pub fn Rectangle.area(self) -> Int { @width() * @height() }

pub fn Rectangle.has(self, cell: Point) -> Bool {
  @left <= cell.x < @right and @top <= cell.y < @bottom
}

// `origin` is the source that the cell (0, 0) would have, which is often off the chart. It stays
// the same as the target grows.
pub data Placement { target: Rectangle, orientation: Orientation, origin: Point }

// `first_source` is the cell that the target's top left corner reads.
pub fn Placement.new(
  target: Rectangle,
  orientation: Orientation,
  first_source: Point,
) -> Placement {
  step = orientation.source_step(target.corner())
  Placement {
    target,
    orientation,
    origin: Point { x: first_source.x - step.x, y: first_source.y - step.y },
  }
}

// Places one square as a copy of another. Both are named by their top left corners.
pub fn Placement.of_squares(
  target: Point,
  orientation: Orientation,
  source: Point,
  side: Int,
) -> Placement {
  first_source = Point {
    x: if orientation.negates_x { source.x + side - 1 } else { source.x },
    y: if orientation.negates_y { source.y + side - 1 } else { source.y },
  }

  Placement(Rectangle.at(target, side, side), orientation, first_source)
}

pub fn Placement.source_of(self, x: Int, y: Int) -> Point {
  step = @orientation.source_step(Point { x, y })
  Point { x: @origin.x + step.x, y: @origin.y + step.y }
}

// The rectangle that the copy reads.
pub fn Placement.source(self) -> Rectangle {
  first = @source_of(@target.left, @target.top)
  last = @source_of(@target.right - 1, @target.bottom - 1)
  Rectangle {
    left: min(first.x, last.x),
    top: min(first.y, last.y),
    right: max(first.x, last.x) + 1,
    bottom: max(first.y, last.y) + 1,
  }
}

// Whether the target is in the chart, and each of its cells reads one that comes before it.
//
// The decoder fills in all cells in reading order, whether they're copied or not. So a copy can
// read from beside it, or from its own earlier cells, as a repeating border does.
pub fn Placement.is_decodable(self, shape: Shape) -> Bool {
  claim result == (is_inside(@target, shape) and reads_only_known(self, shape))

  Rectangle { left, top, right, bottom } = @target
  if not (0 <= left < right <= shape.width and 0 <= top < bottom <= shape.height) { return false }

  // The source moves in straight lines, so what holds at the corners holds between them.
  @reads_earlier(left, top, shape)
    and @reads_earlier(right - 1, top, shape)
    and @reads_earlier(left, bottom - 1, shape)
    and @reads_earlier(right - 1, bottom - 1, shape)
}

fn Placement.reads_earlier(self, x: Int, y: Int, shape: Shape) -> Bool {
  source = @source_of(x, y)
  0 <= source.x < shape.width
    and 0 <= source.y
    and (source.y < y or (source.y == y and source.x < x))
}

// Whether the target is in the chart, and each of its cells reads one that's inside a base.
pub fn Placement.fits_base(self, shape: Shape, base: Shape) -> Bool {
  claim result == (is_inside(@target, shape) and reads_inside(self, base))

  Rectangle { left, top, right, bottom } = @target
  if not (0 <= left < right <= shape.width and 0 <= top < bottom <= shape.height) { return false }

  whole = Rectangle.whole(base)
  whole.has(@source_of(left, top)) and whole.has(@source_of(right - 1, bottom - 1))
}

// Whether a copy may be placed so. It reads the base, or with none the chart's earlier cells.
pub inline fn Placement.is_readable(self, shape: Shape, base: Shape?) -> Bool {
  if base is some(source) { @fits_base(shape, source) } else { @is_decodable(shape) }
}

pub spec fn is_in(target: Rectangle, x: Int, y: Int) -> Bool {
  target.left <= x < target.right and target.top <= y < target.bottom
}

pub spec fn is_inside(target: Rectangle, shape: Shape) -> Bool {
  0 <= target.left < target.right <= shape.width and 0 <= target.top < target.bottom <= shape.height
}

pub spec fn reads_only_known(placement: Placement, shape: Shape) -> Bool {
  every y in placement.target.top..placement.target.bottom {
    every x in placement.target.left..placement.target.right {
      is_known_at(source_column(placement, x, y), source_row(placement, x, y), x, y, shape)
    }
  }
}

pub spec fn reads_inside(placement: Placement, base: Shape) -> Bool {
  every y in placement.target.top..placement.target.bottom {
    every x in placement.target.left..placement.target.right {
      0 <= source_column(placement, x, y) < base.width
        and 0 <= source_row(placement, x, y) < base.height
    }
  }
}

// A decoder that has reached (x, y) knows the rows above, and the cells to its left.
pub spec fn is_known_at(column: Int, row: Int, x: Int, y: Int, shape: Shape) -> Bool {
  (0 <= row < y and 0 <= column < shape.width) or (row == y and 0 <= column < x)
}

// These three say which cell is read by (x, y), without the code's own `source_of`.
pub spec fn source_column(placement: Placement, x: Int, y: Int) -> Int {
  step = if placement.orientation.swaps_axes { y } else { x }
  placement.origin.x + if placement.orientation.negates_x { -step } else { step }
}

pub spec fn source_row(placement: Placement, x: Int, y: Int) -> Int {
  step = if placement.orientation.swaps_axes { x } else { y }
  placement.origin.y + if placement.orientation.negates_y { -step } else { step }
}

pub spec fn source_position(placement: Placement, shape: Shape, x: Int, y: Int) -> Int {
  source_row(placement, x, y) * shape.width + source_column(placement, x, y)
}
