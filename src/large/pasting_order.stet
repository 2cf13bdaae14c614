// The terms in which pasting is proved to read only cells that have been filled in.
part of pasting

spec fn has_reached(progress: Progress, k: Int, row: Int) -> Bool {
  0 <= k < progress.reached.size and progress.reached[k] >= row
}

// Whether each repeat that covers the cell has been pasted there. The other cells come first.
spec fn is_filled(repeats: [Repeat], progress: Progress, x: Int, y: Int) -> Bool {
  every k in 0..repeats.size {
    if is_in(repeats[k].placement.target, x, y) { has_reached(progress, k, y + 1) }
  }
}

spec fn source_is_filled(repeats: [Repeat], progress: Progress, placed: Placement) -> Bool {
  every y in placed.target.top..placed.target.bottom {
    every x in placed.target.left..placed.target.right {
      is_filled(repeats, progress, source_column(placed, x, y), source_row(placed, x, y))
    }
  }
}

// A row is pasted from left to right, so it may also read what it has just written.
spec fn row_source_is_filled(
  repeats: [Repeat],
  progress: Progress,
  placed: Placement,
  y: Int,
) -> Bool {
  every x in placed.target.left..placed.target.right {
    (column, row) = (source_column(placed, x, y), source_row(placed, x, y))
    is_filled(repeats, progress, column, row) or (row == y and placed.target.left <= column < x)
  }
}

// Whether repeat k has now reached the row, and no other has moved.
spec fn is_advanced(after: Progress, before: Progress, k: Int, row: Int) -> Bool {
  0 <= k < before.reached.size
    and after.reached == before.reached.with_item_at(k, max(before.reached[k], row))
}

spec fn reads_above(placed: Placement, row: Int) -> Bool {
  every y in placed.target.top..placed.target.bottom {
    every x in placed.target.left..placed.target.right { source_row(placed, x, y) < row }
  }
}

spec fn top_of(repeats: [Repeat], k: Int) -> Int { repeats.get(k)?.placement.target.top else 0 }

spec fn bottom_of(repeats: [Repeat], k: Int) -> Int {
  repeats.get(k)?.placement.target.bottom else 0
}

spec fn is_late(by_part: [List<Int>], k: Int) -> Bool { by_part.any(part => part.has(k)) }
spec fn is_open(open: [Open], k: Int) -> Bool { open.any(entry => entry.index == k) }

// The late repeats are all below the row, and read only from above it.
spec fn are_late(by_part: [List<Int>], repeats: [Repeat], row: Int) -> Bool {
  every k in 0..repeats.size {
    if is_late(by_part, k) {
      top_of(repeats, k) >= row and reads_above(repeats[k].placement, row)
    }
  }
}

// None of the waiting repeats begins above row y, and the highest is last.
spec fn are_waiting(waiting: [Int], repeats: [Repeat], y: Int) -> Bool {
  (every k in waiting { 0 <= k < repeats.size and top_of(repeats, k) >= y })
    and every j in 0..waiting.size {
      every i in 0..j { top_of(repeats, waiting[i]) >= top_of(repeats, waiting[j]) }
    }
}

// Each open repeat crosses row y, and has been pasted above it.
spec fn are_open(open: [Open], repeats: [Repeat], progress: Progress, y: Int) -> Bool {
  every entry in open {
    0 <= entry.index < repeats.size
      and entry.left == repeats[entry.index].placement.target.left
      and top_of(repeats, entry.index) <= y < bottom_of(repeats, entry.index)
      and (top_of(repeats, entry.index) == y or has_reached(progress, entry.index, y))
  }
}

spec fn go_rightward(open: [Open]) -> Bool {
  every j in 0..open.size {
    every i in 0..j { open[i].left <= open[j].left }
  }
}

// Every repeat is finished, or else is in a list that will get to it by row y.
spec fn Schedule.is_at(self, repeats: [Repeat], progress: Progress, y: Int) -> Bool {
  progress.reached.size == repeats.size
    and are_waiting(@waiting, repeats, y)
    and are_open(@open, repeats, progress, y)
    and are_late(@by_part, repeats, @early_rows)
    and every k in 0..repeats.size {
      has_reached(progress, k, bottom_of(repeats, k))
        or @waiting.has(k)
        or is_open(@open, k)
        or (y <= @early_rows and is_late(@by_part, k))
    }
}

spec fn late_are_pasted(by_part: [List<Int>], repeats: [Repeat], progress: Progress) -> Bool {
  every k in 0..repeats.size {
    if is_late(by_part, k) { has_reached(progress, k, bottom_of(repeats, k)) }
  }
}

spec fn with_late(reached: [Int], by_part: [List<Int>], repeats: [Repeat]) -> [Int] {
  range_list(0, reached.size).map(k => {
    row = reached.get(k) else 0
    if is_late(by_part, k) { max(row, bottom_of(repeats, k)) } else { row }
  })
}
