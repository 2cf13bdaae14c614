// Lists the rectangles in a packed file, for a person. Rows and columns count from 1.
import ./bases { Base, Mismatch }
import ./chart { Shape }
import ./excerpts { Excerpts }
import ./fields { Unreadable }
import ./large/format
import ./packed
import ./placement { Point, Rectangle }
import ./repeats { Repeat }
import ./restoring
import ./runs

pub fn explain(file: [u8], base: read Base? = none) -> Text fails Unreadable | Mismatch {
  match restoring.restore(file, base) {
    :small(packed.Contents { chart: small, repeats, excerpts }) => {
      shape = small.grid.shape
      repeat_bits = repeats.map(repeat => repeat.bits(shape))
      describe_file(shape, small.lettering.symbols, repeats, repeat_bits, file.size, excerpts, base)
    }
    :large(format.Contents { chart: large, repeats, repeat_bits, excerpts, sections: _ }) => {
      shape = large.canvas.shape
      describe_file(shape, large.lettering.symbols, repeats, repeat_bits, file.size, excerpts, base)
    }
  }
}

// `repeat_bits` has what the file spends on each repeat.
fn describe_file(
  shape: Shape,
  symbols: [Char],
  repeats: [Repeat],
  repeat_bits: [Int],
  file_size: Size,
  borrowed: read Excerpts? = none,
  base: read Base? = none,
) -> Text {
  copies = excerpts.all_copies(borrowed, repeats)
  copied = runs.covered_cells(copies, shape)
  threads = shape.threads.with_noun("thread", "threads")
  rectangles = copies.size.with_noun("rectangle", "rectangles")
  var text = "{shape.width} by {shape.height} stitches in {threads}, packed in {file_size} bytes\n"
  text.add("{copied * 100 / shape.area()}% copied, by {rectangles}\n")
  if borrowed is some(needed) {
    base_symbols = (base else panic("a file with excerpts was read with its base")).symbols[..]
    text.add("needs a base of {needed.base.width} by {needed.base.height}\n")
    if needed.takes_notes() { text.add("takes its notes from the base\n") }
    for excerpt in needed.listed {
      bits = excerpts.bits_of(excerpt, shape, needed.base)
      text.add("{describe_repeat(excerpt, "from base", base_symbols, symbols)} ({bits} bits)\n")
    }
  }

  for k, repeat in repeats {
    text.add("{describe_repeat(repeat, "from", symbols, symbols)} ({repeat_bits[k]} bits)\n")
  }

  text
}

fn describe_repeat(repeat: Repeat, from: Str, source_symbols: [Char], symbols: [Char]) -> Text {
  target = repeat.placement.target
  var text = "{target.width()} by {target.height()} at {position(target)}"
  text.add(" {from} {position(repeat.placement.source())}, {repeat.placement.orientation.label}")
  for swap in repeat.swaps {
    text.add(", {printable(source_symbols[swap.from])} to {printable(symbols[swap.to])}")
  }

  if not repeat.departures.is_empty() {
    text.add(", {repeat.departures.size.with_noun("departure", "departures")}")
  }

  text
}

fn position(rectangle: Rectangle) -> Text { "row {rectangle.top + 1} column {rectangle.left + 1}" }

// The symbols come from someone else's file, so one that could control the terminal is spelled out.
fn printable(symbol: Char) -> Text {
  if symbol.is_unsafe_to_print() or symbol.is_space() {
    "U+{Int(symbol).hex(4).upper_ascii()}"
  } else {
    "{symbol}"
  }
}
