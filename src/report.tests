import ./chart
import ./file_helpers { sample }
import ./placement { Placement }
import ./repeats { Departure, Swap }

test "a report says where each repeat is, and how it differs from its source" {
  repeat = Repeat {
    placement: Placement(Rectangle.at(Point { x: 2, y: 1 }, 2, 1), :mirrored, Point { x: 1, y: 0 }),
    swaps: [Swap { from: 1, to: 2 }],
    departures: [Departure { offset: 1, thread: 1 }],
  }

  parsed = chart.parse(".x..\n..\u{1b}x")
  expect describe_file(parsed.grid.shape, parsed.lettering.symbols, [repeat], [33], 30).lines() == [
    "4 by 2 stitches in 3 threads, packed in 30 bytes",
    "25% copied, by 1 rectangle",
    "2 by 1 at row 2 column 3 from row 1 column 1, mirrored, x to U+001B, 1 departure (33 bits)",
  ]
}

test "it says which base is needed, and names an excerpt's source and threads by the base's" {
  base = bases.parse("#o#\no#o")
  excerpt = Repeat {
    placement: Placement(Rectangle.at(Point { x: 0, y: 0 }, 2, 1), :upright, Point { x: 1, y: 1 }),
    swaps: [Swap { from: 0, to: 0 }],
  }

  repeat = Repeat {
    placement: Placement(Rectangle.at(Point { x: 1, y: 0 }, 3, 1), :upright, Point { x: 0, y: 0 }),
  }

  shape = Shape { width: 5, height: 1, threads: 2 }
  expect describe_file(shape, ['x', 'o'], [repeat], [33], 30, Excerpts(base, [excerpt]), base)
      .lines()[1..]
    == [
      "80% copied, by 2 rectangles",
      "needs a base of 3 by 2",
      "2 by 1 at row 1 column 1 from base row 2 column 2, upright, # to x (25 bits)",
      "3 by 1 at row 1 column 2 from row 1 column 1, upright (33 bits)",
    ]
}

test "its fourth line says that the notes are the base's, even if no rectangle is" {
  base = bases.parse("#o#\no#o\n\n# DMC 310\n")
  shape = Shape { width: 5, height: 1, threads: 2 }
  expect describe_file(shape, ['x', 'o'], [], [], 50, excerpts.with_notes(none, base), base)
      .lines()[1..]
    == ["0% copied, by 0 rectangles", "needs a base of 3 by 2", "takes its notes from the base"]
}

// By FORMAT.md, the wallpaper's first takes 1 + 11 + 4 + 3 + 15 + 15 + 1 + 1 + 1 bits, since it
// begins nearby. Its second takes 1 + 19 + 13 + 3 + 5 + 15 + 1 + 1 + 1.
test "explain gives the bits that the file spends on each rectangle, in versions 1 and 2" {
  expect explain(sample("v2-wallpaper.stc")).lines()[2..] == [
    "507 by 520 at row 1 column 14 from row 1 column 1, upright (52 bits)",
    "16 by 507 at row 14 column 1 from row 1 column 1, upright (59 bits)",
  ]
  expect explain(sample("birds.stc")).lines()[3]
    == "7 by 50 at row 8 column 1 from row 1 column 17, turned left, o to . (50 bits)"
}
