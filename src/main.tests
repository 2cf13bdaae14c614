// These tests run the real main on a simulated machine.
import server/scenarios {
  CommandResult, check_all_or_nothing, read_file, read_file_bytes, run_command, write_file,
}

const heart = ".♥.♥.\n♥♥♥♥♥\n.♥♥♥.\n..♥..\n\n♥ DMC 321\n"

const wallpaper_file: [u8] = embed "../samples/v2-wallpaper.stc"

fn with_tool(scene: fn()) {
  scenarios.run(main, autostart: false, files: [("heart.txt", heart), ("old", "precious")], scene)
}

fn printed(lines: [Str]) -> CommandResult { CommandResult { stdout: lines.join("\n") + "\n" } }

fn refusal(exit_code: Int, message: Str) -> CommandResult {
  CommandResult { exit_code, stderr: "stitchpack: {message}\n" }
}

test "a chart is packed and unpacked, by files or by streams" with scenarios {
  with_tool(() => {
    expect run_command("pack heart.txt heart.stc") == CommandResult {}
    expect run_command("unpack heart.stc old") == CommandResult {}
    expect read_file("old") == heart

    expect run_command("explain heart.stc").stdout.ends_with("\n0% copied, by 0 rectangles\n")

    expect run_command("pack - piped.stc", input: heart) == CommandResult {}
    piped = read_file_bytes("piped.stc") else panic("it was just written")
    expect run_command("unpack - -", input: piped) == CommandResult { stdout: heart }
  })
}

test "a run that's refused says why, and leaves the files alone" with scenarios {
  with_tool(() => {
    expect run_command("pack - old", input: "ab\nabc\n")
      == refusal(1, "can't pack this: line 2 has a width of 3, not 2")
    expect run_command("unpack heart.txt old")
      == refusal(1, "can't unpack this: it isn't a packed chart")

    write_file("short.stc", copier.pack(heart)[..20])
    expect run_command("unpack short.stc old")
      == refusal(1, "can't unpack this: it's damaged or incomplete, since its checksum is wrong")

    expect run_command("pack old ./old") == refusal(2, "the output would overwrite the input")
    expect run_command("pack missing old") == refusal(2, "\"missing\": no such file or folder")
    expect run_command("pack heart.txt").exit_code == 2
    expect read_file("old") == "precious"
  })
}

const birds: [u8] = embed "../samples/birds.txt"

// Packs birds.txt into new.stc, from old.txt, which has other line endings and no notes.
fn with_base(scene: fn()) {
  with_tool(() => {
    write_file("birds.txt", birds)
    write_file("old.txt", birds.cut_bytes("\n\n").0.replace("\n", "\r\n"))
    expect run_command("pack --base old.txt birds.txt new.stc") == CommandResult {}
    scene()
  })
}

test "a base may be a file, standard input or the input itself" with scenarios {
  with_base(() => {
    expect run_command("unpack --base birds.txt new.stc old") == CommandResult {}
    expect read_file_bytes("old") == birds
    expect run_command("unpack --base - new.stc -", input: birds).stdout.bytes == birds
    expect run_command("explain --base old.txt new.stc").stdout.lines()[2]
      == "needs a base of 80 by 64"

    expect run_command("pack --base birds.txt birds.txt same.stc") == CommandResult {}
    expect read_file_bytes("same.stc") == read_file_bytes("new.stc")
  })
}

test "a base that's missing, different or no chart is refused, and the files are left alone"
    with scenarios {
  with_base(() => {
    for command in ["unpack new.stc old", "explain new.stc"] {
      expect run_command(command) == refusal(
        1,
        "can't unpack this: its base is missing: give --base the right chart of 80 by 64",
      )
      expect run_command("{command} --base heart.txt") == refusal(
        1,
        "can't unpack this: the base is different from the chart of 80 by 64 that it needs",
      )
    }

    // The base is read even for a file that needs none.
    write_file("heart.stc", copier.pack(heart))
    expect run_command("unpack --base old.txt heart.stc -") == CommandResult { stdout: heart }
    for command in ["pack heart.txt old", "unpack heart.stc old", "explain heart.stc"] {
      expect run_command("{command} --base -", input: "ab\nabc\n")
        == refusal(1, "the base isn't a chart: line 2 has a width of 3, not 2")
      expect run_command("{command} --base missing")
        == refusal(2, "\"missing\": no such file or folder")
    }

    for command in ["pack heart.txt old", "unpack new.stc old"] {
      expect run_command("{command} --base ./old")
        == refusal(2, "the output would overwrite the base")
    }

    for command in ["pack - old", "unpack - old", "explain -"] {
      expect run_command("{command} --base -", input: heart)
        == refusal(2, "the base and the input can't both be standard input")
    }

    expect read_file("old") == "precious"
  })
}

const key = "\n\n. DMC 2046 medium navy, 4 strands\nx DMC 717 light rose, 4 strands\n"

test "with --same-notes, the notes come from the base, and a base with others is refused"
    with scenarios {
  with_tool(() => {
    write_file("old.txt", "x..\n.x.{key}")
    expect run_command("pack --base old.txt --same-notes - new.stc", input: "xx{key}")
      == CommandResult {}
    expect run_command("unpack --base old.txt new.stc -") == CommandResult { stdout: "xx{key}" }
    expect run_command("explain --base old.txt new.stc").stdout.lines()[2..]
      == ["needs a base of 3 by 2", "takes its notes from the base"]

    write_file("rekeyed.txt", "x..\n.x.{key.replace("rose", "teal")}")
    for command in ["unpack new.stc old", "explain new.stc"] {
      expect run_command(command) == refusal(
        1,
        "can't unpack this: its base is missing: give --base the right chart of 3 by 2",
      )
      expect run_command("{command} --base rekeyed.txt") == refusal(
        1,
        "can't unpack this: the base has different notes from the chart of 3 by 2 that it needs",
      )
    }

    expect read_file("old") == "precious"
  })
}

test "--same-notes is a wrong command, unless it's for pack with a base" with scenarios {
  with_base(() => {
    for (command, message) in [
      ("pack heart.txt old", "--same-notes needs --base"),
      ("unpack --base old.txt new.stc old", "--same-notes is only for pack"),
      ("explain --base old.txt new.stc", "--same-notes is only for pack"),
      ("unpack new.stc old", "--same-notes is only for pack"),
    ] {
      refused = run_command("{command} --same-notes")
      expect refused.exit_code == 2 and refused.stdout == "" and refused.stderr.contains(message)
    }

    expect read_file("old") == "precious"
  })
}

const butterfly = """
  oo.#x.x.o#x#.x.x*.*.#*#o.*.*#.oo
  #ox#x.x#xx..xxxx****..**#*.*#*o#
  ooxxxx#o.o#xxo.oo.o**#o.o#****oo
  o.o.ooo#ox##x.o..o.*##*o#ooo.o.o
  o#.#o#.#.xx.x#oooo#*.**.#.#o#.#o
  o#.oo.#.xooxoo.oo.oo*oo*.x.oo.#o
  oox.xo#x..#.xoo##oo*.#..*#o*.*oo
  #x..#oxxx#.x#ox..*o#*.#***o#..*#
  #ox#x##o#oo##x.##.*##oo#o##*#*o#
  x#ox.#oo.o.ooo#oo#ooo.o.oo#.*o#*
  oox.#ooo#ooooo#oo#ooooo#ooo#.*oo
  x#ooxxxo#o.#x#oooo#*#.o#o***oo#*
  """

test "explain lists the copies in a chart that was packed from standard input" with scenarios {
  with_tool(() => {
    expect run_command("pack - butterfly.stc", input: "{butterfly}\n") == CommandResult {}
    expect run_command("explain butterfly.stc") == printed([
      "32 by 12 stitches in 5 threads, packed in 80 bytes",
      "50% copied, by 1 rectangle",
      "16 by 12 at row 1 column 17 from row 1 column 1, mirrored, x to *, 1 departure (49 bits)",
    ])
  })
}

const motif = """
  oo.#x.x.o#x#.x.x
  #ox#x.x#xx..xxxx
  ooxxxx#o.o#xxo.o
  o.o.ooo#ox##x.o.
  o#.#o#.#.xx.x#oo
  o#.oo.#.xooxoo.o
  oox.xo#x..#.xoo#
  #x..#oxxx#.x#ox.
  #ox#x##o#oo##x.#
  x#ox.#oo.o.ooo#o
  oox.#ooo#ooooo#o
  x#ooxxxo#o.#x#oo
  """

const turned_motif = """
  xox##ooooo#o
  #o#oxo##.ooo
  oxox.x..oxx.
  o.x#..o#.x##
  x#.x#xoooxxx
  xo##oo.#ox..
  xoo#x##.o#xx
  ooooxx.##o#.
  ##.#x.x.o.xo
  oooo#.oxxox#
  .o.o.#ox##.x
  #oo#x.x.#x.#
  xoo##xoxxxx.
  #ooxooo#.oxx
  o##.xo.oo.x.
  ooo#.#oo.oxx
  """

const motif_key = "\n\n. DMC 3865 winter white\nx DMC 321 red\no DMC 699 green\n# DMC 310 black\n"

test "a turned chart takes its stitches and notes from a base, but not from one that was resaved"
    with scenarios {
  with_tool(() => {
    (base, turned) = ("{motif}{motif_key}", "{turned_motif}{motif_key}")
    write_file("motif.txt", base)
    write_file("turned.txt", turned)
    expect run_command("pack --base motif.txt --same-notes turned.txt turned.stc")
      == CommandResult {}
    expect run_command("explain --base motif.txt turned.stc") == printed([
      "12 by 16 stitches in 4 threads, packed in 54 bytes",
      "100% copied, by 1 rectangle",
      "needs a base of 16 by 12",
      "takes its notes from the base",
      "12 by 16 at row 1 column 1 from base row 1 column 1, turned right (31 bits)",
    ])
    expect run_command("unpack --base - turned.stc -", input: base)
      == CommandResult { stdout: turned }

    write_file("resaved.txt", base.replace("\n", "\r\n"))
    expect run_command("unpack --base resaved.txt turned.stc -") == refusal(
      1,
      "can't unpack this: the base has different notes from the chart of 16 by 12 that it needs",
    )
  })
}

test "a garbled file is refused as damaged, and its base isn't blamed" with scenarios {
  with_tool(() => {
    write_file("old.txt", "xo\nox\n")
    write_file("garbled.stc", "STC\u{3}garbled on the line")
    expect run_command("unpack --base old.txt garbled.stc -")
      == refusal(1, "can't unpack this: it's damaged or incomplete, since its checksum is wrong")
  })
}

test "a chart with mixed line endings is refused" with scenarios {
  with_tool(() => {
    expect run_command("pack - -", input: "xo\nox\r\nxo\n")
      == refusal(1, "can't pack this: line 2 doesn't have the same line ending as line 1")
  })
}

// A large chart's text is written a piece at a time.
test "whatever fails while unpacking, the output is the old file or the new one" with scenarios {
  set_time_limit(120s)
  with_tool(() => {
    write_file("wallpaper.stc", wallpaper_file)
    check_all_or_nothing("unpack wallpaper.stc old")
  })
}

test "whatever fails, the output is the old file or the new one" with scenarios {
  with_tool(() => check_all_or_nothing("pack heart.txt old"))
}
