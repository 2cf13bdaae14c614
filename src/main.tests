// These tests run the real main on a simulated machine.
import server/scenarios {
  CommandResult, check_all_or_nothing, read_file, read_file_bytes, run_command, write_file,
}

const heart = ".♥.♥.\n♥♥♥♥♥\n.♥♥♥.\n..♥..\n\n♥ DMC 321\n"

const wallpaper_file: [u8] = embed "../samples/v2-wallpaper.stc"

fn with_tool(scene: fn()) {
  scenarios.run(main, autostart: false, files: [("heart.txt", heart), ("old", "precious")], scene)
}

fn refusal(exit_code: Int, message: Str) -> CommandResult {
  CommandResult { exit_code, stderr: "stitchpack: {message}\n" }
}

test "a chart is packed and unpacked, by files or by streams" with scenarios {
  with_tool(() => {
    expect run_command("pack heart.txt heart.stc") == CommandResult {}
    expect run_command("unpack heart.stc old") == CommandResult {}
    expect read_file("old") == heart

    expect run_command("explain heart.stc").stdout.ends_with("\n0% copied, by 0 rectangles\n")

    expect run_command("pack - piped.stc", input: heart) == CommandResult {}
    piped = read_file_bytes("piped.stc") else panic("it was just written")
    expect run_command("unpack - -", input: piped) == CommandResult { stdout: heart }
  })
}

test "a run that's refused says why, and leaves the files alone" with scenarios {
  with_tool(() => {
    expect run_command("pack - old", input: "ab\nabc\n")
      == refusal(1, "can't pack this: line 2 has a width of 3, not 2")
    expect run_command("unpack heart.txt old")
      == refusal(1, "can't unpack this: it isn't a packed chart")

    write_file("short.stc", copier.pack(heart)[..20])
    expect run_command("unpack short.stc old")
      == refusal(1, "can't unpack this: it's damaged or incomplete, since its checksum is wrong")

    expect run_command("pack old ./old") == refusal(2, "the output would overwrite the input")
    expect run_command("pack missing old") == refusal(2, "\"missing\": no such file or folder")
    expect run_command("pack heart.txt").exit_code == 2
    expect read_file("old") == "precious"
  })
}

// A large chart's text is written a piece at a time.
test "whatever fails while unpacking, the output is the old file or the new one" with scenarios {
  set_time_limit(120s)
  with_tool(() => {
    write_file("wallpaper.stc", wallpaper_file)
    check_all_or_nothing("unpack wallpaper.stc old")
  })
}

test "whatever fails, the output is the old file or the new one" with scenarios {
  with_tool(() => check_all_or_nothing("pack heart.txt old"))
}
