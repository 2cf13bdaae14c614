// The command line. This is the only module that reads or writes files.
import cli
import io
import ./chart
import ./copier
import ./fields

// Packs stitch charts into small files. For any file, - means standard input or output.
type Command =
  | pack(chart: cli.FileOrDash, packed: cli.FileOrDash)  // pack a chart
  | unpack(packed: cli.FileOrDash, chart: cli.FileOrDash)  // restore a chart, byte for byte
  | explain(packed: cli.FileOrDash)  // list the rectangles that a packed chart copies

Command is cli.Cli

type SameFile {}

// Nothing is written until the whole result is ready, and then a file is replaced in one step.
fn convert<E>(from: Path?, to: Path?, change: fn([u8]) -> List<u8> fails E) {
  if from is some(source) and to is some(target) and io.is_same_file(source, target) {
    fail SameFile {}
  }

  result = change(io.reader_or_stdin(from).read_all())
  io.save_or_print(to, add => add(result))
}

fn run(command: Command) {
  match command {
    :pack(from, to) => convert(from.path(), to.path(), copier.pack)
    :unpack(from, to) => convert(from.path(), to.path(), copier.unpack)
    :explain(from) => convert(from.path(), none, copier.explain)
  }
}

fn main() -> u8 {
  command = cli.read<Command>("stitchpack") catch e { return cli.report(e) }
  run(command) catch failure {
    return match failure {
      chart.Invalid(why) => io.report(1, "stitchpack: can't pack this: {why}")
      fields.Unreadable(why) => io.report(1, "stitchpack: can't unpack this: {why}")
      SameFile(_) => io.report(2, "stitchpack: the output would overwrite the input")
      io.Error(why) => io.report(2, "stitchpack: {why}")
    }
  }

  0
}
