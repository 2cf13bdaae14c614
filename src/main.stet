// The command line. This is the only module that reads or writes files.
import cli
import cores
import io
import ./bases
import ./chart
import ./copier
import ./fields

// Packs stitch charts into small files. For any file, - means standard input or output.
type Command =
  | pack(chart: cli.FileOrDash, packed: cli.FileOrDash)  // pack a chart
  | unpack(packed: cli.FileOrDash, chart: cli.FileOrDash)  // restore a chart, byte for byte
  | explain(packed: cli.FileOrDash)  // list the rectangles that a packed chart copies

Command is cli.Cli

type SameFile {}

// Standard input or output may have been redirected to a file.
fn is_same_file(from: Path?, to: Path?) -> Bool {
  input = io.stat(from else "/dev/stdin") else return false
  output = io.stat(to else "/dev/stdout") else return false
  input.kind is :file and input.is_same_file(output)
}

// Reads the input, unless the output would replace it.
fn read_input(from: Path?, to: Path?) -> List<u8> {
  if is_same_file(from, to) { fail SameFile {} }

  // A plain file is read straight into a list of its size.
  if from is some(path)
      and io.stat(path) is some(stat)
      and stat.kind is :file
      and stat.size >= 1 << 18 {
    cores.use_huge_pages()
    return io.read(path)
  }

  io.reader_or_stdin(from).read_all()
}

// Nothing is written until the input has been accepted, and then a file is replaced in one step.
fn run(command: Command) {
  match command {
    :pack(from, to) => {
      file = copier.pack(read_input(from.path(), to.path()))
      io.save_or_print(to.path(), add => add(file))
    }
    :unpack(from, to) => {
      restored = copier.restore(read_input(from.path(), to.path()))
      io.save_or_print(to.path(), add => restored.render(add))
    }
    :explain(from) => {
      report = copier.explain(read_input(from.path(), none))
      io.save_or_print(none, add => add(report))
    }
  }
}

fn main() -> u8 {
  command = cli.read<Command>("stitchpack") catch e { return cli.report(e) }
  run(command) catch failure {
    return match failure {
      chart.Invalid(why) => io.report(1, "stitchpack: can't pack this: {why}")
      fields.Unreadable(why) => io.report(1, "stitchpack: can't unpack this: {why}")
      bases.Mismatch(why) => io.report(1, "stitchpack: can't unpack this: {why}")
      SameFile(_) => io.report(2, "stitchpack: the output would overwrite the input")
      io.Error(why) => io.report(2, "stitchpack: {why}")
    }
  }

  0
}
