// The command line. This is the only module that reads or writes files.
import cli
import cores
import io
import ./bases { Base }
import ./chart
import ./copier
import ./fields
import ./report
import ./restoring

// Packs stitch charts into small files. For any file, - means standard input or output.
data Options {
  base: cli.FileOrDash?,  // a chart that the sender and the receiver both have
  same_notes: Bool,       // with pack and --base, leave out notes that are the same as the base's
  command: Command,
}
  where not same_notes or command is :pack(_, _), "--same-notes is only for pack",
    not same_notes or base is not none, "--same-notes needs --base"

type Command =
  | pack(chart: cli.FileOrDash, packed: cli.FileOrDash)  // pack a chart
  | unpack(packed: cli.FileOrDash, chart: cli.FileOrDash)  // restore a chart, byte for byte
  | explain(packed: cli.FileOrDash)  // list the rectangles that a packed chart copies

Options is cli.Cli { base as "--base OLD", command as "COMMAND" }

table Clash       | message: LogLine {
  output_is_input | "the output would overwrite the input"
  output_is_base  | "the output would overwrite the base"
  both_from_stdin | "the base and the input can't both be standard input"
}

// Standard input or output may have been redirected to a file.
fn is_same_file(from: Path?, to: Path?) -> Bool {
  input = io.stat(from else "/dev/stdin") else return false
  output = io.stat(to else "/dev/stdout") else return false
  input.kind is :file and input.is_same_file(output)
}

// Reads the input and any base, unless the output would replace one of them.
fn read_inputs(from: Path?, old_chart: cli.FileOrDash?, to: Path?) -> (List<u8>, Base?) {
  if is_same_file(from, to) { fail Clash.output_is_input }
  base = old_chart else return (read_whole(from), none)
  if is_same_file(base.path(), to) { fail Clash.output_is_base }
  if base.path() is none and from is none { fail Clash.both_from_stdin }
  (read_whole(from), bases.parse(read_whole(base.path())))
}

fn read_whole(from: Path?) -> List<u8> {
  // A plain file is read straight into a list of its size.
  if from is some(path)
      and io.stat(path) is some(stat)
      and stat.kind is :file
      and stat.size >= 1 << 18 {
    cores.use_huge_pages()
    return io.read(path)
  }

  io.reader_or_stdin(from).read_all()
}

// Nothing is written until the input has been accepted, and then a file is replaced in one step.
fn run(options: Options) {
  match options.command {
    :pack(from, to) => {
      (input, base) = read_inputs(from.path(), options.base, to.path())
      file = copier.pack(input, base, same_notes: options.same_notes)
      io.save_or_print(to.path(), add => add(file))
    }
    :unpack(from, to) => {
      (input, base) = read_inputs(from.path(), options.base, to.path())
      restored = restoring.restore(input, base)
      io.save_or_print(to.path(), add => restored.render(add))
    }
    :explain(from) => {
      (input, base) = read_inputs(from.path(), options.base, none)
      explanation = report.explain(input, base)
      io.save_or_print(none, add => add(explanation))
    }
  }
}

fn main() -> u8 {
  options = cli.read<Options>("stitchpack") catch e { return cli.report(e) }
  run(options) catch failure {
    return match failure {
      chart.Invalid(why) => io.report(1, "stitchpack: can't pack this: {why}")
      fields.Unreadable(why) => io.report(1, "stitchpack: can't unpack this: {why}")
      bases.Mismatch(why) => io.report(1, "stitchpack: can't unpack this: {why}")
      bases.NotAChart(e) => io.report(1, "stitchpack: the base isn't a chart: {e.why}")
      Clash(clash) => io.report(2, "stitchpack: {clash.message}")
      io.Error(why) => io.report(2, "stitchpack: {why}")
    }
  }

  0
}
