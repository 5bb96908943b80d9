// untangle [FILE] [--out FILE] [--deep] [--names]
import cli
import io
import system
import ./untangle { untangle }

// Removes needless groups from an SVG drawing, and says why each of the others was kept.
// For example, to clear out a clipped frame too: untangle --deep logo.svg -o simple.svg
// Or to call the shapes of a group "Leaves" Leaves-1, Leaves-2 and so on: untangle --names logo.svg
data Options {
  file: cli.FileOrDash?,  // the drawing to read, or else standard input
  out: cli.FileOrDash?,   // write the new drawing here, and not to standard output
  deep: Bool,             // also untangle inside opacity, clipping, masks, filters and blending
  names: Bool,            // give shapes ids, after the dissolved groups that they came from
}

Options is cli.Cli { file as "FILE", out as "-o --out" }

fn report_error(exit_code: u8, message: Str) -> u8 {
  io.report(exit_code, "untangle: {system.unquoted_line(message)}")
}

// `file` is none for a pipe or a terminal.
data Input { bytes: List<u8>, file: io.Stat? }

fn read_input(path: Path?) -> Input {
  if path is some(name) {
    return Input { bytes: io.reader(name).read_all(), file: io.stat(name) }
  }

  redirected = io.open_stdin() else return Input { bytes: io.read_stdin(), file: none }
  Input { bytes: redirected.read_all(), file: redirected.stat() }
}

// Groups can't be put back, so the original is never replaced.
fn would_replace(input: Input, out: Path?) -> Bool {
  input.file is some(original)
    and out is some(path)
    and io.stat(path) is some(output)
    and output.is_same_file(original)
}

fn main() -> u8 {
  options = cli.read<Options>("untangle") catch e { return cli.report(e) }
  input = read_input(options.file?.path()) catch e { return report_error(2, "{e}") }

  is_in_place = would_replace(input, options.out?.path()) catch e { return report_error(3, "{e}") }
  if is_in_place {
    return report_error(2, "--out would replace the original drawing")
  }

  outcome = untangle(input.bytes, is_deep: options.deep, adds_names: options.names) catch e {
    return report_error(1, e.message)
  }

  io.save_or_print(options.out?.path(), add => add(outcome.drawing)) catch e {
    return report_error(3, "the drawing wasn't written: {e}")
  }

  io.print_error(outcome.report.format())
  0
}
