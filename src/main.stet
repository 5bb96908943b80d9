// untangle [FILE] [--out FILE]
import cli
import io
import system
import ./untangle { untangle }

// Removes needless groups from an SVG drawing, and says why each of the others was kept.
data Options {
  file: cli.FileOrDash?,  // the drawing to read, or else standard input
  out: cli.FileOrDash?,   // write the new drawing here, and not to standard output
}

Options is cli.Cli { file as "FILE", out as "-o --out" }

fn report_error(exit_code: u8, message: Str) -> u8 {
  io.report(exit_code, "untangle: {system.unquoted_line(message)}")
}

// Groups can't be put back, so the original is never replaced.
fn would_replace_input(options: Options) -> Bool {
  options.file?.path() is some(input)
    and options.out?.path() is some(output)
    and io.is_same_file(input, output)
}

fn main() -> u8 {
  options = cli.read<Options>("untangle") catch e { return cli.report(e) }
  input = io.reader_or_stdin(options.file?.path()).read_all() catch e {
    return report_error(2, "{e}")
  }

  is_in_place = would_replace_input(options) catch e { return report_error(3, "{e}") }
  if is_in_place {
    return report_error(2, "--out would replace the original drawing")
  }

  outcome = untangle(input) catch e { return report_error(1, e.message) }
  io.save_or_print(options.out?.path(), add => add(outcome.drawing)) catch e {
    return report_error(3, "the drawing wasn't written: {e}")
  }

  io.print_error(outcome.report.format())
  0
}
