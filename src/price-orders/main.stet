// The command that drives the library. It reads a night as JSON, and prints its bills.
import cli
import io
import json
import system
import ../nights { Night }
import ./report

// Prices a night's imagery orders, given as JSON in FILE or on standard input.
data Options {
  file: cli.File?,
  holdings: Bool,  // also list what was billed, as holdings for later nights
}

Options is cli.Cli { file as "FILE" }

fn report_error(exit_code: u8, message: Str) -> u8 {
  io.report(exit_code, "price-orders: {system.unquoted_line(message)}")
}

fn main() -> u8 {
  options = cli.read<Options>("price-orders") catch e { return cli.report(e) }
  input = io.reader_or_stdin(options.file?.path()).read_all() catch e {
    return report_error(2, "{e}")
  }

  // An unknown field is refused, since a misspelled limit would let an order accept any scene.
  night = json.decode_strict<Night>(input) catch e { return report_error(1, "{e}") }
  priced = night.price() catch e { return report_error(1, e.text()) }
  io.with_stdout(print => print(report.text(priced, options.holdings))) catch e {
    return report_error(3, "the output is incomplete: {e}")
  }

  0
}
