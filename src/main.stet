// skymatch RADIO OPTICAL
//
// Exits with 1 for a damaged catalog, 2 for a wrong option or a file that can't be read, and 3 if
// output was lost.
import cli
import io
import system
import ./catalog { Catalog, Invalid, Kind, Parser }
import ./matching
import ./report
import ./settings { Settings }

// Says which galaxy produced each radio source.
data Options {
  radio: cli.File,    // CSV with the columns id, ra, dec, error and flux
  optical: cli.File,  // CSV with the columns id, ra, dec, error and mag
  settings: Settings,
}

Options is cli.Cli { radio as "RADIO", optical as "OPTICAL" }

type Failure { exit_code: u8, message: Text }

fn read_catalog(file: cli.File, kind: Kind) -> Catalog {
  {
    var input = io.reader(file.path())
    var parser = Parser(kind, input.read_line() else [])
    for chunk in take input { parser.add(chunk) }
    parser.finish()
  } catch e {
    fail match e {
      Invalid(invalid) => Failure { exit_code: 1, message: "{file.text()}: {invalid.message}" }
      io.Error(error) => Failure { exit_code: 2, message: "{error}" }
    }
  }
}

fn run(options: Options) {
  radio = read_catalog(options.radio, :radio)
  optical = read_catalog(options.optical, :optical)
  matches = matching.run(radio.sources, optical.sources, options.settings)
  pieces = report.pieces(matches, radio, optical, options.settings.confidence)
  io.with_stdout(add => {
    for piece in pieces { add(piece) }
  }) catch e {
    fail Failure { exit_code: 3, message: "the output is incomplete: {e}" }
  }
}

fn main() -> u8 {
  options = cli.read<Options>("skymatch") catch e { return cli.report(e) }
  run(options) catch failure {
    return io.report(failure.exit_code, "skymatch: {system.unquoted_line(failure.message)}")
  }

  0
}
