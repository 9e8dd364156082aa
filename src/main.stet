// skymatch RADIO OPTICAL
//
// Exits with 1 for a damaged catalog, 2 for a wrong option or a file that can't be read, and 3 if
// output was lost.
import cli
import cores
import io
import system
import tasks
import ./catalog { Invalid, Kind }
import ./galaxies { Galaxies, GalaxyStore }
import ./loading { Catalog, Loaded, SourceLists, Store }
import ./matching { Outcome }
import ./outline { Outline }
import ./report { Report }
import ./settings { Settings }
import ./shapes { BoxStore, HoleStore }

// Says which galaxy produced each radio source.
data Options {
  radio: cli.File,      // CSV with the columns id, ra, dec, error and flux
  optical: cli.File,    // CSV with the columns id, ra, dec, error and mag
  coverage: cli.File?,  // CSV of the observed boxes: ra_min, ra_max, dec_min and dec_max
  mask: cli.File?,      // CSV of the unusable circles: ra, dec and radius
  settings: Settings,
}

Options is cli.Cli {
  radio as "RADIO", optical as "OPTICAL", coverage as "--coverage FILE", mask as "--mask FILE"
}

type Failure { exit_code: u8, message: Text }

fn warn(message: Str) {
  Log.line("skymatch: warning: {system.unquoted_line(message)}")
}

fn read_catalog<S: Store + Copy + Owned>(file: cli.File, kind: Kind, empty: S) -> Loaded<S> {
  loaded = loading.load(file.path(), kind, empty) catch e {
    fail match e {
      Invalid(invalid) => Failure { exit_code: 1, message: "{file.text()}: {invalid.message}" }
      io.Error(error) => Failure { exit_code: 2, message: "{error}" }
    }
  }

  if not loaded.ends_in_line_feed {
    warn("{file.text()} doesn't end in a line feed, so it may have been cut short")
  }

  loaded
}

fn read_outline(options: Options) -> Outline {
  boxes = options.coverage.map(
    file => read_catalog(file, :coverage, BoxStore {}).stores.flat_map(store => store.boxes)
  )
  holes = options.mask.map(
    file => read_catalog(file, :mask, HoleStore {}).stores.flat_map(store => store.holes)
  )
  Outline(boxes, holes else [])
}

fn run(options: Options) {
  radio = Catalog(read_catalog(options.radio, :radio, SourceLists()))
  optical = read_catalog(options.optical, :optical, GalaxyStore(read_outline(options)))
  galaxies = Galaxies(take optical.stores, options.settings.field)
  Outcome { matches, totals } = matching.run(radio.sources, galaxies, options.settings)
  if totals.warning() is some(warning) { warn(warning) }
  report = Report {
    matches,
    totals,
    radio,
    optical: optical.ids,
    settings: options.settings,
    has_outline: options.coverage is not none or options.mask is not none,
  }

  // This fails if any output was lost.
  io.with_stdout(_ => report.print()) catch e {
    fail Failure { exit_code: 3, message: "the output is incomplete: {e}" }
  }

  // All is written, and freeing the galaxies page by page would only waste time.
  tasks.quit(0)
}

fn main() -> u8 {
  cores.use_huge_pages()
  options = cli.read<Options>("skymatch", reject_repeats: true) catch e { return cli.report(e) }
  run(options) catch failure {
    return io.report(failure.exit_code, "skymatch: {system.unquoted_line(failure.message)}")
  }

  0
}
