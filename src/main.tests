// Runs the real main on a simulated machine. The tests of each feature are in command/.
import server/scenarios { CommandResult, run_command }
import ./catalog { Source }
import ./fixtures { Style, catalog_text }
import ./plain { Shapes }
import ./command/expected { refusal }

const example_radio: Str = embed "../example/radio.csv"
const example_optical: Str = embed "../example/optical.csv"
const example_matches: Str = embed "../example/matches.csv"

pub const box_names = "ra_min,ra_max,dec_min,dec_max\n"

// The text of each file that a run is given.
pub data Files { radio: Text, optical: Text, coverage: Text? = none, mask: Text? = none }

// Runs a scene on a machine that has these files as r, o, c and m. A test calls this only to act
// during a run, or to choose the whole command line or the environment.
pub fn Files.on_machine(self, environment: [Str] = [], scene: fn()) {
  var named: List<(Str, [u8])> = [("r", @radio.bytes), ("o", @optical.bytes)]
  if @coverage is some(coverage) { named.push(("c", coverage.bytes)) }
  if @mask is some(mask) { named.push(("m", mask.bytes)) }
  scenarios.run(main, autostart: false, settings: environment, files: named, scene)
}

// Runs the command on these files, with any other options.
pub fn Files.run(self, options: Str = "") -> CommandResult {
  var arguments = "r o", outcome = CommandResult {}
  if @coverage is not none { arguments.add(" --coverage c") }
  if @mask is not none { arguments.add(" --mask m") }
  @on_machine(scene: () => { outcome = run_command("{arguments} {options}") })
  outcome
}

// Returns the rows that a successful run prints, after its totals and the names of its columns.
pub fn Files.rows(self, options: Str = "") -> List<Text> {
  outcome = @run(options)
  expect outcome.exit_code == 0
  outcome.stdout.lines().filter(line => not line.starts_with("#"))[1..].map(line => "{line}")
}

pub fn example() -> Files { Files { radio: example_radio, optical: example_optical } }

// Writes out made-up catalogs, and a file for each list of shapes that's given.
pub fn files_of(
  sources: [Source],
  galaxies: [Source],
  style: Style,
  given: Shapes = Shapes {},
) -> Files {
  coverage = given.boxes.map(boxes => {
    box_names + boxes.map(box => "{box.ra_min},{box.ra_max},{box.dec_min},{box.dec_max}\n").join("")
  })

  mask = given.circles.map(circles => {
    "ra,dec,radius\n"
      + circles.map(one => "{one.center.ra},{one.center.dec},{one.radius}\n").join("")
  })

  Files {
    radio: catalog_text(sources, "flux", style),
    optical: catalog_text(galaxies, "mag", style),
    coverage,
    mask,
  }
}

test "the example" with scenarios {
  expect example().run() == CommandResult { stdout: example_matches }
}

test "each kind of failure has its message and exit code, and prints no matches" with scenarios {
  files = Files { ..example(), optical: "{example_optical}G8,1,91,0,20\n" }
  expect files.run() == refusal(1, "o: line 9: dec must be a number of degrees from -90 to 90")
  files.on_machine(scene: () => {
    expect run_command("r x") == refusal(2, `"x": no such file or folder`)
  })

  expect files.run("--pair-span 61")
    == refusal(2, "--shift must be at least twice --pair-span (see --help)")
  expect files.run("--confidence 0.5")
    == refusal(2, "--confidence must be 0.7 to 0.999 (see --help)")
}

test "the plain version prints the example" {
  expect plain.output(example_radio, example_optical, Settings {}) == example_matches
}
