// How the command reads its options.
import server/scenarios { CommandResult, run_command }
import ../main { box_names, example }
import ./expected { refusal }

test "options change the answers" with scenarios {
  expect example().rows("--pair-span 0").size == 6
  expect example().rows("--pair-ratio 1.2").size == 6
  expect example().rows("--systematic 5")[0].contains(",ambiguous,G1,")
  expect example().rows("--field 0 --confidence 0.999")[3].contains(",ambiguous,G6,")
}

test "--accept-within is in the help, and refuses all but a number from 0 to 648000"
    with scenarios {
  example().on_machine(scene: () => {
    expect run_command("--help").stdout.contains("--accept-within ARCSEC")
  })

  outcome =
    example().run("--accept-within" + each(" -1", " 648000.5", " nan", " inf", " near", "=", ""))
  expect outcome.exit_code == 2 and outcome.stdout == ""
  expect outcome.stderr.contains("--accept-within")
}

fn given_twice(option: Str) -> CommandResult { refusal(2, "{option} was given twice (see --help)") }

test "a second file of an outline is refused, and not used in place of the first" with scenarios {
  (option, first, second) = each(
    ("--mask", "ra,dec,radius\n150.202,-30.101,15\n", "ra,dec,radius\n150,-30,5\n"),
    ("--coverage", "{box_names}149,151,-31,-29\n", "{box_names}359,1,-46,-44\n"),
  )
  example().on_machine(scene: () => {
    scenarios.write_file("a", first)
    scenarios.write_file("b", second)
    expect run_command("r o {option} a {option} b") == given_twice(option)
  })
}

// The options come from the help, so that one that's added later is tried too.
test "any option that takes a value is refused if it's given twice" with scenarios {
  example().on_machine(scene: () => {
    help = run_command("--help").stdout
    lines = help.lines().filter(line => line.trim().starts_with("--"))
    expect lines.size >= 9
    for line in lines {
      option = line.trim().cut(' ').0
      expect run_command("r o {option} 0.9 {option} 0.9") == given_twice(option)
      expect run_command("{option}=0.8 r o {option} 0.9") == given_twice(option)
    }
  })
}
