import ./fixtures { class_sizes }
import ./galaxies { class_of }

// A quarter of the galaxies have magnitude 18, and the rest 22.
fn optical() -> [Int; class_count] { class_sizes([18.0, 22.0, 22.0, 22.0]) }

fn candidate(magnitude: F64, closeness: F64) -> Candidate {
  Candidate { galaxy: 0, squared_chord: 0.0, class: class_of(magnitude), closeness }
}

test "with nothing to learn from, a bright galaxy counts for more" {
  hosts = Hosts.learn(optical(), [])
  expect hosts.weight_of_none().is_near(0.3, 1e-12)
  expect hosts.weight(candidate(18.0, 10.0)).is_near(0.7 * 2.0 * 10.0, 1e-12)
  expect hosts.weight(candidate(22.0, 10.0)).is_near(0.7 * (0.5 / 0.75) * 10.0, 1e-12)
}

test "a large catalog overrules the guesses" {
  lists: List<List<Candidate>> = List.filled_by(2000, row => {
    if row % 4 == 0 { [candidate(22.0, 1000.0)] } else { [] }
  })

  hosts = Hosts.learn(optical(), lists)
  expect hosts.fraction.is_near(0.25, 0.02)
  expect hosts.weight(candidate(22.0, 1.0)) > 5.0 * hosts.weight(candidate(18.0, 1.0))
}

test "no explanation is ever ruled out, whether every source has a host or none does" {
  list: List<Candidate> = if each(true, false) { [candidate(18.0, 1e12)] } else { [] }
  hosts = Hosts.learn(optical(), List.filled(500, list))
  expect hosts.weight_of_none() > 0.0 and hosts.weight(candidate(22.0, 1.0)) > 0.0
}

test "a catalog may be empty" { expect Hosts.learn(class_sizes([]), []).fraction == 0.7 }
