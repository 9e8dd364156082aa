import ./fixtures { Place, galaxies_of, source_at }
import ./galaxies { bin_of }

// In the largest crowd, a galaxy can be accepted only because no galaxy's probability rounds down.
test "the shortcut for shifted copies drops nothing that would be matched or accepted" {
  settings = Settings { confidence: each(0.7, 0.999), accept_within: each(none, 1.0) }
  hosts = Hosts.guess(galaxies_of([source_at(Place.origin.point())]).bin_sizes)
  weak = Candidate { galaxy: 0, squared_chord: 0.0, bin: bin_of(20.0), closeness: 0.3 }
  crowd = List.filled(each(0, 1, 10, 1100), weak)
  for step in 1..=200 {
    candidates = crowd + [Candidate { ..weak, closeness: F64(step) / 50.0 }]
    status = Chances(candidates, hosts, 1.0).status(settings.confidence, settings.accept_within)
    if status is :matched { expect could_match(candidates, hosts, settings) }
  }
}
