# radio_sources: 6
# galaxies: 7
# pairs: 1
# matched: 2
# ambiguous: 1
# unmatched: 0
# uncovered: 2
# host_fraction: 0.7170
# matched_after_shift: 0.00
# false_match_rate: 0.000000
# bystanders: 2
# bystanders_after_shift: 0.00
# covered_galaxies: 6
# covered_sources: 4
# covered_after_shift: 5.00
kind,radio,partner,ra,dec,status,galaxy,separation,probability,alternatives,alternative_probabilities,no_galaxy,other_pairing,other_pairing_galaxy
single,compact,,150.0000000,-30.0000000,matched,G1,0.476,0.9998,G2,0.0000,0.0000,0.0000,
single,blended,,150.1000000,-30.0000000,ambiguous,G3,1.440,0.5354,G4,0.4642,0.0002,0.0000,
pair,west lobe,east lobe,0.0010000,-45.0000002,matched,G5,0.881,0.9999,,,0.0000,0.0000,
single,polar,,10.0000000,-89.9998000,uncovered,,,,,,,0.0000,
single,blank,,150.2000000,-30.1000000,uncovered,,,,,,,0.0000,
