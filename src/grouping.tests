import ./sky { Degrees }

fn link(first: Size, second: Size, odds: F64) -> Link {
  Link { first, second, odds, midpoint: Degrees { ra: 0.0, dec: 0.0 }, candidates: [] }
}

test "the best link wins a source, and the loser's other source is free to pair" {
  expect groups(5, [link(0, 1, 5.0), link(0, 4, 2.0), link(1, 2, 9.0)])
    == [:pair(0, 4, 1), :pair(1, 2, 2), :single(3)]
}

test "even odds make no pair, and a tie goes to the earlier link" {
  expect groups(2, [link(0, 1, 1.0)]) == [:single(0), :single(1)]
  expect groups(3, [link(0, 1, 2.0), link(1, 2, 2.0)]) == [:pair(0, 1, 0), :single(2)]
  expect groups(0, []).is_empty()
}

test "a link that lost is a rival to the groups at both of its ends" {
  links = [link(0, 1, 8.0), link(1, 2, 6.0), link(3, 4, 0.5)]
  rivalries = Rivalries(6, links, groups(6, links))
  expect groups(6, links).map(group => rivalries.of(group)) == [
    Rivals { total_odds: 0.875, best_odds: 0.75, best_link: 1 },
    Rivals { total_odds: 0.75, best_odds: 0.75, best_link: 1 },
    Rivals { total_odds: 0.5, best_odds: 0.5, best_link: 2 },
    Rivals { total_odds: 0.5, best_odds: 0.5, best_link: 2 },
    Rivals {},
  ]
}
