import ./money { Percent }
import ./samples { gift_to, shares_of }

// Each edge is a project, one that it supports, and the percentage.
fn splits_of(edges: [(Str, Str, Percent)]) -> Splits {
  var all = Splits()
  for (project, _, _) in edges {
    passes = edges.filter(edge => edge.0 == project).map(edge => (edge.1, edge.2))
    all[project] = Split.of(shares_of(passes)) else panic("it has an edge")
  }

  all
}

test "each project keeps what it doesn't pass on, and knows who it came from" {
  edges = splits_of([("app", "curl", 40), ("app", "zlib", 10), ("curl", "zlib", 25)])
  kept = spread([gift_to("app", 100), gift_to("zlib", 1, donor: none)], edges)
  expect kept["app"].by_source == Map.of_pairs([(Source.donor("Ann"), Money(50))])
  expect kept["curl"].by_source == Map.of_pairs([(Source.project("app"), Money(30))])
  expect kept["zlib"].total == 21 and kept["zlib"].from(:anonymous) == 1
  expect kept["zlib"].from(:project("app")) == 10 and kept["zlib"].from(:project("curl")) == 10
}

test "a small share of a small gift isn't rounded away" {
  kept = spread([gift_to("app", 0.01)], splits_of([("app", "zlib", 0.01)]))
  expect kept["zlib"].total == 0.000001
}

test "a loop drains until less than a hundredth of a cent is left" {
  kept = spread([gift_to("a", 30)], splits_of([("a", "b", 50), ("b", "a", 50)]))
  expect (kept["a"].total - 20).abs() < 0.0001 and kept["a"].total + kept["b"].total == 30
}

test "a project may support itself" {
  kept = spread([gift_to("a", 30)], splits_of([("a", "a", 25), ("a", "b", 25)]))
  expect (kept["a"].total - 20).abs() < 0.0001 and kept["a"].total + kept["b"].total == 30
}

test "what's still moving at the last hop stays where it lands" {
  edges = splits_of([("a", "b", 100), ("b", "c", 100), ("c", "d", 100)])
  expect spread([gift_to("a", 5)], edges, hops: 2).keys() == ["c"]
  expect spread([gift_to("a", 5)], edges, hops: 3).keys() == ["d"]
}

test "the largest gift goes round a loop without overflowing" {
  kept = spread([gift_to("a", money.capacity)], splits_of([("a", "b", 90), ("b", "a", 100)]))
  expect kept.values().sum(funds => funds.total) == money.from_cash(money.capacity)
}
