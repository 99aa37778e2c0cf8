import ./money { Percent }
import ./samples { gift_to, shares_of }

// Each edge is a project, one that it supports, and the percentage.
fn splits_of(edges: [(Str, Str, Percent)]) -> Splits {
  var all = Splits()
  for (project, _, _) in edges {
    passes = edges.filter(edge => edge.0 == project).map(edge => (edge.1, edge.2))
    all[project] = Split.of(shares_of(passes)) else panic("it has an edge")
  }

  all
}

test "each project keeps what it doesn't pass on, and knows who it came from" {
  edges = splits_of([("app", "curl", 40), ("app", "zlib", 10), ("curl", "zlib", 25)])
  kept = spread([gift_to("app", 100), gift_to("zlib", 1, donor: none)], edges)
  expect kept["app"].by_source == Map.of_pairs([(Source.donor("Ann"), Money(50))])
  expect kept["curl"].by_source == Map.of_pairs([(Source.project("app"), Money(30))])
  expect kept["zlib"].total == 21 and kept["zlib"].from(:anonymous) == 1
  expect kept["zlib"].from(:project("app")) == 10 and kept["zlib"].from(:project("curl")) == 10
}

test "a small share of a small gift isn't rounded away" {
  kept = spread([gift_to("app", 0.01)], splits_of([("app", "zlib", 0.01)]))
  expect kept["zlib"].total == 0.000001
}

test "a loop drains until less than a hundredth of a cent is left" {
  kept = spread([gift_to("a", 30)], splits_of([("a", "b", 50), ("b", "a", 50)]))
  expect (kept["a"].total - 20).abs() < 0.0001 and kept["a"].total + kept["b"].total == 30
}

test "a project may support itself" {
  kept = spread([gift_to("a", 30)], splits_of([("a", "a", 25), ("a", "b", 25)]))
  expect (kept["a"].total - 20).abs() < 0.0001 and kept["a"].total + kept["b"].total == 30
}

test "what's still moving at the last hop stays where it lands" {
  edges = splits_of([("a", "b", 100), ("b", "c", 100), ("c", "d", 100)])
  expect spread([gift_to("a", 5)], edges, hops: 2).keys() == ["c"]
  expect spread([gift_to("a", 5)], edges, hops: 3).keys() == ["d"]
}

test "the largest gift goes round a loop without overflowing" {
  kept = spread([gift_to("a", money.capacity)], splits_of([("a", "b", 90), ("b", "a", 100)]))
  expect kept.values().sum(funds => funds.total) == money.from_cash(money.capacity)
}

test "money stops at the first project that it reaches in a closed loop" {
  edges = splits_of([("feeder", "b", 100), ("a", "b", 100), ("b", "a", 100), ("me", "me", 100)])
  kept = spread([gift_to("feeder", 5), gift_to("a", 7), gift_to("me", 9)], edges)
  expect kept.size == 3 and kept["b"].total == 5 and kept["a"].total == 7 and kept["me"].total == 9
}

test "a loop in which nobody keeps anything still drains if it has a way out" {
  edges = splits_of([("a", "b", 100), ("b", "a", 99), ("b", "out", 1)])
  expect spread([gift_to("a", 5)], edges)["out"].total > 4.9998
}

test "a thin stream in a slow loop isn't taken for a remainder each time round" {
  edges = splits_of([
    ("a", "b", 75),
    ("a", "d", 25),
    ("b", "a", 50),
    ("b", "b", 50),
    ("c", "a", 25),
    ("c", "b", 25),
    ("d", "a", 25),
    ("d", "b", 50),
    ("d", "c", 25),
  ])
  expect spread([gift_to("a", 1)], edges)["c"].total > 0.9996
}

test "a loop that would take almost forever to drain is stopped" {
  // Money only gets out by taking the 0.01% path three times in a row.
  edges = splits_of([
    ("a", "a", 99.99),
    ("a", "b", 0.01),
    ("b", "a", 99.99),
    ("b", "c", 0.01),
    ("c", "a", 99.99),
    ("c", "out", 0.01),
  ])
  kept = spread([gift_to("a", 1000)], edges, hops: 1000)
  expect kept.values().sum(funds => funds.total) == 1000 and kept["a"].total > 999
}

test "money stops after exactly 100,000 hops" {
  edges = splits_of([("a", "a", 99.99), ("a", "out", 0.01)])
  left = F64(spread([gift_to("a", 1_000_000)], edges)["a"].total)

  // About 45.38 is left, which one more hop would change by 0.0045.
  expect (left - 1e6 * F64(0.9999).powi(100_000)).abs() < 0.002
}

test "a hundredth of a cent is passed on, and anything less stops after one hop" {
  edges = splits_of([("a", "b", 1), ("b", "c", 100), ("less", "b", 0.99)])
  expect spread([gift_to("a", 0.01)], edges)["c"].total == 0.0001
  expect spread([gift_to("less", 0.01)], edges)["b"].total == 0.000099
}

// ## A model in floating point, with no rounding and no remainders

type Place = Int where 0 <= it <= 3
type Quarters = Int where 1 <= it <= 4
type Dollars = Int where 1 <= it <= 1000

// `quarters[from][to]` is how many quarters of its money one project passes to another. The result
// has what each project keeps from each of the projects, and then from its own donors.
fn model(quarters: [[Int; 4]; 4], gifts: [(Place, Dollars)]) -> [[F64; 5]; 4] {
  var reaches = [[false; 4]; 4]
  for i in 0..4 {
    for j in 0..4 { reaches[i][j] = i == j or quarters[i][j] > 0 }
  }

  for via in 0..4 {
    for i in 0..4 {
      for j in 0..4 {
        if reaches[i][via] and reaches[via][j] { reaches[i][j] = true }
      }
    }
  }

  var moving = [[0.0; 5]; 4], kept = [[0.0; 5]; 4]
  for (place, dollars) in gifts { moving[place][4] += F64(dollars) }
  while moving.any(amounts => amounts.sum() > 1e-9) {
    for i in 0..4 {
      is_closed =
        [0, 1, 2, 3].all(j => not reaches[i][j] or (reaches[j][i] and quarters[j].sum() == 4))
      for source in 0..5 {
        amount = replace(edit moving[i][source], 0.0)
        kept[i][source] += amount
        if is_closed { continue }
        for j in 0..4 {
          moving[j][i] += amount * F64(quarters[i][j]) / 4.0
          kept[i][source] -= amount * F64(quarters[i][j]) / 4.0
        }
      }
    }
  }

  kept
}

test "every project ends within a tenth of a cent of its exact amount, from each source" (
  choices: List<(Place, Place, Quarters)>,
  gifts: List<(Place, Dollars)>,
) {
  names: [Str] = ["a", "b", "c", "d"]
  var quarters = [[0; 4]; 4], edges = List<(Str, Str, Percent)>()
  for (from, to, count) in choices {
    if quarters[from][to] > 0 or quarters[from].sum() + count > 4 { continue }
    quarters[from][to] = count
    edges.push((names[from], names[to], Percent(25 * count)))
  }

  given_gifts = gifts.map(((place, dollars)) => gift_to(names[place], money.Cash(dollars)))
  kept = spread(given_gifts, splits_of(edges))
  for place, exact in model(quarters, gifts) {
    ended_with = kept.get(names[place]) else Funds.new()
    expect (F64(ended_with.total) - exact.sum()).abs() < 0.001
    for at, source in names.map(name => Source.project(name)) + [:donor("Ann")] {
      expect (F64(ended_with.from(source)) - exact[at]).abs() < 0.001
    }
  }
}
