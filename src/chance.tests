fn fandom(authors: Size, with_first: Size, with_second: Size) -> Margins {
  Margins { authors, with_first, with_second }
}

fn is_near(a: F64, b: F64) -> Bool { (a - b).abs() < 1e-8 }

test "the C library answers" {
  expect is_near(Libm.lgamma([1.0, 6.0])[1].exp(), 120.0)
  expect Libm.log1p(1e-300) == 1e-300
}

test "Fisher's lady tastes eight cups of tea" {
  calculator = Calculator(8)
  for right, ways in [70.0, 69.0, 53.0, 17.0, 1.0] {
    expect is_near(calculator.log_chance([fandom(8, 4, 4)], right), (ways / 70.0).ln())
  }
}

test "a tag that's on everything in its fandom overlaps for certain" {
  expect Calculator(500).log_chance([fandom(500, 500, 200)], 200) == 0.0
}

test "a chance can be far smaller than the smallest F64" {
  fandoms = List.filled(1000, fandom(100, 1, 1))
  calculator = Calculator(100)
  all = 1000.0 * F64.ln(0.01)
  expect is_near(calculator.log_chance(fandoms, 1000), all)
  expect is_near(calculator.log_chance(fandoms, 999), all + F64.ln(1.0 + 1000.0 * 99.0))
}

test "half of a large symmetric distribution is above its middle" {
  fandoms = List.filled(3, fandom(100_000, 50_000, 30_001))
  expect is_near(Calculator(100_000).log_chance(fandoms, 45_002), F64.ln(0.5))
}

fn choose(n: Int, k: Int) -> F64 {
  if not 0 <= k <= n { return 0.0 }
  var ways = 1.0
  for i in 0..k { ways = ways * F64(n - i) / F64(i + 1) }
  ways
}

// The chance of each total overlap, with no logarithms, tilting or trimming.
fn plain_distribution(fandoms: [Margins]) -> List<F64> {
  var totals: List<F64> = [1.0]
  for f in fandoms {
    var next = List.filled(totals.size + f.with_first, 0.0)
    for both in 0..=f.with_first {
      ways = choose(f.with_first, both) * choose(f.authors - f.with_first, f.with_second - both)
      chance = ways / choose(f.authors, f.with_second)
      for total, before in totals { next[total + both] += before * chance }
    }

    totals = next
  }

  totals
}

type Cell = Int where 0 <= it <= 40
data Cells { both: Cell, only_first: Cell, only_second: Cell, neither: Cell }

test "matches a plain calculation" (tables: [Cells?; 4]) {
  present = tables.filter_map(cells => cells)
  overlap = present.sum(cells => Int(cells.both))
  fandoms = present.map(cells => {
    with_first = cells.both + cells.only_first
    authors = with_first + cells.only_second + cells.neither
    fandom(authors, with_first, cells.both + cells.only_second)
  })

  expected = plain_distribution(fandoms)[overlap..].sum()
  expect is_near(Calculator(160).log_chance(fandoms, overlap), expected.ln())
}
