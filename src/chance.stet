// The chance that two unrelated tags would be seen together so often.
//
// If each tag were dealt out at random within a fandom, their overlap there would have a
// hypergeometric distribution. This finds the upper tail of the sum of those overlaps, which is
// Fisher's exact test, stratified by fandom. A chance can be far too small for an F64, so it's kept
// as its natural logarithm.
import ./libm { Libm }

// One fandom's observations of a pair: how many there are, and how many have each tag.
pub data Margins { authors: Size, with_first: Size, with_second: Size }
  where with_first <= authors, with_second <= authors

fn Margins.least_overlap(self) -> Int { max(@with_first + @with_second - @authors, 0) }
fn Margins.most_overlap(self) -> Int { min(@with_first, @with_second) }

pub type Calculator { log_factorials: List<F64> }

// Returns a calculator for fandoms that have up to `max_authors` each.
pub fn Calculator.new(max_authors: Size) -> Calculator {
  Calculator { log_factorials: Libm.lgamma(List.filled_by(max_authors + 1, n => F64(n + 1))) }
}

// Returns the log of the chance that the overlaps in these fandoms add up to `overlap` or more.
pub fn Calculator.log_chance(self, fandoms: [Margins], overlap: Size) -> F64 {
  require overlap <= fandoms.sum(fandom => fandom.most_overlap())

  excess = overlap - fandoms.sum(fandom => fandom.least_overlap())
  if excess <= 0 { return 0.0 }

  // Rounding can put a near certainty just above 1.
  min(log_upper_tail(fandoms.map(fandom => @log_distribution(fandom)), excess), 0.0)
}

// Returns the log of the chance of each possible overlap, starting with the least.
fn Calculator.log_distribution(self, fandom: Margins) -> List<F64> {
  all_ways = @log_choose(fandom.authors, fandom.with_second)
  var logs = List<F64>()
  for overlap in fandom.least_overlap()..=fandom.most_overlap() {
    inside = @log_choose(fandom.with_first, overlap)
    outside = @log_choose(fandom.authors - fandom.with_first, fandom.with_second - overlap)
    logs.push(inside + outside - all_ways)
  }

  logs
}

fn Calculator.log_choose(self, n: Int, k: Int) -> F64 {
  @log_factorials[n] - @log_factorials[k] - @log_factorials[n - k]
}

// Returns the log of the chance that one draw from each distribution adds up to `target` or more.
//
// Adding up whole distributions takes quadratic time, and the part that matters underflows. So the
// chance of each value v is first multiplied by e^(tilt * v), which moves the sum's peak to the
// target. Then only the values near that peak have to be kept, and the tilt is undone at the end.
fn log_upper_tail(log_distributions: [List<F64>], target: Int) -> F64 {
  tilt = find_tilt(log_distributions, target)
  var sum = Distribution { start: 0, chances: [1.0] }, log_scale = 0.0
  for logs in log_distributions {
    draw = Tilted(logs, tilt)
    sum = sum.plus(draw.chances)
    log_scale += draw.log_scale
  }

  var tail = List<F64>()
  for offset, chance in sum.chances {
    value = sum.start + offset
    if value >= target { tail.push(chance.ln() - tilt * F64(value)) }
  }

  log_scale + log_sum(tail)
}

// The chances of neighboring overlaps differ by at most the square of the number of authors, so
// this tilt is enough for any archive that fits in memory.
const max_tilt = 128.0
const bisections = 24

// Returns the tilt that puts the mean of the sum half a step below the target, which works even if
// the target is the largest possible sum. The chance doesn't depend on it, so it needn't be exact.
fn find_tilt(log_distributions: [List<F64>], target: Int) -> F64 {
  var low = 0.0, high = max_tilt
  for _ in 0..bisections {
    middle = (low + high) / 2.0
    mean_of_sum = log_distributions.sum(logs => Tilted(logs, middle).mean())
    if mean_of_sum < F64(target) - 0.5 { low = middle } else { high = middle }
  }

  low
}

// A tilted distribution. Its chances have been divided by e^log_scale, so that they add up to 1.
type Tilted { chances: List<F64>, log_scale: F64 }

fn Tilted.new(logs: [F64], tilt: F64) -> Tilted {
  var weights = List.filled_by(logs.size, value => logs[value] + tilt * F64(value))
  peak = weights.max() else panic("some overlap is possible")
  for edit weight in weights { weight = (weight - peak).exp() }
  total = weights.sum()
  for edit weight in weights { weight /= total }
  Tilted { chances: weights, log_scale: peak + total.ln() }
}

fn Tilted.mean(self) -> F64 {
  var mean = 0.0
  for value, chance in @chances { mean += chance * F64(value) }
  mean
}

// Returns the log of a sum, given the logs of its terms.
fn log_sum(logs: [F64]) -> F64 {
  largest = logs.find_max_by(log => log) else panic("the sum has a term")
  var rest = 0.0
  for at, log in logs {
    if at != largest { rest += (log - logs[largest]).exp() }
  }

  logs[largest] + Libm.log1p(rest)
}

// The chances of `start`, `start + 1` and so on. All other values have a negligible chance.
type Distribution { start: Int, chances: List<F64> }

const negligible = 1e-20

// Returns the distribution after an independent draw is added, which is v with `chances[v]`.
fn Distribution.plus(self, chances: [F64]) -> Distribution {
  draw = trimmed(0, chances)
  var sums = List.filled(@chances.size + draw.chances.size - 1, 0.0)
  for i, before in @chances {
    for j, added in draw.chances { sums[i + j] += before * added }
  }

  trimmed(@start + draw.start, sums)
}

fn trimmed(start: Int, chances: [F64]) -> Distribution {
  first = chances.find_where(chance => chance > negligible) else panic("chances add up to 1")
  last = chances.find_last_where(chance => chance > negligible) else panic("chances add up to 1")
  Distribution { start: start + first, chances: chances[first..last + 1] }
}
