// Finds the pairs of tags whose overlap is both large and unlikely to be an accident.
import ./archive { Archive, Story, Tag }
import ./chance { Calculator }
import ./counting { authors }
import ./links { Link }
import ./observations { Baseline, Observations, Overlap, Pair }

pub type AuthorCount = Int where it >= 1
pub type Percent = Int where 1 <= it <= 100
pub type Rate = F64 where 0.0 < it <= 1.0, "must be above 0 and at most 1"

pub data Thresholds { min_authors: AuthorCount, min_overlap: Percent, false_discovery_rate: Rate }

pub data Finding {
  link: Link,
  overlap: Overlap,  // Its first tag is `link.tag`.
  log_chance: F64,   // In what `find` returns, this has been corrected for testing many pairs.
}

// Whether its counts are those of one observation for each author in the whole archive.
pub spec fn Finding.counts_authors_once(self, stories: [Story]) -> Bool {
  @overlap.is_of(authors(stories), stories, @link.tag, @link.other)
}

// Whether it has enough authors and overlap, and is a synonym just if the overlap is mutual.
spec fn Finding.meets(self, thresholds: Thresholds) -> Bool {
  Overlap { both, only_first, only_second } = @overlap
  both >= thresholds.min_authors
    and 100 * both >= thresholds.min_overlap * (both + only_first)
    and (@link.relation is :synonym)
      == (100 * both >= thresholds.min_overlap * (both + only_second))
}

// Without this, a chance that's exactly at the limit, such as 1 in 20, could come out just above
// it, and equal chances could come in either order. The error grows with the number of authors, and
// is nearly 1e-8 for a million.
const rounding_error = 1e-6

fn Finding.is_unlikely(self, thresholds: Thresholds) -> Bool {
  @log_chance <= thresholds.false_discovery_rate.ln() + rounding_error
}

// Returns the findings, strongest first.
pub fn find(archive: Archive, thresholds: Thresholds) -> List<Finding> {
  claim every finding in result {
    finding.counts_authors_once(archive.stories) and finding.meets(thresholds)
  }

  // The candidates come from the whole archive.
  claim before find_candidates(index, used) {
    index.stories == archive.stories
      and index.tag_count() == archive.tags.spellings.size
      and identical(used, thresholds)
  }

  // A candidate is only dropped if its corrected chance is too high.
  claim any find_candidates returned all {
    any corrected(given, _) returned ranked {
      identical(given, all)
        and identical(result, ranked.filter(finding => finding.is_unlikely(thresholds)))
    }
  }

  tag_count = archive.tags.spellings.size
  observed = Observations(archive.stories, tag_count)
  candidates = find_candidates(observed, thresholds)

  // Any two tags with enough authors could have been a candidate. Correcting only for the pairs
  // that turned out to overlap would let in the very coincidences that made them candidates.
  var testable = 0
  for tag in 0..tag_count {
    if observed.authors_of(tag) >= thresholds.min_authors { testable += 1 }
  }

  corrected(candidates, pair_count: testable * (testable - 1) / 2)
    .filter(finding => finding.is_unlikely(thresholds))
}

// Returns a finding for each pair that has enough authors and overlap, and for no other.
fn find_candidates(observed: Observations, thresholds: Thresholds) -> List<Finding> {
  spec stories = observed.stories
  claim every finding in result {
    finding.counts_authors_once(stories) and finding.meets(thresholds)
  }

  claim every pair: Pair {
    if observed.has_pair(pair) and qualifies(pair, thresholds) {
      any finding in result { finding.link.joins(pair.first, pair.second) }
    }
  }

  calculator = Calculator(observed.authors_by_fandom.values().max() else 0)
  pairs = observed.pairs(overlap => is_large(overlap, thresholds))
  prove every pair: Pair {
    if observed.has_pair(pair) and qualifies(pair, thresholds) {
      any listed in pairs {
        qualifies(listed, thresholds) and (listed == pair or listed == reversed(pair))
      }
    }
  } by {
    counting.support_is_mutual(stories, pair.first, pair.second)
    prove pairs.has(pair) or pairs.has(reversed(pair))
  }

  if pairs.is_empty() { return [] }
  var candidates = List<Finding>(), baseline = observed.baseline(pairs[0].second)
  for at, pair in pairs {
    invariant every done in pairs[..at] {
      if qualifies(done, thresholds) {
        any finding in candidates { finding.link.joins(done.first, done.second) }
      }
    }

    if baseline.tag != pair.second { baseline = observed.baseline(pair.second) }
    if candidate(pair, baseline, observed, calculator, thresholds) is some(finding) {
      candidates.push(finding)
    }
  }

  candidates
}

// Whether the pair has enough authors, and enough overlap in at least one direction.
spec fn qualifies(pair: Pair, thresholds: Thresholds) -> Bool {
  Overlap { both, only_first, only_second } = pair.overlap
  both >= thresholds.min_authors
    and 100 * both >= thresholds.min_overlap * (both + min(only_first, only_second))
}

spec fn reversed(pair: Pair) -> Pair {
  Pair { first: pair.second, second: pair.first, overlap: pair.overlap.swapped() }
}

fn is_large(overlap: Overlap, thresholds: Thresholds) -> Bool {
  overlap.both >= thresholds.min_authors
    and (first_brings_second(overlap, thresholds.min_overlap)
      or first_brings_second(overlap.swapped(), thresholds.min_overlap))
}

fn first_brings_second(overlap: Overlap, min_overlap: Percent) -> Bool {
  i128(overlap.both) * 100 >= i128(overlap.with_first()) * min_overlap
}

// Returns the pair's finding, with its uncorrected chance, if it has enough authors and overlap.
fn candidate(
  pair: Pair,
  baseline: Baseline,
  observed: Observations,
  calculator: Calculator,
  thresholds: Thresholds,
) -> Finding? {
  proved require baseline.tag == pair.second, observed.has_baseline(baseline)

  spec stories = observed.stories
  claim if pair.overlap.is_of(authors(stories), stories, pair.first, pair.second) {
    if result is some(finding) {
      finding.link.joins(pair.first, pair.second)
        and finding.counts_authors_once(stories)
        and finding.meets(thresholds)
    } else {
      not qualifies(pair, thresholds)
    }
  }

  // The chance is worked out from those same observations, fandom by fandom.
  claim if result is some(finding) {
    any Calculator.log_chance(_, fandoms, together) returned log {
      identical(log, finding.log_chance)
        and observations.is_breakdown(fandoms, stories, pair.first, pair.second)
        and together == finding.overlap.both
    }
  }

  Pair { first, second, overlap } = pair
  proof counting.support_is_mutual(stories, first, second)
  link = try classify(first, second, overlap, thresholds.min_overlap)
  if overlap.both < thresholds.min_authors { return none }
  Finding {
    link,
    overlap: if link.tag == first { overlap } else { overlap.swapped() },
    log_chance: calculator.log_chance(observed.compare(first, baseline), overlap.both),
  }
}

// A tag is narrower than one that nearly always comes with it. If that's mutual, they're synonyms.
fn classify(first: Tag, second: Tag, overlap: Overlap, min_overlap: Percent) -> Link? {
  first_is_within = first_brings_second(overlap, min_overlap)
  second_is_within = first_brings_second(overlap.swapped(), min_overlap)
  match (first_is_within, second_is_within) {
    (true, true) => Link { tag: first, relation: :synonym, other: second }
    (true, false) => Link { tag: first, relation: :narrower, other: second }
    (false, true) => Link { tag: second, relation: :narrower, other: first }
    (false, false) => none
  }
}

// Sorts the candidates, and applies the Benjamini-Hochberg correction to their chances. The pairs
// that aren't candidates are taken to have a chance of 1.
fn corrected(take candidates: List<Finding>, pair_count: Int) -> List<Finding> {
  require candidates.size <= pair_count

  // Only the order and the chances change.
  claim every finding in result {
    any given in old candidates {
      finding.link == given.link and finding.overlap == given.overlap
    }
  }

  claim every given in old candidates {
    any finding in result { finding.link == given.link }
  }

  candidates.sort_by(finding => finding.log_chance)
  logs = candidates.map(finding => finding.log_chance)
  order_ties(edit candidates, logs)

  // A corrected chance belongs to a rank, whichever of some tied candidates takes it. So breaking
  // a tie never changes how many of them pass.
  for at, log in corrected_by_rank(logs, pair_count) { candidates[at].log_chance = log }
  candidates
}

// Returns the corrected log of each rank's chance, given the sorted logs.
fn corrected_by_rank(take logs: List<F64>, pair_count: Int) -> List<F64> {
  var least = 0.0
  for at in reverse 0..logs.size {
    least = min(least, logs[at] + (F64(pair_count) / F64(at + 1)).ln())
    logs[at] = least
  }

  logs
}

// Puts each run of chances that may only differ by rounding in order of its tags' first use. `logs`
// has the candidates' chances, which are sorted.
fn order_ties(edit candidates: [Finding], logs: [F64]) {
  claim is_permutation(candidates, old candidates)

  var start = 0
  while start < logs.size {
    end = start + tie_size(logs[start..])
    candidates[start..end].sort_by(finding => (finding.link.tag, finding.link.other))
    start = end
  }
}

// Returns how many of the sorted logs count as equal to the first. They end at the widest gap
// that's in reach, since a cut at a fixed distance could fall between two chances that are equal.
fn tie_size(logs: [F64]) -> Size {
  near = logs.find_where(log => log - logs[0] > rounding_error) else return logs.size
  gaps = List.filled_by(near, at => logs[at + 1] - logs[at])
  1 + (gaps.find_max_by(gap => gap) else panic("the first is near itself"))
}
