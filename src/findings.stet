// Finds the pairs of tags whose overlap is both large and unlikely to be an accident.
import ./archive { Archive, Story, Tag }
import ./chance { Calculator }
import ./counting { members }
import ./links { Link }
import ./observations { Observations, Overlap }

pub type AuthorCount = Int where it >= 1
pub type Percent = Int where 1 <= it <= 100
pub type Rate = F64 where 0.0 < it <= 1.0, "must be above 0 and at most 1"

pub data Thresholds { min_authors: AuthorCount, min_overlap: Percent, false_discovery_rate: Rate }

pub data Finding {
  link: Link,
  overlap: Overlap,  // Its first tag is `link.tag`.
  supporters: Size,  // How many different authors were observed to use both tags.
  log_chance: F64,   // In what `find` returns, this has been corrected for testing many pairs.
}

// Whether its counts are those of one observation for each author in each fandom.
pub spec fn Finding.counts_authors_once(self, stories: [Story]) -> Bool {
  @overlap.is_of(members(stories), stories, @link.tag, @link.other)
    and @supporters == counting.supporters(stories, @link.tag, @link.other)
}

// Whether it has enough authors and overlap, and is a synonym just if the overlap is mutual.
spec fn Finding.meets(self, thresholds: Thresholds) -> Bool {
  Overlap { both, only_first, only_second } = @overlap
  @supporters >= thresholds.min_authors
    and 100 * both >= thresholds.min_overlap * (both + only_first)
    and (@link.relation is :synonym)
      == (100 * both >= thresholds.min_overlap * (both + only_second))
}

// Without this, a chance that's exactly at the limit, such as 1 in 20, could come out just above
// it.
const rounding_error = 1e-9

// Returns the findings, strongest first.
pub fn find(archive: Archive, thresholds: Thresholds) -> List<Finding> {
  claim every finding in result {
    finding.counts_authors_once(archive.stories) and finding.meets(thresholds)
  }

  tag_count = archive.tags.spellings.size
  observed = Observations(archive.stories, tag_count)
  calculator = Calculator(observed.authors_by_fandom.values().max() else 0)

  var candidates = List<Finding>()
  observed.each_pair((first, second, overlap) => {
    invariant every finding in candidates {
      finding.counts_authors_once(archive.stories) and finding.meets(thresholds)
    }

    if candidate(first, second, overlap, observed, calculator, thresholds) is some(finding) {
      candidates.push(finding)
    }
  })

  // Any two tags with enough authors could have been a candidate. Correcting only for the pairs
  // that turned out to overlap would let in the very coincidences that made them candidates.
  var testable = 0
  for tag in 0..tag_count {
    if observed.authors_of(tag) >= thresholds.min_authors { testable += 1 }
  }

  corrected(candidates, pair_count: testable * (testable - 1) / 2)
    .filter(finding => finding.log_chance <= thresholds.false_discovery_rate.ln() + rounding_error)
}

// Returns the pair's finding, with its uncorrected chance, if it has enough authors and overlap.
fn candidate(
  first: Tag,
  second: Tag,
  overlap: Overlap,
  observed: Observations,
  calculator: Calculator,
  thresholds: Thresholds,
) -> Finding? {
  spec stories = observed.stories
  claim if overlap.is_of(members(stories), stories, first, second) {
    if result is some(finding) {
      finding.link.joins(first, second)
        and finding.counts_authors_once(stories)
        and finding.meets(thresholds)
    } else {
      fewer_uses = overlap.both + min(overlap.only_first, overlap.only_second)
      counting.supporters(stories, first, second) < thresholds.min_authors
        or 100 * overlap.both < thresholds.min_overlap * fewer_uses
    }
  }

  // The chance is worked out from those same observations, fandom by fandom.
  claim if result is some(finding) {
    any Calculator.log_chance(_, fandoms, together) returned log {
      identical(log, finding.log_chance)
        and observations.is_breakdown(fandoms, stories, first, second)
        and together == finding.overlap.both
    }
  }

  proof counting.support_is_mutual(stories, first, second)

  // This is a shortcut, since a pair can't have more supporters than observations.
  if overlap.both < thresholds.min_authors { return none }
  link = try classify(first, second, overlap, thresholds.min_overlap)
  comparison = observed.compare(first, second)
  if comparison.supporters < thresholds.min_authors { return none }
  Finding {
    link,
    overlap: if link.tag == first { overlap } else { overlap.swapped() },
    supporters: comparison.supporters,
    log_chance: calculator.log_chance(comparison.fandoms, overlap.both),
  }
}

// A tag is narrower than one that nearly always comes with it. If that's mutual, they're synonyms.
fn classify(first: Tag, second: Tag, overlap: Overlap, min_overlap: Percent) -> Link? {
  first_brings_second = overlap.both * 100 >= overlap.with_first() * min_overlap
  second_brings_first = overlap.both * 100 >= overlap.with_second() * min_overlap
  match (first_brings_second, second_brings_first) {
    (true, true) => Link { tag: first, relation: :synonym, other: second }
    (true, false) => Link { tag: first, relation: :narrower, other: second }
    (false, true) => Link { tag: second, relation: :narrower, other: first }
    (false, false) => none
  }
}

// Sorts the candidates, and applies the Benjamini-Hochberg correction to their chances. The pairs
// that aren't candidates are taken to have a chance of 1.
fn corrected(take candidates: List<Finding>, pair_count: Int) -> List<Finding> {
  require candidates.size <= pair_count

  // Only the order and the chances change.
  claim every finding in result {
    any given in old candidates {
      finding.link == given.link
        and finding.overlap == given.overlap
        and finding.supporters == given.supporters
    }
  }

  candidates.sort_by(finding => (finding.log_chance, finding.link.tag, finding.link.other))
  var least = 0.0
  for at in reverse 0..candidates.size {
    least = min(least, candidates[at].log_chance + (F64(pair_count) / F64(at + 1)).ln())
    candidates[at].log_chance = least
  }

  candidates
}
