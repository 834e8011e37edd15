// Finds the pairs of tags whose overlap is both large and unlikely to be an accident.
import ./archive { Archive, Tag }
import ./chance { Calculator }
import ./links { Link }
import ./observations { Observations, Overlap }

pub type AuthorCount = Int where it >= 1
pub type Percent = Int where 1 <= it <= 100
pub type Rate = F64 where 0.0 < it <= 1.0, "must be above 0 and at most 1"

pub data Thresholds { min_authors: AuthorCount, min_overlap: Percent, false_discovery_rate: Rate }

pub data Finding {
  link: Link,
  overlap: Overlap,  // Its first tag is `link.tag`.
  supporters: Size,  // How many different authors were observed to use both tags.
  log_chance: F64,   // In what `find` returns, this has been corrected for testing many pairs.
}

// Without this, a chance that's exactly at the limit, such as 1 in 20, could come out just above
// it.
const rounding_error = 1e-9

// Returns the findings, strongest first.
pub fn find(archive: Archive, thresholds: Thresholds) -> List<Finding> {
  tag_count = archive.tags.spellings.size
  observed = Observations(archive.stories, tag_count)
  calculator = Calculator(observed.authors_by_fandom.values().max() else 0)

  var candidates = List<Finding>()
  observed.each_pair((first, second, overlap) => {
    // This is a shortcut, since a pair can't have more supporters than observations.
    if overlap.both < thresholds.min_authors { return }
    link = classify(first, second, overlap, thresholds.min_overlap) else return
    comparison = observed.compare(first, second)
    if comparison.supporters < thresholds.min_authors { return }
    candidates.push(Finding {
      link,
      overlap: if link.tag == first { overlap } else { overlap.swapped() },
      supporters: comparison.supporters,
      log_chance: calculator.log_chance(comparison.fandoms, overlap.both),
    })
  })

  // Any two tags with enough authors could have been a candidate. Correcting only for the pairs
  // that turned out to overlap would let in the very coincidences that made them candidates.
  var testable = 0
  for tag in 0..tag_count {
    if observed.authors_of(tag) >= thresholds.min_authors { testable += 1 }
  }

  corrected(candidates, pair_count: testable * (testable - 1) / 2)
    .filter(finding => finding.log_chance <= thresholds.false_discovery_rate.ln() + rounding_error)
}

// A tag is narrower than one that nearly always comes with it. If that's mutual, they're synonyms.
fn classify(first: Tag, second: Tag, overlap: Overlap, min_overlap: Percent) -> Link? {
  first_brings_second = overlap.both * 100 >= overlap.with_first() * min_overlap
  second_brings_first = overlap.both * 100 >= overlap.with_second() * min_overlap
  match (first_brings_second, second_brings_first) {
    (true, true) => Link { tag: first, relation: :synonym, other: second }
    (true, false) => Link { tag: first, relation: :narrower, other: second }
    (false, true) => Link { tag: second, relation: :narrower, other: first }
    (false, false) => none
  }
}

// Sorts the candidates, and applies the Benjamini-Hochberg correction to their chances. The pairs
// that aren't candidates are taken to have a chance of 1.
fn corrected(take candidates: List<Finding>, pair_count: Int) -> List<Finding> {
  require candidates.size <= pair_count

  candidates.sort_by(finding => (finding.log_chance, finding.link.tag, finding.link.other))
  var least = 0.0
  for at in reverse 0..candidates.size {
    least = min(least, candidates[at].log_chance + (F64(pair_count) / F64(at + 1)).ln())
    candidates[at].log_chance = least
  }

  candidates
}
