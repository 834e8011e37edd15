// Chooses which findings volunteers are asked to review.
import ./archive { Tag }
import ./decisions { Decisions }
import ./findings { Finding }
import ./links { Link }
import ./synonyms { Synonyms }
import ./walks { Walk, are_synonyms, has_loop, is_loop, leads }

// Whether the link's tags are a rejected pair, or approved synonyms of one.
pub spec fn is_rejected(link: Link, decided: Decisions) -> Bool {
  approved = decided.approved.links
  any (a, b) in decided.rejected {
    are_synonyms(approved, a, link.tag) and are_synonyms(approved, b, link.other)
      or are_synonyms(approved, a, link.other) and are_synonyms(approved, b, link.tag)
  }
}

// Whether approving these links would make no rejected pair synonyms that weren't already.
pub spec fn keeps_rejections(links: [Link], decided: Decisions) -> Bool {
  opaque

  approved = decided.approved.links
  every (a, b) in decided.rejected {
    are_synonyms(approved, a, b) or not are_synonyms(approved + links, a, b)
  }
}

// The findings that aren't rejected or implied by approved links, and don't join a rejected pair or
// close a loop.
pub spec fn still_open(found: [Finding], decided: Decisions) -> List<Finding> {
  claim every finding in result { not is_rejected(finding.link, decided) }

  last = found.last() else return []
  stronger = still_open(found[..found.size - 1], decided)
  approved = decided.approved.links
  is_left_out = is_rejected(last.link, decided)
    or leads(approved, last.link.tag, last.link.other)
    or not keeps_rejections(stronger.map(finding => finding.link) + [last.link], decided)
    or has_loop(approved + stronger.map(finding => finding.link) + [last.link])
  if is_left_out { stronger } else { stronger + [last] }
}

// Returns the findings that are still open, in the same order. Where some would form a loop or
// join a rejected pair, the last of them is left out, so pass the strongest first.
pub fn queue(found: [Finding], decided: Decisions, tag_count: Size) -> List<Finding> {
  // Volunteers can approve the whole queue, and no tag becomes its own ancestor.
  claim every walk: List<Tag> {
    not is_loop(decided.approved.links + result.map(finding => finding.link), walk)
  }

  claim not has_loop(decided.approved.links + result.map(finding => finding.link))

  // No rejected pair comes back, in any relation or direction.
  claim every finding in result {
    every (a, b) in decided.rejected { not finding.link.joins(a, b) }
  }

  // Nor does it come back under an approved synonym of either tag.
  claim every finding in result { not is_rejected(finding.link, decided) }

  // Volunteers can approve the whole queue, and no rejected pair becomes synonyms.
  claim keeps_rejections(result.map(finding => finding.link), decided)

  // Nothing else is left out, and nothing is added or changed.
  claim identical(result, still_open(found, decided))

  var merged = Synonyms(decided.approved.links, decided.rejected)
  meanings = merged.labels(tag_count)
  rejected = Set.of(decided.rejected.map(((a, b)) => unordered(meanings[a], meanings[b])))
  var queued = List<Finding>(), proposed = copy decided.approved
  for at, finding in found {
    invariant identical(queued, still_open(found[..at], decided))
    invariant proposed.links == decided.approved.links + queued.map(each => each.link)
    invariant merged.links == proposed.links and merged.rejected == decided.rejected
    invariant keeps_rejections(queued.map(each => each.link), decided)

    link = finding.link
    prove if link.tag < tag_count and link.other < tag_count {
      rejected.has(unordered(meanings[link.tag], meanings[link.other]))
        == is_rejected(link, decided)
    }

    if rejected.has(unordered(meanings[link.tag], meanings[link.other])) { continue }
    if decided.approved.leads(link.tag, link.other) { continue }
    proof one_more_suggestion(queued.map(each => each.link), link, decided)
    if merged.would_join_rejected(link) { continue }
    if not proposed.add(link) { continue }

    merged.add(link)
    queued.push(finding)
  }

  prove every walk: List<Tag> { not is_loop(proposed.links, walk) } by {
    walks.loop_is_found(proposed.links, Walk { tags: walk })
  }

  queued
}

fn unordered(a: Size, b: Size) -> (Size, Size) { (min(a, b), max(a, b)) }

proof fn one_more_suggestion(links: [Link], link: Link, decided: Decisions) {
  require keeps_rejections(links, decided)

  spec before = decided.approved.links + links
  claim keeps_rejections(links + [link], decided)
    == not synonyms.joins_rejected(before, link, decided.rejected)

  prove every (a, b) in decided.rejected {
    are_synonyms(decided.approved.links, a, b) == are_synonyms(before, a, b)
  } by {
    walks.stay_synonyms(decided.approved.links, links, a, b)
  }
}
