// Chooses which findings volunteers are asked to review.
import graph
import ./archive { Tag }
import ./decisions { Decisions }
import ./findings { Finding }
import ./links { Link }
import ./walks { Walk, are_synonyms, has_loop, is_loop, leads }

// Whether the link's tags are a rejected pair, or approved synonyms of one.
pub spec fn is_rejected(link: Link, decided: Decisions) -> Bool {
  approved = decided.approved.links
  any (a, b) in decided.rejected {
    are_synonyms(approved, a, link.tag) and are_synonyms(approved, b, link.other)
      or are_synonyms(approved, a, link.other) and are_synonyms(approved, b, link.tag)
  }
}

// Whether approving these links would make no rejected pair synonyms that weren't already.
pub spec fn keeps_rejections(links: [Link], decided: Decisions) -> Bool {
  approved = decided.approved.links
  every (a, b) in decided.rejected {
    are_synonyms(approved, a, b) or not are_synonyms(approved + links, a, b)
  }
}

// The findings that aren't rejected or implied by approved links, and don't close a loop.
pub spec fn still_open(found: [Finding], decided: Decisions) -> List<Finding> {
  claim every finding in result { not is_rejected(finding.link, decided) }

  last = found.last() else return []
  stronger = still_open(found[..found.size - 1], decided)
  approved = decided.approved.links
  is_left_out = is_rejected(last.link, decided)
    or leads(approved, last.link.tag, last.link.other)
    or has_loop(approved + stronger.map(finding => finding.link) + [last.link])
  if is_left_out { stronger } else { stronger + [last] }
}

// Returns the findings that are still open, in the same order. Where some would form a loop, the
// last of them is left out, so pass the strongest first.
pub fn queue(found: [Finding], decided: Decisions, tag_count: Size) -> List<Finding> {
  // Volunteers can approve the whole queue, and no tag becomes its own ancestor.
  claim every walk: List<Tag> {
    not is_loop(decided.approved.links + result.map(finding => finding.link), walk)
  }

  claim not has_loop(decided.approved.links + result.map(finding => finding.link))

  // No rejected pair comes back, in any relation or direction.
  claim every finding in result {
    every (a, b) in decided.rejected { not finding.link.joins(a, b) }
  }

  // Nor does it come back under an approved synonym of either tag.
  claim every finding in result { not is_rejected(finding.link, decided) }

  // Volunteers can approve the whole queue, and no rejected pair becomes synonyms.
  claim keeps_rejections(result.map(finding => finding.link), decided)

  // Nothing else is left out, and nothing is added or changed.
  claim identical(result, still_open(found, decided))

  meanings = synonym_groups(decided.approved.links, tag_count)
  rejected = Set.of(decided.rejected.map(((a, b)) => unordered(meanings[a], meanings[b])))
  var queued = List<Finding>(), proposed = copy decided.approved
  for at, finding in found {
    invariant identical(queued, still_open(found[..at], decided))
    invariant proposed.links == decided.approved.links + queued.map(each => each.link)

    link = finding.link
    prove if link.tag < tag_count and link.other < tag_count {
      rejected.has(unordered(meanings[link.tag], meanings[link.other]))
        == is_rejected(link, decided)
    }

    if rejected.has(unordered(meanings[link.tag], meanings[link.other])) { continue }
    if decided.approved.leads(link.tag, link.other) { continue }
    if proposed.add(link) { queued.push(finding) }
  }

  prove every walk: List<Tag> { not is_loop(proposed.links, walk) } by {
    walks.loop_is_found(proposed.links, Walk { tags: walk })
  }

  queued
}

// Returns a number for each tag, which it shares with just its synonyms.
fn synonym_groups(approved: [Link], tag_count: Size) -> List<Size> {
  claim result.size == tag_count
  claim every a in 0..tag_count {
    every b in 0..tag_count { (result[a] == result[b]) == are_synonyms(approved, a, b) }
  }

  spec synonyms = approved.filter(link => link.relation is :synonym)
  var groups = graph.UnionFind()
  prove every tag: Tag { leads(synonyms, tag, tag) } by { walks.leads_to_itself(synonyms, tag) }
  for link in approved {
    invariant every a: Tag, b: Tag {
      if groups.smallest_in_set(a) == groups.smallest_in_set(b) { leads(synonyms, a, b) }
    }

    if link.relation is :synonym {
      _ = groups.union(link.tag, link.other)
      prove every a: Tag, b: Tag {
        if groups.smallest_in_set(a) == groups.smallest_in_set(b) { leads(synonyms, a, b) }
      } by {
        leads_across(synonyms, link, a, b)
      }
    }
  }

  prove every a: Tag, b: Tag {
    if leads(synonyms, a, b) { groups.smallest_in_set(a) == groups.smallest_in_set(b) }
  } by {
    stays_in_group(synonyms, groups, a, b)
  }

  groups.labels(tag_count)
}

fn unordered(a: Size, b: Size) -> (Size, Size) { (min(a, b), max(a, b)) }

proof fn leads_across(links: [Link], link: Link, from: Tag, to: Tag) {
  require links.has(link), link.relation is :synonym
  claim if leads(links, from, link.tag) and leads(links, link.other, to) { leads(links, from, to) }
  claim if leads(links, from, link.other) and leads(links, link.tag, to) { leads(links, from, to) }

  if leads(links, from, link.tag) { walks.leads_onward(links, from, link.tag, link.other) }
  walks.leads_through(links, from, link.other, to)

  // The same goes for crossing it the other way.
  if leads(links, from, link.other) {
    walks.leads_onward(links, from, link.other, link.tag)
    walks.leads_through(links, from, link.tag, to)
  }
}

proof fn stays_in_group(links: [Link], groups: graph.UnionFind, from: Tag, to: Tag) {
  require every link in links {
    groups.smallest_in_set(link.tag) == groups.smallest_in_set(link.other)
  }

  require leads(links, from, to)
  claim groups.smallest_in_set(from) == groups.smallest_in_set(to)

  prove every walk: Walk {
    if walks.is_route(links, walk.tags, from, to) {
      groups.smallest_in_set(from) == groups.smallest_in_set(to)
    }
  } by {
    prove every at in 0..walk.tags.size {
      groups.smallest_in_set(walk.tags[at]) == groups.smallest_in_set(from)
    }
  }
}
