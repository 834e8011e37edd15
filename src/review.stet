// Chooses which findings volunteers are asked to review.
import graph
import ./archive { Tag }
import ./decisions { Decisions }
import ./findings { Finding }
import ./links { Link }
import ./walks { is_loop }

// Returns the findings that are still open, in the same order. Where some would form a loop, the
// last of them is left out, so pass the strongest first.
pub fn queue(found: [Finding], decided: Decisions, tag_count: Size) -> List<Finding> {
  // Volunteers can approve the whole queue, and no tag becomes its own ancestor.
  claim every walk: List<Tag> {
    not is_loop(decided.approved.links + result.map(finding => finding.link), walk)
  }

  // No rejected pair comes back, in any relation or direction.
  claim every finding in result {
    every (a, b) in decided.rejected { not finding.link.joins(a, b) }
  }

  meanings = synonym_groups(decided.approved.links, tag_count)
  rejected = Set.of(decided.rejected.map(((a, b)) => unordered(meanings[a], meanings[b])))
  var queued = List<Finding>(), proposed = copy decided.approved
  for finding in found {
    invariant proposed.links == decided.approved.links + queued.map(each => each.link)

    link = finding.link
    if rejected.has(unordered(meanings[link.tag], meanings[link.other])) { continue }
    if decided.approved.leads(link.tag, link.other) { continue }
    if proposed.add(link) { queued.push(finding) }
  }

  prove every walk: List<Tag> { not is_loop(proposed.links, walk) } by {
    walks.loop_is_found(proposed.links, walks.Walk { tags: walk })
  }

  queued
}

// Returns a number for each tag, which it shares with just its synonyms.
fn synonym_groups(approved: [Link], tag_count: Size) -> List<Size> {
  var groups = graph.UnionFind()
  for link in approved {
    if link.relation is :synonym { _ = groups.union(link.tag, link.other) }
  }

  groups.labels(tag_count)
}

fn unordered(a: Size, b: Size) -> (Size, Size) { (min(a, b), max(a, b)) }
