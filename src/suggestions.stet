// Turns a survey into the review queue, and states what volunteers can rely on in it.
import ./decisions { Decisions, Row, rejections }
import ./findings { Finding }
import ./links { Link }
import ./look_alikes { is_rarer_in }
import ./names { Names }
import ./pairings { has_member, is_pairing_of }
import ./review { Queue }
import ./survey { Survey }
import ./walks { are_synonyms, has_loop }
import ./wordings { Wordings }

pub fn choose(survey: Survey, decided: Decisions) -> Queue {
  spec approved = decided.approved.links

  // Volunteers can approve the whole queue.
  claim not has_loop(approved + result.links())
  claim review.keeps_apart(result.links(), decided.rejected, decided)
  claim keeps_pairings_apart(result.links(), approved, survey.wordings, survey.merged.tags)

  // It never asks about a rejected row again.
  claim every link in result.links() {
    is_on_no_rejected_row(link, decided, survey.merged.tags)
  } by {
    walks.is_own_synonym(approved, link.tag)
    walks.is_own_synonym(approved, link.other)
  }

  // It never names a pairing and one of its members as synonyms.
  claim every link in result.links() { not equates_pairing(link, survey.merged.tags.spellings) }

  // It has just the open findings, and look-alikes make no difference to them.
  claim identical(
    result.findings,
    review.still_open(
      as_suggested(survey.found, survey.wordings, survey.merged.tags.spellings),
      decided,
      pairings.member_pairs(survey.wordings, survey.merged.tags),
    ),
  )

  claim every suggested in result.findings {
    any finding in survey.found { is_reworded(finding, suggested, survey.wordings) }
  }

  // The look-alikes are synonyms whose tags weren't joined yet, and come from the survey.
  claim review.only_joins(approved + result.links(), result.look_alikes.size)
  claim every link in result.look_alikes { is_rarer_in(survey.alike.places, link.tag) }

  tags = survey.merged.tags
  reworded = as_suggested(survey.found, survey.wordings, tags.spellings)
  member_pairs = pairings.member_pairs(survey.wordings, tags)
  queue = review.queue(reworded, survey.alike.places, decided, member_pairs)
  check_look_alikes(queue.look_alikes, tags.spellings)
  queue
}

// Returns the findings under their tags' commonest wordings, and with pairings under their members.
// This has to come before the queue's checks, since it changes which links would close a loop.
fn as_suggested(found: [Finding], wordings: Wordings, spellings: [Text]) -> List<Finding> {
  // Each keeps its place.
  claim result.size == found.size
  claim every at, finding in found { is_reworded(finding, result[at], wordings) }
  claim every finding in result { not equates_pairing(finding.link, spellings) }

  found.map(finding => {
    reworded = Finding { ..finding, link: wordings.as_shown(finding.link) }
    pairings.put_under_member(reworded, spellings)
  })
}

// No proof says which tags look alike, so this rule is checked on every run.
fn check_look_alikes(links: [Link], spellings: [Text]) {
  claim every link in links { not equates_pairing(link, spellings) }

  for link in links {
    (tag, other) = (spellings[link.tag][..], spellings[link.other][..])
    if has_member(tag, other) or has_member(other, tag) {
      panic("a pairing has a / or an & that its member lacks, so they never look alike")
    }
  }
}

// Whether it has the finding's tags under their commonest wordings, in either order, with the same
// counts for each and the same chance.
spec fn is_reworded(finding: Finding, suggested: Finding, wordings: Wordings) -> Bool {
  (given, shown) = (finding.link, suggested.link)
  is_same_way = are_synonyms(wordings.groups.links, shown.tag, given.tag)
    and are_synonyms(wordings.groups.links, shown.other, given.other)
    and suggested.overlap == finding.overlap
  is_turned_round = are_synonyms(wordings.groups.links, shown.tag, given.other)
    and are_synonyms(wordings.groups.links, shown.other, given.tag)
    and suggested.overlap == finding.overlap.swapped()
  (is_same_way or is_turned_round)
    and wordings.is_commonest(shown.tag)
    and wordings.is_commonest(shown.other)
    and identical(suggested.log_chance, finding.log_chance)
}

// Whether the link names a pairing and one of its members as synonyms.
spec fn equates_pairing(link: Link, spellings: [Text]) -> Bool {
  link.relation is :synonym
    and spellings.get(link.tag) is some(tag)
    and spellings.get(link.other) is some(other)
    and (is_pairing_of(tag, other) or is_pairing_of(other, tag))
}

// Whether approving the links would make no pairing a synonym of its member that wasn't already,
// whichever of the stories' tags the two are.
spec fn keeps_pairings_apart(
  links: [Link],
  approved: [Link],
  wordings: Wordings,
  tags: Names,
) -> Bool {
  every pairing, spelling in tags.spellings {
    every member, part in tags.spellings {
      if wordings.is_shown(pairing)
          and wordings.is_shown(member)
          and is_pairing_of(spelling, part) {
        are_synonyms(approved, pairing, member)
          or not are_synonyms(approved + links, pairing, member)
      }
    }
  }
}

// Whether none of the rows behind the decisions rejects the link's tags, in any order or spelling.
spec fn is_on_no_rejected_row(link: Link, decided: Decisions, tags: Names) -> Bool {
  every rows: List<Row> {
    if decided.are_from(rows, tags) {
      every row in rejections(rows) {
        not row.cells.name(link.tag, link.other, tags)
          and not row.cells.name(link.other, link.tag, tags)
      }
    }
  }
}
