// Puts names and example stories to the review queue.
import ./decisions { Decisions, Row, rejections }
import ./evidence { Catalog }
import ./findings { Finding }
import ./names { Names, is_spelling_of }
import ./report { Entry }
import ./review
import ./walks { has_loop }
import ./wordings { Wordings }

// Whether these are the entry's two names, in either order and any spelling.
spec fn is_about(entry: Entry, a: Str, b: Str) -> Bool {
  is_spelling_of(a, entry.tag) and is_spelling_of(b, entry.other)
    or is_spelling_of(b, entry.tag) and is_spelling_of(a, entry.other)
}

// Returns the findings under their tags' commonest wordings.
fn reworded(found: [Finding], wordings: Wordings) -> List<Finding> {
  found.map(finding => Finding { ..finding, link: wordings.as_shown(finding.link) })
}

// Returns an entry for each open finding, with up to `limit` stories of each kind. The findings and
// the catalog are those of the merged stories.
pub fn build(
  found: [Finding],
  decided: Decisions,
  tags: Names,
  catalog: Catalog,
  limit: Int,
  wordings: Wordings,
) -> List<Entry> {
  claim identical(
    result.map(entry => entry.finding),
    review.still_open(reworded(found, wordings), decided),
  )
  claim not has_loop(decided.approved.links + result.map(entry => entry.finding.link))
  claim review.keeps_rejections(result.map(entry => entry.finding.link), decided)

  // The names and stories are those of the link that was checked.
  claim every entry in result {
    link = entry.finding.link
    tags.spellings.get(link.tag) == entry.tag
      and tags.spellings.get(link.other) == entry.other
      and entry.evidence.is_for(wordings.as_counted(link), catalog.stories, limit)
  }

  // No entry has the names on a rejected row.
  claim every rows: List<Row> {
    if decided.are_from(rows, tags) {
      every row in rejections(rows) {
        every entry in result { not is_about(entry, row.cells.tag, row.cells.other) }
      }
    }
  }

  spellings = tags.spellings
  review.queue(reworded(found, wordings), [], decided, spellings.size).findings
    .map(finding => Entry {
      tag: spellings[finding.link.tag],
      other: spellings[finding.link.other],
      finding,
      evidence: catalog.evidence(wordings.as_counted(finding.link), limit),
      tag_includes: wordings.others(finding.link.tag, limit).map(tag => spellings[tag][..]),
      other_includes: wordings.others(finding.link.other, limit).map(tag => spellings[tag][..]),
    })
}
