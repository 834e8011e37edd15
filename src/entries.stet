// Puts names and example stories to the review queue.
import ./decisions { Decisions, Row, rejections }
import ./evidence { Catalog }
import ./findings { Finding }
import ./links { Link }
import ./names { is_spelling_of }
import ./observations { Overlap }
import ./pairings { has_member, is_member }
import ./report { Counted, Entry, Grounds, WordedAlike }
import ./review
import ./survey { Survey }
import ./walks { are_synonyms, has_loop }
import ./wordings { Wordings }

// Whether these are the entry's two names, in either order and any spelling.
spec fn is_about(entry: Entry, a: Str, b: Str) -> Bool {
  is_spelling_of(a, entry.tag) and is_spelling_of(b, entry.other)
    or is_spelling_of(b, entry.tag) and is_spelling_of(a, entry.other)
}

// Whether the links have the same two tags, in either order, and each tag has the same counts.
spec fn has_same_counts(a: Link, of_a: Overlap, b: Link, of_b: Overlap) -> Bool {
  b.tag == a.tag and b.other == a.other and of_b == of_a
    or b.tag == a.other and b.other == a.tag and of_b == of_a.swapped()
}

// Returns the findings under their tags' commonest wordings, and with pairings under their members.
// This has to come before the queue's checks, since it changes which links would close a loop.
fn as_suggested(found: [Finding], wordings: Wordings, spellings: [Text]) -> List<Finding> {
  // Each keeps its place, its counts and its chance.
  claim result.size == found.size
  claim every at, finding in found {
    given = wordings.as_counted(finding.link)
    shown = wordings.as_counted(result[at].link)
    has_same_counts(given, finding.overlap, shown, result[at].overlap)
      and identical(result[at].log_chance, finding.log_chance)
  }

  found.map(finding => {
    reworded = Finding { ..finding, link: wordings.as_shown(finding.link) }
    pairings.put_under_member(reworded, spellings)
  })
}

// Where entries get their names and example stories.
pub type Sources {
  pub readonly survey: read Survey,
  for_findings: Catalog,
  for_look_alikes: Catalog,
}
  claim @for_findings.stories == @survey.merged.stories
  claim @for_look_alikes.stories == @survey.alike.stories

pub fn Sources.new(survey: Survey) -> Sources {
  claim identical(result.survey, survey)

  tag_count = survey.merged.tags.spellings.size
  Sources {
    survey,
    for_findings: Catalog(survey.merged.stories, tag_count),
    for_look_alikes: Catalog(survey.alike.stories, tag_count),
  }
}

// Returns an entry for each open finding and then each open look-alike, with up to `limit` stories
// of each kind.
pub fn Sources.entries(self, decided: Decisions, limit: Int) -> List<Entry> {
  claim not has_loop(decided.approved.links + result.map(entry => entry.link))
  claim review.keeps_apart(result.map(entry => entry.link), decided.rejected, decided)

  // The open findings come first, and look-alikes make no difference to them.
  spec open = review.still_open(
    as_suggested(@survey.found, @survey.wordings, @survey.merged.tags.spellings),
    decided,
    pairings.with_members(@survey.wordings, @survey.merged.tags),
  )
  claim result.size >= open.size and every at, finding in open { shows(result[at], finding) }
  claim every entry in result[open.size..] { entry.grounds is :worded_alike(_) }
  claim if @survey.alike.places.is_empty() { result.size == open.size }

  // The rest are synonyms whose tags weren't joined yet.
  claim review.only_joins(
    decided.approved.links + result.map(entry => entry.link),
    result.size - open.size,
  )

  // Each counted suggestion is shown under its tags' commonest wordings.
  claim every entry in result[..open.size] {
    @survey.wordings.is_commonest(entry.link.tag)
      and @survey.wordings.is_commonest(entry.link.other)
  }

  // The names and stories are those of the link that was checked.
  claim every entry in result {
    link = entry.link
    @survey.merged.tags.spellings.get(link.tag) == entry.tag
      and @survey.merged.tags.spellings.get(link.other) == entry.other
      and match entry.grounds {
        :counted(counted) =>
          counted.evidence.is_for(@survey.wordings.as_counted(link), @survey.merged.stories, limit)
        :worded_alike(worded) => @survey.alike.rarer.has(link.tag)
          and @survey.wordings.usage.authors.get(link.tag) == worded.tag_authors
          and @survey.wordings.usage.authors.get(link.other) == worded.other_authors
          and worded.only_tag
            == evidence.only_with(@survey.alike.stories, link.tag, link.other, limit)
      }
  }

  // No entry names a pairing and one of its members as synonyms.
  claim every entry in result {
    if entry.link.relation is :synonym {
      not is_member(entry.tag, entry.other) and not is_member(entry.other, entry.tag)
    }
  }

  // Nor does approving them all make one a synonym of the other, whichever of the stories' tags the
  // two are.
  claim every pairing, spelling in @survey.merged.tags.spellings {
    every member, part in @survey.merged.tags.spellings {
      if @survey.wordings.is_shown(pairing)
          and @survey.wordings.is_shown(member)
          and is_member(part, spelling) {
        approved = decided.approved.links
        are_synonyms(approved, pairing, member)
          or not are_synonyms(approved + result.map(entry => entry.link), pairing, member)
      }
    }
  }

  // A counted entry has a finding's counts, chance and supporting stories, even if it's turned
  // round.
  claim every entry in result {
    if entry.grounds is :counted(counted) {
      any finding in @survey.found {
        given = @survey.wordings.as_counted(finding.link)
        has_same_counts(
          given,
          finding.overlap,
          @survey.wordings.as_counted(entry.link),
          counted.overlap,
        )
          and identical(counted.log_chance, finding.log_chance)
          and counted.evidence.supporting
            == evidence.with_both(@survey.merged.stories, given.tag, given.other, limit)
      }
    }
  } by {
    link = @survey.wordings.as_counted(entry.link)
    evidence.support_has_no_direction(@survey.merged.stories, link.tag, link.other, limit)
  }

  // No entry has the names on a rejected row.
  claim every rows: List<Row> {
    if decided.are_from(rows, @survey.merged.tags) {
      every row in rejections(rows) {
        every entry in result { not is_about(entry, row.cells.tag, row.cells.other) }
      }
    }
  }

  spellings = @survey.merged.tags.spellings
  suggested = as_suggested(@survey.found, @survey.wordings, spellings)
  members = pairings.with_members(@survey.wordings, @survey.merged.tags)
  queue = review.queue(suggested, @survey.alike.places, decided, members, spellings.size)
  counted = queue.findings.map(finding => {
    link = finding.link
    named(link, spellings, :counted(Counted {
      overlap: finding.overlap,
      log_chance: finding.log_chance,
      evidence: @for_findings.evidence(@survey.wordings.as_counted(link), limit),
      tag_includes: @survey.wordings.others(link.tag, limit).map(tag => spellings[tag][..]),
      other_includes: @survey.wordings.others(link.other, limit).map(tag => spellings[tag][..]),
    }))
  })

  counted + queue.look_alikes.map(link => {
    if not @survey.alike.rarer.has(link.tag) { panic("a look-alike's stories were kept") }
    (tag, other) = (spellings[link.tag][..], spellings[link.other][..])
    if has_member(tag, other) or has_member(other, tag) {
      panic("a pairing has a / or an & that its member lacks, so they never look alike")
    }

    named(link, spellings, :worded_alike(WordedAlike {
      tag_authors: @survey.wordings.usage.authors[link.tag],
      other_authors: @survey.wordings.usage.authors[link.other],
      only_tag: @for_look_alikes.counterexamples(link.tag, link.other, limit),
    }))
  })
}

fn named(link: Link, spellings: [Text], take grounds: Grounds) -> Entry {
  Entry { tag: spellings[link.tag], other: spellings[link.other], link, grounds }
}

spec fn shows(entry: Entry, finding: Finding) -> Bool {
  entry.link == finding.link
    and entry.grounds is :counted(counted)
    and counted.overlap == finding.overlap
    and identical(counted.log_chance, finding.log_chance)
}
