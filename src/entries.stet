// Puts names and example stories to the review queue.
import ./archive { Tag }
import ./evidence { Catalog }
import ./findings { Finding }
import ./links { Link }
import ./look_alikes { is_rarer_in }
import ./report { Counted, Entry, Grounds, WordedAlike }
import ./review { Queue }
import ./survey { Survey }

// Where entries get their names and example stories.
pub type Sources {
  pub readonly survey: read Survey,
  for_findings: Catalog,
  for_look_alikes: Catalog,
}
  claim @for_findings.stories == @survey.merged.stories
  claim @for_look_alikes.stories == @survey.alike.stories

pub fn Sources.new(survey: Survey) -> Sources {
  claim identical(result.survey, survey)

  tag_count = survey.merged.tags.spellings.size
  Sources {
    survey,
    for_findings: Catalog(survey.merged.stories, tag_count),
    for_look_alikes: Catalog(survey.alike.stories, tag_count),
  }
}

// Returns an entry for each finding and then each look-alike, with up to `limit` stories of each
// kind.
pub fn Sources.entries(self, queue: Queue, limit: Int) -> List<Entry> {
  proved require every link in queue.look_alikes { is_rarer_in(@survey.alike.places, link.tag) }
  claim result.map(entry => entry.link) == queue.links()
  claim every at, finding in queue.findings { shows_finding(result[at], finding, @survey, limit) }
  claim every entry in result[queue.findings.size..] { shows_look_alike(entry, @survey, limit) }

  queue.findings.map(finding => @counted(finding, limit))
    + queue.look_alikes.map(link => @worded_alike(link, limit))
}

fn Sources.counted(self, finding: Finding, limit: Int) -> Entry {
  claim shows_finding(result, finding, @survey, limit)

  link = finding.link
  grouped = @survey.wordings.groups.between(link)
  proof evidence.support_has_no_direction(@survey.merged.stories, grouped.tag, grouped.other, limit)
  @named(link, :counted(Counted {
    overlap: finding.overlap,
    log_chance: finding.log_chance,
    evidence: @for_findings.evidence(grouped, limit),
    tag_includes: @other_wordings(link.tag, limit),
    other_includes: @other_wordings(link.other, limit),
  }))
}

fn Sources.worded_alike(self, link: Link, limit: Int) -> Entry {
  // The survey only keeps the typed stories of these tags.
  proved require is_rarer_in(@survey.alike.places, link.tag)
  claim result.link == link and shows_look_alike(result, @survey, limit)

  authors = @survey.wordings.usage.authors
  @named(link, :worded_alike(WordedAlike {
    tag_authors: authors[link.tag],
    other_authors: authors[link.other],
    only_tag: @for_look_alikes.counterexamples(link.tag, link.other, limit),
  }))
}

fn Sources.named(self, link: Link, take grounds: Grounds) -> Entry {
  Entry { tag: @spelling(link.tag), other: @spelling(link.other), link, grounds }
}

fn Sources.other_wordings(self, tag: Tag, limit: Int) -> List<Str> {
  @survey.wordings.others(tag, limit).map(wording => @spelling(wording))
}

fn Sources.spelling(self, tag: Tag) -> Str { @survey.merged.tags.spellings[tag] }

spec fn names_its_link(entry: Entry, survey: Survey) -> Bool {
  spellings = survey.merged.tags.spellings
  spellings.get(entry.link.tag) == entry.tag and spellings.get(entry.link.other) == entry.other
}

// Whether it has the finding's link, counts and chance, and that link's names and merged stories.
// Its supporting stories would be the same if the link were turned round.
spec fn shows_finding(entry: Entry, finding: Finding, survey: Survey, limit: Int) -> Bool {
  link = survey.wordings.groups.between(finding.link)
  stories = survey.merged.stories
  entry.link == finding.link
    and names_its_link(entry, survey)
    and entry.grounds is :counted(counted)
    and counted.overlap == finding.overlap
    and identical(counted.log_chance, finding.log_chance)
    and counted.evidence.is_for(link, stories, limit)
    and counted.evidence.supporting == evidence.with_both(stories, link.other, link.tag, limit)
}

// Whether it has its two wordings' own names and authors, and the rarer one's stories as typed.
spec fn shows_look_alike(entry: Entry, survey: Survey, limit: Int) -> Bool {
  link = entry.link
  names_its_link(entry, survey)
    and is_rarer_in(survey.alike.places, link.tag)
    and entry.grounds is :worded_alike(worded)
    and survey.wordings.usage.authors.get(link.tag) == worded.tag_authors
    and survey.wordings.usage.authors.get(link.other) == worded.other_authors
    and worded.only_tag == evidence.only_with(survey.alike.stories, link.tag, link.other, limit)
}
