// What the stories show, before it's checked against the volunteers' decisions.
import ./archive { Archive }
import ./counting
import ./findings { Finding, Thresholds }
import ./look_alikes { LookAlikes }
import ./synonyms { SynonymGroups }
import ./usage { Usage }
import ./wordings { Wordings, is_counted_as_itself }

pub data Survey {
  wordings: Wordings,
  merged: Archive,  // In its stories, approved synonyms are one tag.
  found: List<Finding>,
  alike: LookAlikes,
}

pub fn Survey.new(
  take typed: Archive,
  groups: SynonymGroups,
  thresholds: Thresholds,
  wants_look_alikes: Bool,
) -> Survey {
  // The names and stories are those that were typed, with approved synonyms as one tag.
  claim identical(result.merged.tags, (old typed).tags)
  claim result.wordings.are_merged((old typed).stories, result.merged.stories)
  claim identical(result.wordings.groups, groups)

  // Each wording's authors are counted as they were typed.
  claim result.wordings.usage.is_of((old typed).stories)

  // Look-alikes have to be asked for, and their stories are as they were typed too.
  claim wants_look_alikes or result.alike.places.is_empty()
  claim result.alike.are_from((old typed).stories)

  // All of the merged stories are searched, with these thresholds, and all that's found is kept.
  claim any findings.find(searched, used) returned all {
    identical(searched, result.merged)
      and identical(used, thresholds)
      and identical(all, result.found)
  }

  // Every finding counts each of those stories' authors once.
  claim every finding in result.found {
    finding.counts_authors_once(result.merged.stories)
      and result.wordings.groups.between(finding.link) == finding.link
  }

  wordings = Wordings(groups, Usage(typed.stories, typed.tags.spellings.size))
  alike = if wants_look_alikes {
    look_alikes.find(typed, wordings.usage, thresholds.min_authors)
  } else {
    LookAlikes {}
  }

  spec typed_stories = typed.stories
  merged = wordings.merge(typed)
  found = findings.find(merged, thresholds)
  prove every finding in found { wordings.groups.between(finding.link) == finding.link } by {
    counting.has_a_story(merged.stories, finding.link.tag, finding.link.other)
    is_counted_as_itself(wordings, typed_stories, merged.stories, finding.link)
  }

  Survey { wordings, merged, found, alike }
}
