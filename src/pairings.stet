// A pairing is a tag such as "Kirk/Spock" or "Kirk & Spock". This goes by spelling alone.
import ./archive { Story, Tag }
import ./findings { Finding }
import ./links { Link }
import ./names { Names }
import ./wordings { Wordings }

const separators = ascii_set("/&")

// Whether the first has at least two parts that aren't blank, and the second is one of them.
pub spec fn is_pairing_of(pairing: Str, tag: Str) -> Bool {
  parts = pairing.split_in(separators)
  parts.count(part => not names.is_blank(part)) >= 2
    and any part in parts { not names.is_blank(part) and names.is_spelling_of(part, tag) }
}

// Whether the first tag is a pairing, and the second is one of its members.
pub fn has_member(pairing: Str, tag: Str) -> Bool {
  claim result == is_pairing_of(pairing, tag)

  parts_of(pairing).any(part => names.matches(part, tag))
}

// Returns the parts that aren't blank. A tag that isn't a pairing has none.
fn parts_of(tag: Str) -> List<Str> {
  parts = tag.split_in(separators).filter(part => not names.is_blank(part))
  if parts.size >= 2 { parts } else { [] }
}

// Returns each pairing with each of its members, going by the wordings that tags are shown under.
pub fn member_pairs(wordings: Wordings, tags: Names) -> List<(Tag, Tag)> {
  claim every a: Tag, b: Tag {
    result.has((a, b)) == is_shown_pairing_of(a, b, wordings, tags)
  }

  var pairs = List<(Tag, Tag)>()
  for pairing, spelling in tags.spellings {
    invariant every a: Tag, b: Tag {
      pairs.has((a, b)) == (a < pairing and is_shown_pairing_of(a, b, wordings, tags))
    }

    if not wordings.shows(pairing) { continue }
    found = members_of(spelling, tags).filter(member => wordings.shows(member))
    pairs.append(found.map(member => (pairing, member)))
  }

  pairs
}

fn members_of(pairing: Str, tags: Names) -> List<Tag> {
  claim every tag: Tag {
    result.has(tag) == (tag < tags.spellings.size and is_pairing_of(pairing, tags.spellings[tag]))
  }

  parts_of(pairing).filter_map(part => tags.find(part))
}

spec fn is_shown_pairing_of(pairing: Tag, member: Tag, wordings: Wordings, tags: Names) -> Bool {
  wordings.is_shown(member)
    and wordings.is_shown(pairing)
    and max(member, pairing) < tags.spellings.size
    and is_pairing_of(tags.spellings[pairing], tags.spellings[member])
}

// If the finding has a pairing and its member as synonyms, returns it with the pairing as the
// narrower. Any other is returned as it is.
pub fn put_under_member(finding: Finding, spellings: [Text]) -> Finding {
  require finding.link.tag < spellings.size, finding.link.other < spellings.size

  spec first = spellings[finding.link.tag]
  spec second = spellings[finding.link.other]
  claim if finding.link.relation is :synonym
      and (is_pairing_of(first, second) or is_pairing_of(second, first)) {
    result.link.relation is :narrower
      and is_pairing_of(spellings[result.link.tag], spellings[result.link.other])
  } else {
    identical(result, finding)
  }

  // It has the same two tags, each with its own count, and the same chance.
  claim result.link.joins(finding.link.tag, finding.link.other)
  claim every stories: List<Story> {
    if finding.counts_authors_once(stories) { result.counts_authors_once(stories) }
  }

  claim identical(result.log_chance, finding.log_chance)

  Link { tag, relation: :synonym, other } = finding.link else return finding
  if has_member(spellings[tag], spellings[other]) {
    Finding { ..finding, link: Link { tag, relation: :narrower, other } }
  } else if has_member(spellings[other], spellings[tag]) {
    link = Link { tag: other, relation: :narrower, other: tag }
    Finding { ..finding, link, overlap: finding.overlap.swapped() }
  } else {
    finding
  }
}
