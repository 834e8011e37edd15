// A pairing is a tag such as "Kirk/Spock" or "Kirk & Spock". This goes by spelling alone.
import ./archive { Story }
import ./findings { Finding }
import ./links { Link }
import ./names

const separators = ascii_set("/&")

// Whether the tag is the same as one of at least two parts that aren't blank.
pub spec fn is_member(tag: Str, pairing: Str) -> Bool {
  parts = pairing.split_in(separators)
  parts.count(part => not names.is_blank(part)) >= 2
    and any part in parts { not names.is_blank(part) and names.is_spelling_of(part, tag) }
}

// Whether the first tag is a pairing, and the second is one of its members.
pub fn has_member(pairing: Str, tag: Str) -> Bool {
  claim result == is_member(tag, pairing)

  members = pairing.split_in(separators).filter(part => not names.is_blank(part))
  members.size >= 2 and members.any(member => names.matches(member, tag))
}

// If the finding has a pairing and its member as synonyms, returns it with the pairing as the
// narrower. Any other is returned as it is.
pub fn put_under_member(finding: Finding, spellings: [Text]) -> Finding {
  require finding.link.tag < spellings.size, finding.link.other < spellings.size

  spec first = spellings[finding.link.tag]
  spec second = spellings[finding.link.other]
  claim if finding.link.relation is :synonym
      and (is_member(first, second) or is_member(second, first)) {
    result.link.relation is :narrower
      and is_member(spellings[result.link.other], spellings[result.link.tag])
  } else {
    identical(result, finding)
  }

  // It has the same two tags, each with its own count, and the same chance.
  claim result.link.joins(finding.link.tag, finding.link.other)
  claim every stories: List<Story> {
    if finding.counts_authors_once(stories) { result.counts_authors_once(stories) }
  }

  claim identical(result.log_chance, finding.log_chance)

  Link { tag, relation: :synonym, other } = finding.link else return finding
  if has_member(spellings[tag], spellings[other]) {
    Finding { ..finding, link: Link { tag, relation: :narrower, other } }
  } else if has_member(spellings[other], spellings[tag]) {
    link = Link { tag: other, relation: :narrower, other: tag }
    Finding { ..finding, link, overlap: finding.overlap.swapped() }
  } else {
    finding
  }
}
