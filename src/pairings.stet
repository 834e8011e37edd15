// A pairing is a tag such as "Kirk/Spock" or "Kirk & Spock". This goes by spelling alone.
import ./findings { Finding }
import ./links { Link }
import ./names

const separators = ascii_set("/&")

// Whether the first tag is a pairing, and the second is one of its members.
pub fn has_member(pairing: Str, tag: Str) -> Bool {
  members = pairing.split_in(separators).filter(part => not names.is_blank(part))
  members.size >= 2 and members.any(member => names.matches(member, tag))
}

// If the finding has a pairing and its member as synonyms, returns it with the pairing as the
// narrower. Any other is returned as it is.
pub fn put_under_member(finding: Finding, spellings: [Text]) -> Finding {
  Link { tag, relation: :synonym, other } = finding.link else return finding
  if has_member(spellings[tag], spellings[other]) {
    Finding { ..finding, link: Link { tag, relation: :narrower, other } }
  } else if has_member(spellings[other], spellings[tag]) {
    link = Link { tag: other, relation: :narrower, other: tag }
    Finding { ..finding, link, overlap: finding.overlap.swapped() }
  } else {
    finding
  }
}
