// A pairing is a tag such as "Kirk/Spock" or "Kirk & Spock". This goes by spelling alone.
import ./names

const separators = ascii_set("/&")

// Whether the first tag is a pairing, and the second is one of its members.
pub fn has_member(pairing: Str, tag: Str) -> Bool {
  members = pairing.split_in(separators).filter(part => not names.is_blank(part))
  members.size >= 2 and members.any(member => names.matches(member, tag))
}
