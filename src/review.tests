import ./decisions { decisions_of }
import ./observations { Overlap }

// Tags are letters here, and their numbers are their ASCII codes.
const tag_count = 128

// In "a<b", a is narrower than b, and in "a=b" they're synonyms.
fn parse(text: Str) -> List<Link> {
  text.words().map(word => Link {
    tag: word[0],
    relation: if word[1] == '=' { :synonym } else { :narrower },
    other: word[2],
  })
}

// Each word is a group of look-alikes, with the commonest first.
fn places(groups: Str) -> List<Place> {
  groups.words().list().flat_map(word => {
    group = Frozen.of(word.bytes.map(tag => Size(tag)))
    List.filled_by(word.size, at => Place { group, at })
  })
}

fn pairs(text: Str) -> List<(Tag, Tag)> { parse(text).map(link => (link.tag, link.other)) }

fn queued(
  found: Str,
  approved: Str = "",
  rejected: Str = "",
  alike: Str = "",
  member_pairs: Str = "",
) -> List<Link> {
  var hierarchy = Hierarchy()
  for link in parse(approved) { expect hierarchy.add(link) }
  decided = decisions_of(hierarchy, pairs(rejected), tag_count)
  overlap = Overlap { both: 3, only_first: 0, only_second: 0 }
  findings = parse(found).map(link => Finding { link, overlap, log_chance: -9.0 })
  open = queue(findings, places(alike), decided, pairs(member_pairs))
  open.findings.map(finding => finding.link) + open.look_alikes
}

test "the weakest link of a loop is left out" {
  expect queued("a<b b<c c<a a<c") == parse("a<b b<c a<c")
  expect queued("a=b b<c c<a") == parse("a=b b<c")
  expect queued("a<b b<c c=a") == parse("a<b b<c")
}

test "a loop can run through approved links" {
  expect queued("c<a d<a", approved: "a<x x=y y<c") == parse("d<a")
}

test "what approved links already imply isn't asked again" {
  expect queued("a<b a=b a<c c=b a<d", approved: "a<b b=c") == parse("a<d")
}

test "a rejected pair stays out, in any form and under any approved synonym" {
  expect queued(each("a<b", "b<a", "a=b", "b=a", "c<b"), "a=c", rejected: "a<b").is_empty()
  expect queued("c<b", approved: "a<c", rejected: "a<b") == parse("c<b")
}

test "a rejection covers chains of synonyms at both ends, in any order of approval" {
  approved = each("a=c c=d b=e f=e", "e=f d=c e=b c=a", "x=a y=d x=y f=b")
  expect queued(each("d<f", "f<d", "d=f", "a<f", "d=b"), approved, rejected: "a<b").is_empty()
  expect queued("d<g g<f", approved, rejected: "a<b") == parse("d<g g<f")
}

test "a rejection doesn't cover a synonym that's only proposed" {
  expect queued("a=c c<b", rejected: "a<b") == parse("a=c c<b")
}

test "a rejected link doesn't block the rest of its loop" {
  expect queued("a<b b<c c<a", rejected: "a<b") == parse("b<c c<a")
}

test "the weakest synonym that would join a rejected pair is left out" {
  rejected = each("a=b", "a<b", "b<a")
  expect queued("a=c b=c b=d c=e", rejected: rejected) == parse("a=c b=d c=e")
  expect queued("a=c b=d c=d d=e", rejected: rejected) == parse("a=c b=d d=e")
  expect queued("x=c y=c", approved: "a=x y=b", rejected: rejected) == parse("x=c")
}

test "a rejected pair that approved synonyms already join blocks nothing" {
  expect queued("a=d b=d", approved: "a=c c=b", rejected: "a=b") == parse("a=d b=d")
}

test "parent links may lead from one tag of a rejected pair to the other" {
  expect queued("a<c c<b a<d b<d", rejected: "a<b") == parse("a<c c<b a<d b<d")
}

test "a synonym that's left out doesn't block another" {
  expect queued("a<x x<c a=c b=c", rejected: "a=b") == parse("a<x x<c b=c")
  expect queued("a=c b=c b<x x<c", rejected: "a=b") == parse("a=c b<x x<c")
}

test "the last synonym that would join a pairing to its member is left out" {
  expect queued("x=p x=m p<m m=y", member_pairs: "p/m") == parse("x=p p<m m=y")
  expect queued("p=x m=y x=y", member_pairs: "p/m") == parse("p=x m=y")
  expect queued("x=y x<y", approved: "p=x m=y", member_pairs: "p/m") == parse("x<y")
  expect queued("b=p", alike: "mbc", member_pairs: "p/m") == parse("b=p c=m")
}

test "a pairing's members may be joined to each other, and so may a member's pairings" {
  expect queued("m=n p=q", member_pairs: "p/m p/n q/m") == parse("m=n p=q")
}

test "look-alikes follow the findings, and aren't joined twice" {
  expect queued("x<y", alike: "abc cab") == parse("x<y b=a c=a")
  expect queued("b=x x=a", approved: "c=y y=a", alike: "abcd") == parse("b=x x=a d=a")
}

test "a finding is still asked about if those above it join its tags" {
  expect queued("a=b b=c a=c", alike: "abc") == parse("a=b b=c a=c")
}

test "a look-alike is left out if it would close a loop or join a rejected pair" {
  expect queued("b<a", alike: "abc") == parse("b<a c=a")
  expect queued("", approved: "a<x x<b", alike: "abc") == parse("c=a")
  expect queued("b=x", rejected: "x=c", alike: "abc") == parse("b=x b=a")
  expect queued("", rejected: "a=b a=c", alike: "abcd") == parse("d=a c=b")
}

type Letter = u8 where 'a' <= it <= 'f'

test "passing over a look-alike's pairs changes nothing" (
  given: List<(Letter, Letter, Letter)>,
  groups: List<Set<Letter>>,
) {
  var approved = Hierarchy(), rejected = List<(Tag, Tag)>(), member_pairs = List<(Tag, Tag)>()
  for (kind, tag, other) in given.first_items(each(2, 4, 8)) {
    match kind {
      'a' | 'b' => _ = approved.add(Link { tag, relation: :narrower, other })
      'c' => _ = approved.add(Link { tag, relation: :synonym, other })
      'd' => member_pairs.push((tag, other))
      else => rejected.push((tag, other))
    }
  }

  alike = places(groups.map(group => group.map(tag => "{Char(tag)}").join("")).join(" "))
  decided = decisions_of(approved, rejected, tag_count)
  var plain = Draft(decided, member_pairs)
  for place in alike {
    for tag in place.rarer() {
      if plain.joined.are_joined(tag, place.tag()) { continue }
      _ = plain.offer(Link { tag, relation: :synonym, other: place.tag() })
    }
  }

  expect queue([], alike, decided, member_pairs).look_alikes == plain.links
}
