// Chooses which findings and look-alikes volunteers are asked to review.
import ./archive { Tag }
import ./decisions { Decisions }
import ./findings { Finding }
import ./hierarchy { Hierarchy }
import ./links { Link }
import ./look_alikes { Place, is_rarer_in }
import ./synonyms { Synonyms }
import ./walks { are_synonyms, has_loop, leads }

// Whether the link's tags are a rejected pair, or approved synonyms of one.
pub spec fn is_rejected(link: Link, decided: Decisions) -> Bool {
  approved = decided.approved.links
  any (a, b) in decided.rejected {
    are_synonyms(approved, a, link.tag) and are_synonyms(approved, b, link.other)
      or are_synonyms(approved, a, link.other) and are_synonyms(approved, b, link.tag)
  }
}

// Whether approving these links would make none of the pairs synonyms that weren't already.
pub spec fn keeps_apart(links: [Link], pairs: [(Tag, Tag)], decided: Decisions) -> Bool {
  opaque

  approved = decided.approved.links
  every (a, b) in pairs {
    are_synonyms(approved, a, b) or not are_synonyms(approved + links, a, b)
  }
}

// Whether the link is rejected or implied by approved links, or if it came after those above it,
// would join a rejected pair, join a pairing to its member or close a loop.
pub spec fn is_left_out(
  link: Link,
  above: [Link],
  decided: Decisions,
  member_pairs: [(Tag, Tag)],
) -> Bool {
  approved = decided.approved.links
  is_rejected(link, decided)
    or leads(approved, link.tag, link.other)
    or not keeps_apart(above + [link], decided.rejected + member_pairs, decided)
    or has_loop(approved + above + [link])
}

// The findings that aren't left out.
pub spec fn still_open(
  found: [Finding],
  decided: Decisions,
  member_pairs: [(Tag, Tag)],
) -> List<Finding> {
  claim every finding in result { not is_rejected(finding.link, decided) }
  claim every finding in result {
    any given in found { identical(given, finding) }
  }

  last = found.last() else return []
  stronger = still_open(found[..found.size - 1], decided, member_pairs)
  above = stronger.map(finding => finding.link)
  if is_left_out(last.link, above, decided, member_pairs) { stronger } else { stronger + [last] }
}

// Whether each of the last `count` links makes two tags synonyms that those before it didn't.
pub spec fn only_joins(links: [Link], count: Int) -> Bool {
  every at, link in links {
    at < links.size - count
      or link.relation is :synonym and not are_synonyms(links[..at], link.tag, link.other)
  }
}

pub data Queue { findings: List<Finding>, look_alikes: List<Link> }

pub spec fn Queue.links(self) -> List<Link> {
  @findings.map(finding => finding.link) + @look_alikes
}

// Returns the findings that are still open, in the same order, and then the look-alikes.
// `member_pairs` has each pairing with each of its members. Where some links would join one of
// those pairs or a rejected one, or form a loop, the last is left out, so pass the strongest first.
pub fn queue(
  found: [Finding],
  alike: [Place],
  decided: Decisions,
  member_pairs: [(Tag, Tag)],
) -> Queue {
  // Volunteers can approve the whole queue, and no tag becomes its own ancestor.
  claim not has_loop(decided.approved.links + result.links())

  // No rejected pair comes back, in any relation or direction, or under an approved synonym.
  claim every link in result.links() { not is_rejected(link, decided) }

  // Volunteers can approve the whole queue, and no rejected pair becomes synonyms.
  claim keeps_apart(result.links(), decided.rejected, decided)

  // Nor does a pairing become a synonym of its member.
  claim keeps_apart(result.links(), member_pairs, decided)

  // No other finding is left out, and none is added or changed, whatever look-alikes there are.
  claim identical(result.findings, still_open(found, decided, member_pairs))

  // A look-alike is a synonym whose tags aren't joined by approvals and the links above it.
  claim only_joins(decided.approved.links + result.links(), result.look_alikes.size)

  // Each comes from `alike`, so there are none if that's empty.
  claim every link in result.look_alikes { is_rarer_in(alike, link.tag) }

  var draft = Draft(decided, member_pairs), queued = List<Finding>()
  for at, finding in found {
    // The loop follows `still_open`, one finding at a time.
    invariant identical(queued, still_open(found[..at], decided, member_pairs))
    invariant draft.links == queued.map(each => each.link)

    if draft.offer(finding.link) { queued.push(finding) }
  }

  for place in alike { draft.offer_look_alikes(place) }

  Queue { look_alikes: draft.links[queued.size..], findings: queued }
}

// The queue so far, and what would follow from approving it.
type Draft {
  decided: read Decisions,
  member_pairs: [(Tag, Tag)],
  rejected: Set<(Tag, Tag)>,  // The rejected pairs of groups.
  links: List<Link>,
  proposed: Hierarchy,
  joined: Synonyms,
}
  claim @proposed.links == @decided.approved.links + @links
  claim @joined.links == @proposed.links and @joined.apart == @decided.rejected + @member_pairs
  claim keeps_apart(@links, @joined.apart, @decided)
  claim every link in @links { not is_rejected(link, @decided) }
  claim every link: Link {
    groups = @decided.groups.by_tag
    if link.tag < groups.size and link.other < groups.size {
      @rejected.has(unordered(groups[link.tag], groups[link.other])) == is_rejected(link, @decided)
    }
  }

fn Draft.new(decided: Decisions, member_pairs: [(Tag, Tag)]) -> Draft {
  claim identical(result.decided, decided)
    and result.member_pairs == member_pairs
    and result.links == []

  joined = Synonyms(decided.approved.links, decided.rejected + member_pairs)
  groups = decided.groups.by_tag
  rejected = Set.of(decided.rejected.map(((a, b)) => unordered(groups[a], groups[b])))
  Draft { decided, member_pairs, rejected, links: [], proposed: decided.approved, joined }
}

// Adds the link and returns true, unless it's left out.
fn Draft.offer(edit self, link: Link) -> Bool {
  claim identical(@decided, old @decided) and @member_pairs == old @member_pairs
  claim result == not is_left_out(link, old @links, @decided, @member_pairs)
  claim @links == if result { old @links + [link] } else { old @links }

  groups = @decided.groups.by_tag
  if @rejected.has(unordered(groups[link.tag], groups[link.other])) { return false }
  if @decided.approved.leads(link.tag, link.other) { return false }
  proof one_more_suggestion(@links, link, @joined.apart, @decided)
  if @joined.would_join_rivals(link) { return false }
  if not @proposed.add(link) { return false }

  @joined.add(link)
  @links.push(link)
  true
}

// Offers each rarer look-alike as a synonym of this tag, unless the two are joined already.
fn Draft.offer_look_alikes(edit self, place: Place) {
  claim identical(@decided, old @decided) and @member_pairs == old @member_pairs
  claim (old @links).is_prefix_of(@links)
  claim only_joins(@proposed.links, @links.size - (old @links).size)
  claim every link in @links[(old @links).size..] { place.rarer().has(link.tag) }

  // A commoner tag has been offered all of these. If it's joined to this one, each of them is too,
  // or can't be. So a large group takes one pass, and not one for each of its tags.
  other = place.tag()
  for commoner in place.commoner() {
    if @joined.are_joined(commoner, other) { return }
  }

  // Likewise, if one tag can't be joined to this one, then nor can its synonyms.
  var tried = Set<Tag>()
  for tag in place.rarer() {
    if @joined.are_joined(tag, other) or not tried.add(@joined.group_of(tag)) { continue }
    _ = @offer(Link { tag, relation: :synonym, other })
  }
}

fn unordered(a: Tag, b: Tag) -> (Tag, Tag) { (min(a, b), max(a, b)) }

proof fn one_more_suggestion(links: [Link], link: Link, pairs: [(Tag, Tag)], decided: Decisions) {
  require keeps_apart(links, pairs, decided)

  spec before = decided.approved.links + links
  claim keeps_apart(links + [link], pairs, decided)
    == not synonyms.joins_rivals(before, link, pairs)

  prove every (a, b) in pairs {
    are_synonyms(decided.approved.links, a, b) == are_synonyms(before, a, b)
  } by {
    walks.stay_synonyms(decided.approved.links, links, a, b)
  }
}
