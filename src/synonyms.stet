// The groups of tags that synonyms join, and the rejected pairs between those groups.
import graph { UnionFind }
import ./archive { Tag }
import ./links { Link }
import ./walks { Walk, are_synonyms, leads }

// For each group, under its smallest tag, the tags that were rejected with one of its own.
type Rivals = Map<Tag, List<Tag>>

pub type Synonyms {
  groups: UnionFind,
  rivals: Rivals,
  pub readonly links: ProofOnly<List<Link>>,
  pub readonly rejected: ProofOnly<List<(Tag, Tag)>>,
}
  claim are_groups_of(@groups, @links)
  claim are_rivals_of(@rivals, @groups, @rejected)

pub fn Synonyms.new(links: [Link], rejected: [(Tag, Tag)]) -> Synonyms {
  claim result.links == links and result.rejected == rejected

  groups = UnionFind()
  var rivals: Rivals = Map()
  for done, (a, b) in rejected {
    invariant are_rivals_of(rivals, groups, rejected[..done])

    add_rival(edit rivals, a, b)
    add_rival(edit rivals, b, a)
  }

  prove every a: Tag, b: Tag { are_synonyms([], a, b) == (a == b) } by {
    walks.leads_to_itself([], a)
    if leads([], a, b) { stays_within([], tag => tag == a, a, b) }
  }

  var synonyms = Synonyms { groups, rivals, links: proof_only([]), rejected: proof_only(rejected) }
  for done, link in links {
    invariant synonyms.links == links[..done] and synonyms.rejected == rejected

    synonyms.add(link)
  }

  synonyms
}

fn add_rival(edit rivals: Rivals, group: Tag, rival: Tag) {
  claim every a: Tag, b: Tag {
    has_rival(rivals, a, b) == (has_rival(old rivals, a, b) or a == group and b == rival)
  }

  rivals.get_or_insert(group, []).push(rival)
}

// Returns a number for each tag, which it shares with just its synonyms.
pub fn Synonyms.labels(self, tag_count: Size) -> List<Size> {
  claim result.size == tag_count
  claim every a in 0..tag_count {
    every b in 0..tag_count { (result[a] == result[b]) == are_synonyms(@links, a, b) }
  }

  @groups.labels(tag_count)
}

// Whether adding the link would make a rejected pair synonyms that weren't already.
pub spec fn joins_rejected(links: [Link], link: Link, rejected: [(Tag, Tag)]) -> Bool {
  opaque

  any (a, b) in rejected {
    not are_synonyms(links, a, b) and are_synonyms(links + [link], a, b)
  }
}

pub fn Synonyms.would_join_rejected(edit self, link: Link) -> Bool {
  claim @links == old @links and @rejected == old @rejected
  claim result == joins_rejected(@links, link, @rejected)

  spec before = @groups
  proof joins_by_groups(@links, @groups, link, @rejected)
  if link.relation is :narrower { return false }

  var group = @groups.find(link.tag), other = @groups.find(link.other)
  if group == other { return false }

  // A rejection is listed under both of its groups, so the shorter list will do.
  proof is_listed(@rivals, before, @rejected, group, other)
  proof is_listed(@rivals, before, @rejected, other, group)
  if (@rivals.get(group)?.size else 0) > (@rivals.get(other)?.size else 0) {
    swap(edit group, edit other)
  }

  rivals = @rivals.get(group) else return false
  has_any_in(edit @groups, rivals, other)
}

fn has_any_in(edit groups: UnionFind, tags: [Tag], group: Tag) -> Bool {
  claim every tag: Tag {
    groups.smallest_in_set(tag) == (old groups).smallest_in_set(tag)
  }

  claim result == any tag in tags { groups.smallest_in_set(tag) == group }

  for tag in tags {
    invariant every each: Tag {
      groups.smallest_in_set(each) == (old groups).smallest_in_set(each)
    }

    if groups.find(tag) == group { return true }
  }

  false
}

// A link to a parent joins no groups.
pub fn Synonyms.add(edit self, link: Link) {
  claim @links == old @links + [link] and @rejected == old @rejected

  prove every a: Tag, b: Tag {
    are_synonyms(@links + [link], a, b) == are_together_after(@groups, link, a, b)
  } by {
    one_more_link(@links, @groups, link, a, b)
  }

  @links = proof_only(@links + [link])
  if link.relation is :narrower { return }

  group = @groups.find(link.tag)
  other = @groups.find(link.other)
  if group == other { return }

  (kept, gone) = (min(group, other), max(group, other))
  _ = @groups.union(link.tag, link.other)
  move_rivals(edit @rivals, gone, kept)
  proof rivals_follow(old @rivals, old @groups, @rivals, @groups, @rejected, gone, kept)
}

fn move_rivals(edit rivals: Rivals, from: Tag, to: Tag) {
  proved require from != to
  claim are_moved(old rivals, rivals, from, to)

  var shorter = rivals.swap_remove(from) else return
  edit longer = rivals.get_or_insert(to, [])
  if shorter.size > longer.size { swap(edit shorter, edit longer) }
  longer.append(shorter)
}

spec fn are_together(groups: UnionFind, a: Tag, b: Tag) -> Bool {
  groups.smallest_in_set(a) == groups.smallest_in_set(b)
}

spec fn are_together_after(groups: UnionFind, link: Link, a: Tag, b: Tag) -> Bool {
  are_together(groups, a, b)
    or link.relation is :synonym
      and (are_together(groups, a, link.tag) and are_together(groups, link.other, b)
        or are_together(groups, a, link.other) and are_together(groups, link.tag, b))
}

spec fn are_groups_of(groups: UnionFind, links: [Link]) -> Bool {
  every a: Tag, b: Tag { are_synonyms(links, a, b) == are_together(groups, a, b) }
}

spec fn has_rival(rivals: Rivals, group: Tag, rival: Tag) -> Bool {
  rivals.get(group) is some(tags) and tags.has(rival)
}

spec fn is_rival(groups: UnionFind, rejected: [(Tag, Tag)], group: Tag, rival: Tag) -> Bool {
  any (a, b) in rejected {
    groups.smallest_in_set(a) == group and b == rival
      or groups.smallest_in_set(b) == group and a == rival
  }
}

spec fn are_rivals_of(rivals: Rivals, groups: UnionFind, rejected: [(Tag, Tag)]) -> Bool {
  every group: Tag, rival: Tag {
    has_rival(rivals, group, rival) == is_rival(groups, rejected, group, rival)
  }
}

spec fn are_moved(before: Rivals, after: Rivals, from: Tag, to: Tag) -> Bool {
  every group: Tag, rival: Tag {
    has_rival(after, group, rival)
      == (group != from and has_rival(before, group, rival)
        or group == to and has_rival(before, from, rival))
  }
}

proof fn rivals_follow(
  rivals: Rivals,
  groups: UnionFind,
  moved: Rivals,
  merged: UnionFind,
  rejected: [(Tag, Tag)],
  from: Tag,
  to: Tag,
) {
  require are_rivals_of(rivals, groups, rejected), are_moved(rivals, moved, from, to)
  require every tag: Tag {
    merged.smallest_in_set(tag)
      == if groups.smallest_in_set(tag) == from { to } else { groups.smallest_in_set(tag) }
  }

  claim are_rivals_of(moved, merged, rejected)

  prove every group: Tag, rival: Tag {
    has_rival(moved, group, rival) == is_rival(merged, rejected, group, rival)
  } by {
    prove has_rival(rivals, group, rival) == is_rival(groups, rejected, group, rival)
    prove has_rival(rivals, from, rival) == is_rival(groups, rejected, from, rival)
    prove is_rival(merged, rejected, group, rival)
      == (group != from and is_rival(groups, rejected, group, rival)
        or group == to and is_rival(groups, rejected, from, rival))
  }
}

// Whether some rejected pair has a tag in each of these groups.
spec fn are_opposed(groups: UnionFind, rejected: [(Tag, Tag)], group: Int, other: Int) -> Bool {
  any (a, b) in rejected {
    groups.smallest_in_set(a) == group and groups.smallest_in_set(b) == other
      or groups.smallest_in_set(b) == group and groups.smallest_in_set(a) == other
  }
}

proof fn is_listed(
  rivals: Rivals,
  groups: UnionFind,
  rejected: [(Tag, Tag)],
  group: Tag,
  other: Tag,
) {
  require are_rivals_of(rivals, groups, rejected)
  claim are_opposed(groups, rejected, group, other) == are_opposed(groups, rejected, other, group)
  claim are_opposed(groups, rejected, group, other)
    == (rivals.get(group) is some(tags)
      and any tag in tags { groups.smallest_in_set(tag) == other })

  prove every (a, b) in rejected {
    (groups.smallest_in_set(a) != group or has_rival(rivals, group, b))
      and (groups.smallest_in_set(b) != group or has_rival(rivals, group, a))
  }

  if rivals.get(group) is some(tags) {
    prove every tag in tags {
      has_rival(rivals, group, tag) and is_rival(groups, rejected, group, tag)
    }
  }
}

proof fn joins_by_groups(links: [Link], groups: UnionFind, link: Link, rejected: [(Tag, Tag)]) {
  require are_groups_of(groups, links)
  claim joins_rejected(links, link, rejected)
    == (link.relation is :synonym
      and not are_together(groups, link.tag, link.other)
      and are_opposed(
        groups,
        rejected,
        groups.smallest_in_set(link.tag),
        groups.smallest_in_set(link.other),
      ))

  prove every (a, b) in rejected {
    are_synonyms(links, a, b) == are_together(groups, a, b)
      and are_synonyms(links + [link], a, b) == are_together_after(groups, link, a, b)
  } by {
    one_more_link(links, groups, link, a, b)
  }
}

proof fn one_more_link(links: [Link], groups: UnionFind, link: Link, a: Tag, b: Tag) {
  require are_groups_of(groups, links)
  claim are_synonyms(links + [link], a, b) == are_together_after(groups, link, a, b)

  before = links.filter(each => each.relation is :synonym)
  after = (links + [link]).filter(each => each.relation is :synonym)
  if link.relation is :narrower {
    prove after == before
  } else {
    prove after == before + [link]
    prove every from: Tag, to: Tag {
      if leads(before, from, to) { leads(after, from, to) }
    } by {
      walks.stay_synonyms(links, [link], from, to)
    }

    leads_across(after, link, a, b)
    prove every each in before { are_together(groups, each.tag, each.other) } by {
      walks.leads_to_itself(before, each.tag)
      walks.leads_onward(before, each.tag, each.tag, each.other)
      prove are_synonyms(links, each.tag, each.other)
    }

    if leads(after, a, b) {
      stays_within(after, tag => are_together_after(groups, link, a, tag), a, b)
    }
  }
}

proof fn leads_across(links: [Link], link: Link, from: Tag, to: Tag) {
  require links.has(link), link.relation is :synonym
  claim if leads(links, from, link.tag) and leads(links, link.other, to) { leads(links, from, to) }
  claim if leads(links, from, link.other) and leads(links, link.tag, to) { leads(links, from, to) }

  if leads(links, from, link.tag) { walks.leads_onward(links, from, link.tag, link.other) }
  walks.leads_through(links, from, link.other, to)

  // The same goes for crossing it the other way.
  if leads(links, from, link.other) {
    walks.leads_onward(links, from, link.other, link.tag)
    walks.leads_through(links, from, link.tag, to)
  }
}

proof fn stays_within(links: [Link], is_inside: fn(Tag) -> Bool, from: Tag, to: Tag) {
  require every link in links { is_inside(link.tag) == is_inside(link.other) }
  require leads(links, from, to), is_inside(from)
  claim is_inside(to)

  prove every walk: Walk {
    if walks.is_route(links, walk.tags, from, to) { is_inside(to) }
  } by {
    prove every at in 0..walk.tags.size { is_inside(walk.tags[at]) }
  }
}
