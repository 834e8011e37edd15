// The groups of tags that synonyms join, and the pairs of tags that have to stay apart.
part proofs/synonyms

import graph { UnionFind }
import ./archive { Tag }
import ./links { Link }
import ./walks { are_synonyms }

// Each tag's group, for links that won't change. A group goes by the number of its smallest tag.
pub type SynonymGroups { pub readonly by_tag: List<Tag>, pub readonly links: ProofOnly<List<Link>> }
  claim every tag, group in @by_tag { group <= tag and @by_tag[group] == group }
  claim every a, first in @by_tag {
    every b, second in @by_tag { (first == second) == are_synonyms(@links, a, b) }
  }

pub fn SynonymGroups.new(links: [Link], tag_count: Size) -> SynonymGroups {
  claim result.links == links and result.by_tag.size == tag_count

  SynonymGroups { by_tag: Synonyms(links, []).groups.labels(tag_count), links: proof_only(links) }
}

// Returns the same link, between its tags' groups.
pub fn SynonymGroups.between(self, link: Link) -> Link {
  Link { ..link, tag: @by_tag[link.tag], other: @by_tag[link.other] }
}

// For each group, under its smallest tag, the tags that have to stay apart from one of its own.
type Rivals = Map<Tag, List<Tag>>

// The groups as they grow, a link at a time.
pub type Synonyms {
  groups: UnionFind,
  rivals: Rivals,
  pub readonly links: ProofOnly<List<Link>>,
  pub readonly apart: ProofOnly<List<(Tag, Tag)>>,
}
  claim are_groups_of(@groups, @links)
  claim are_rivals_of(@rivals, @groups, @apart)

pub fn Synonyms.new(links: [Link], apart: [(Tag, Tag)]) -> Synonyms {
  claim result.links == links and result.apart == apart

  groups = UnionFind()
  var rivals: Rivals = Map()
  for (a, b) in apart {
    add_rival(edit rivals, a, b)
    add_rival(edit rivals, b, a)
  }

  prove every a: Tag, b: Tag { are_synonyms([], a, b) == (a == b) } by {
    walks.leads_to_itself([], a)
  }

  var synonyms = Synonyms { groups, rivals, links: proof_only([]), apart: proof_only(apart) }
  for done, link in links {
    invariant synonyms.links == links[..done] and synonyms.apart == apart

    synonyms.add(link)
  }

  synonyms
}

fn add_rival(edit rivals: Rivals, group: Tag, rival: Tag) {
  claim every a: Tag, b: Tag {
    has_rival(rivals, a, b) == (has_rival(old rivals, a, b) or a == group and b == rival)
  }

  rivals.get_or_insert(group, []).push(rival)
}

// Returns the smallest of the tag and its synonyms.
pub fn Synonyms.group_of(edit self, tag: Tag) -> Tag {
  claim @links == old @links and @apart == old @apart

  @groups.find(tag)
}

pub fn Synonyms.are_joined(edit self, a: Tag, b: Tag) -> Bool {
  claim @links == old @links and @apart == old @apart
  claim result == are_synonyms(@links, a, b)

  @groups.find(a) == @groups.find(b)
}

// Whether adding the link would make one of the pairs synonyms that weren't already.
pub spec fn joins_rivals(links: [Link], link: Link, apart: [(Tag, Tag)]) -> Bool {
  opaque

  any (a, b) in apart {
    not are_synonyms(links, a, b) and are_synonyms(links + [link], a, b)
  }
}

pub fn Synonyms.would_join_rivals(edit self, link: Link) -> Bool {
  claim @links == old @links and @apart == old @apart
  claim result == joins_rivals(@links, link, @apart)

  spec before = @groups
  proof joins_by_groups(@links, @groups, link, @apart)
  if link.relation is :narrower { return false }

  var group = @groups.find(link.tag), other = @groups.find(link.other)
  if group == other { return false }

  // A pair is listed under both of its groups, so the shorter list will do.
  proof is_listed(@rivals, before, @apart, group, other)
  proof is_listed(@rivals, before, @apart, other, group)
  if (@rivals.get(group)?.size else 0) > (@rivals.get(other)?.size else 0) {
    swap(edit group, edit other)
  }

  rivals = @rivals.get(group) else return false
  has_any_in(edit @groups, rivals, other)
}

fn has_any_in(edit groups: UnionFind, tags: [Tag], group: Tag) -> Bool {
  claim every tag: Tag {
    groups.smallest_in_set(tag) == (old groups).smallest_in_set(tag)
  }

  claim result == any tag in tags { groups.smallest_in_set(tag) == group }

  for tag in tags {
    if groups.find(tag) == group { return true }
  }

  false
}

// A link to a parent joins no groups.
pub fn Synonyms.add(edit self, link: Link) {
  claim @links == old @links + [link] and @apart == old @apart

  prove every a: Tag, b: Tag {
    are_synonyms(@links + [link], a, b) == are_together_after(@groups, link, a, b)
  } by {
    one_more_link(@links, @groups, link, a, b)
  }

  @links = proof_only(@links + [link])
  if link.relation is :narrower { return }

  group = @groups.find(link.tag)
  other = @groups.find(link.other)
  if group == other { return }

  (kept, gone) = (min(group, other), max(group, other))
  _ = @groups.union(link.tag, link.other)
  move_rivals(edit @rivals, gone, kept)
  proof rivals_follow(old @rivals, old @groups, @rivals, @groups, @apart, gone, kept)
}

fn move_rivals(edit rivals: Rivals, from: Tag, to: Tag) {
  proved require from != to
  claim are_moved(old rivals, rivals, from, to)

  var shorter = rivals.swap_remove(from) else return
  edit longer = rivals.get_or_insert(to, [])
  if shorter.size > longer.size { swap(edit shorter, edit longer) }
  longer.append(shorter)
}
