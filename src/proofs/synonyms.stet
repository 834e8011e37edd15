// Why the groups are those that the links make, and each lists all of its rivals.
part of synonyms

import graph { UnionFind }
import ../archive { Tag }
import ../links { Link }
import ../walks { Walk, are_synonyms, leads }

spec fn are_together(groups: UnionFind, a: Tag, b: Tag) -> Bool {
  groups.smallest_in_set(a) == groups.smallest_in_set(b)
}

spec fn are_together_after(groups: UnionFind, link: Link, a: Tag, b: Tag) -> Bool {
  are_together(groups, a, b)
    or link.relation is :synonym
      and (are_together(groups, a, link.tag) and are_together(groups, link.other, b)
        or are_together(groups, a, link.other) and are_together(groups, link.tag, b))
}

spec fn are_groups_of(groups: UnionFind, links: [Link]) -> Bool {
  every a: Tag, b: Tag { are_synonyms(links, a, b) == are_together(groups, a, b) }
}

spec fn has_rival(rivals: Rivals, group: Tag, rival: Tag) -> Bool {
  rivals.get(group) is some(tags) and tags.has(rival)
}

spec fn is_rival(groups: UnionFind, apart: [(Tag, Tag)], group: Tag, rival: Tag) -> Bool {
  any (a, b) in apart {
    groups.smallest_in_set(a) == group and b == rival
      or groups.smallest_in_set(b) == group and a == rival
  }
}

spec fn are_rivals_of(rivals: Rivals, groups: UnionFind, apart: [(Tag, Tag)]) -> Bool {
  every group: Tag, rival: Tag {
    has_rival(rivals, group, rival) == is_rival(groups, apart, group, rival)
  }
}

spec fn are_moved(before: Rivals, after: Rivals, from: Tag, to: Tag) -> Bool {
  every group: Tag, rival: Tag {
    has_rival(after, group, rival)
      == (group != from and has_rival(before, group, rival)
        or group == to and has_rival(before, from, rival))
  }
}

proof fn rivals_follow(
  rivals: Rivals,
  groups: UnionFind,
  moved: Rivals,
  new_groups: UnionFind,
  apart: [(Tag, Tag)],
  from: Tag,
  to: Tag,
) {
  require are_rivals_of(rivals, groups, apart), are_moved(rivals, moved, from, to)
  require every tag: Tag {
    new_groups.smallest_in_set(tag)
      == if groups.smallest_in_set(tag) == from { to } else { groups.smallest_in_set(tag) }
  }

  claim are_rivals_of(moved, new_groups, apart)
}

// Whether one of the pairs has a tag in each of these groups.
spec fn are_opposed(groups: UnionFind, apart: [(Tag, Tag)], group: Int, other: Int) -> Bool {
  any (a, b) in apart {
    groups.smallest_in_set(a) == group and groups.smallest_in_set(b) == other
      or groups.smallest_in_set(b) == group and groups.smallest_in_set(a) == other
  }
}

proof fn is_listed(rivals: Rivals, groups: UnionFind, apart: [(Tag, Tag)], group: Tag, other: Tag) {
  require are_rivals_of(rivals, groups, apart)
  claim are_opposed(groups, apart, group, other) == are_opposed(groups, apart, other, group)
  claim are_opposed(groups, apart, group, other)
    == (rivals.get(group) is some(tags)
      and any tag in tags { groups.smallest_in_set(tag) == other })
}

proof fn joins_by_groups(links: [Link], groups: UnionFind, link: Link, apart: [(Tag, Tag)]) {
  require are_groups_of(groups, links)
  claim joins_rivals(links, link, apart)
    == (link.relation is :synonym
      and not are_together(groups, link.tag, link.other)
      and are_opposed(
        groups,
        apart,
        groups.smallest_in_set(link.tag),
        groups.smallest_in_set(link.other),
      ))

  prove every (a, b) in apart {
    are_synonyms(links, a, b) == are_together(groups, a, b)
      and are_synonyms(links + [link], a, b) == are_together_after(groups, link, a, b)
  } by {
    one_more_link(links, groups, link, a, b)
  }
}

proof fn one_more_link(links: [Link], groups: UnionFind, link: Link, a: Tag, b: Tag) {
  require are_groups_of(groups, links)
  claim are_synonyms(links + [link], a, b) == are_together_after(groups, link, a, b)

  before = links.filter(each => each.relation is :synonym)
  after = (links + [link]).filter(each => each.relation is :synonym)
  if link.relation is :synonym {
    prove every from: Tag, to: Tag {
      if leads(before, from, to) { leads(after, from, to) }
    } by {
      walks.stay_synonyms(links, [link], from, to)
    }

    leads_across(after, link, a, b)
    prove every each in before { are_together(groups, each.tag, each.other) } by {
      walks.leads_onward(before, each.tag, each.tag, each.other)
    }

    if leads(after, a, b) {
      stays_within(after, tag => are_together_after(groups, link, a, tag), a, b)
    }
  }
}

proof fn leads_across(links: [Link], link: Link, from: Tag, to: Tag) {
  require links.has(link), link.relation is :synonym
  claim if leads(links, from, link.tag) and leads(links, link.other, to) { leads(links, from, to) }
  claim if leads(links, from, link.other) and leads(links, link.tag, to) { leads(links, from, to) }

  if leads(links, from, link.tag) { walks.leads_onward(links, from, link.tag, link.other) }
  walks.leads_through(links, from, link.other, to)

  // The same goes for crossing it the other way.
  if leads(links, from, link.other) {
    walks.leads_onward(links, from, link.other, link.tag)
    walks.leads_through(links, from, link.tag, to)
  }
}

proof fn stays_within(links: [Link], is_inside: fn(Tag) -> Bool, from: Tag, to: Tag) {
  require every link in links { is_inside(link.tag) == is_inside(link.other) }
  require leads(links, from, to), is_inside(from)
  claim is_inside(to)

  prove every walk: Walk {
    if walks.is_route(links, walk.tags, from, to) { is_inside(to) }
  } by {
    prove every at in 0..walk.tags.size { is_inside(walk.tags[at]) }
  }
}
