// What it means for links to lead from one tag to another, or to form a loop. Only claims use this.
import ./archive { Tag }
import ./links { Link }

pub spec data Walk { tags: List<Tag> }

// Whether the walk goes from tag to tag along these links and ends where it began, with at least
// one step up to a parent. It may cross a synonym in either direction.
pub spec fn is_loop(links: [Link], walk: [Tag]) -> Bool {
  walk.first() == walk.last()
    and follows(links, walk)
    and any at in 1..walk.size { is_step_up(links, walk[at - 1], walk[at]) }
}

pub spec fn follows(links: [Link], walk: [Tag]) -> Bool {
  every at in 1..walk.size {
    is_step_up(links, walk[at - 1], walk[at]) or is_step_across(links, walk[at - 1], walk[at])
  }
}

pub spec fn is_step_up(links: [Link], from: Tag, to: Tag) -> Bool {
  any link in links {
    link.relation is :narrower and link.tag == from and link.other == to
  }
}

pub spec fn is_step_across(links: [Link], from: Tag, to: Tag) -> Bool {
  any link in links { link.relation is :synonym and link.joins(from, to) }
}

pub spec fn has_loop(links: [Link]) -> Bool {
  opaque
  any walk: Walk { is_loop(links, walk.tags) }
}

// Whether `to` is `from`, or one of its synonyms or ancestors.
pub spec fn leads(links: [Link], from: Tag, to: Tag) -> Bool {
  opaque
  any walk: Walk { is_route(links, walk.tags, from, to) }
}

// Whether these are the same tag, or a chain of synonyms joins them.
pub spec fn are_synonyms(links: [Link], a: Tag, b: Tag) -> Bool {
  leads(links.filter(link => link.relation is :synonym), a, b)
}

pub spec fn is_route(links: [Link], walk: [Tag], from: Tag, to: Tag) -> Bool {
  walk.size > 0 and walk[0] == from and walk[walk.size - 1] == to and follows(links, walk)
}

proof fn route_leads(links: [Link], walk: Walk, from: Tag, to: Tag) {
  require is_route(links, walk.tags, from, to)
  claim leads(links, from, to)
}

pub proof fn leads_to_itself(links: [Link], tag: Tag) {
  claim leads(links, tag, tag)

  route_leads(links, Walk { tags: [tag] }, tag, tag)
}

pub proof fn leads_onward(links: [Link], start: Tag, from: Tag, to: Tag) {
  require leads(links, start, from), is_step_up(links, from, to) or is_step_across(links, from, to)
  claim leads(links, start, to)

  prove every walk: Walk {
    if is_route(links, walk.tags, start, from) { leads(links, start, to) }
  } by {
    route_leads(links, Walk { tags: walk.tags + [to] }, start, to)
  }
}

proof fn still_leads(links: [Link], added: [Link], from: Tag, to: Tag) {
  require leads(links, from, to)
  claim leads(links + added, from, to)
}

pub proof fn is_own_synonym(links: [Link], tag: Tag) {
  claim are_synonyms(links, tag, tag)

  leads_to_itself(links.filter(link => link.relation is :synonym), tag)
}

pub proof fn stay_synonyms(links: [Link], added: [Link], a: Tag, b: Tag) {
  claim if are_synonyms(links, a, b) { are_synonyms(links + added, a, b) }

  before = links.filter(link => link.relation is :synonym)
  if leads(before, a, b) {
    still_leads(before, added.filter(link => link.relation is :synonym), a, b)
  }
}

pub proof fn leads_through(links: [Link], from: Tag, via: Tag, to: Tag) {
  claim if leads(links, from, via) and leads(links, via, to) { leads(links, from, to) }

  prove every walk: Walk {
    if leads(links, from, via) and is_route(links, walk.tags, via, to) { leads(links, from, to) }
  } by {
    leads_along(links, from, walk.tags, walk.tags.size - 1)
  }
}

proof fn leads_along(links: [Link], from: Tag, walk: [Tag], end: Int) {
  require 0 <= end < walk.size, follows(links, walk), leads(links, from, walk[0])
  claim leads(links, from, walk[end])

  if end > 0 {
    leads_along(links, from, walk, end - 1)
    leads_onward(links, from, walk[end - 1], walk[end])
  }
}

proof fn loop_is_found(links: [Link], walk: Walk) {
  claim if is_loop(links, walk.tags) { has_loop(links) }
}

// A link closes a loop if it leads back to where others came from, unless all are synonyms.
pub proof fn closes(links: [Link], link: Link) {
  require match link.relation {
    :narrower => leads(links, link.other, link.tag)
    :synonym => leads(links, link.tag, link.other) != leads(links, link.other, link.tag)
  }

  claim has_loop(links + [link])

  // A synonym can be crossed from either end.
  if leads(links, link.other, link.tag) {
    closes_from(links, link, link.other, link.tag)
  } else {
    closes_from(links, link, link.tag, link.other)
  }
}

proof fn closes_from(links: [Link], link: Link, from: Tag, to: Tag) {
  require leads(links, from, to)
  require match link.relation {
    :narrower => link.tag == to and link.other == from
    :synonym => link.joins(from, to) and not leads(links, to, from)
  }

  claim has_loop(links + [link])

  prove every walk: Walk {
    if is_route(links, walk.tags, from, to) { has_loop(links + [link]) }
  } by {
    spec around = walk.tags + [from]
    prove follows(links + [link], around)
    if link.relation is :synonym {
      goes_up_or_back(links, walk.tags, from, to)
    } else {
      prove is_step_up(links + [link], around[walk.tags.size - 1], around[walk.tags.size])
    }

    loop_is_found(links + [link], Walk { tags: around })
  }
}

proof fn goes_up_or_back(links: [Link], walk: [Tag], from: Tag, to: Tag) {
  require is_route(links, walk, from, to), not leads(links, to, from)
  claim any at in 1..walk.size { is_step_up(links, walk[at - 1], walk[at]) }

  if every at in 1..walk.size { is_step_across(links, walk[at - 1], walk[at]) } {
    route_leads(links, Walk { tags: walk.reversed() }, to, from)
  }
}
