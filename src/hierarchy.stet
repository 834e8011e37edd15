// A set of links in which no tag is its own ancestor.
import ./archive { Tag }
import ./links { Link }

// Whether the walk goes from tag to tag along these links and ends where it began, with at least
// one step up to a parent. It may cross a synonym in either direction.
pub spec fn is_loop(links: [Link], walk: [Tag]) -> Bool {
  walk.first() == walk.last()
    and follows(links, walk)
    and any at in 1..walk.size { is_step_up(links, walk[at - 1], walk[at]) }
}

spec fn follows(links: [Link], walk: [Tag]) -> Bool {
  every at in 1..walk.size {
    is_step_up(links, walk[at - 1], walk[at]) or is_step_across(links, walk[at - 1], walk[at])
  }
}

spec fn is_step_up(links: [Link], from: Tag, to: Tag) -> Bool {
  any link in links {
    link.relation is :narrower and link.tag == from and link.other == to
  }
}

spec fn is_step_across(links: [Link], from: Tag, to: Tag) -> Bool {
  any link in links { link.relation is :synonym and link.joins(from, to) }
}

// From each tag, the steps lead to some of its parents and synonyms: enough to reach the rest.
type Steps = Map<Tag, List<Tag>>

pub type Hierarchy {
  steps: Steps = Map(),
  pub readonly links: List<Link> = [],
  levels: ProofOnly<Levels> = proof_only(Levels { raises: [] }),
}
  claim never_descends(@steps, @levels)
  claim every link in @links { fits(@levels, link) }
  // The steps lead wherever the links do.
  claim every tags: Set<Tag> {
    if is_closed(@steps, tags) {
      every link in @links { stays_within(tags, link) }
    }
  }

pub fn Hierarchy.new() -> Hierarchy {
  claim result.links == []

  Hierarchy {}
}

// Whether `to` is `from`, or one of its synonyms or ancestors.
pub fn Hierarchy.leads(self, from: Tag, to: Tag) -> Bool { reach(@steps, from, @levels).has(to) }

// Adds the link and returns true, unless it would close a loop.
pub fn Hierarchy.add(edit self, link: Link) -> Bool {
  claim @links == if result { old @links + [link] } else { old @links }

  from_tag = reach(@steps, link.tag, @levels)
  from_other = reach(@steps, link.other, @levels)
  leads_forward = from_tag.has(link.other)
  leads_back = from_other.has(link.tag)
  closes_loop = match link.relation {
    :narrower => leads_back
    :synonym => leads_forward != leads_back
  }

  if closes_loop { return false }

  if not leads_forward { add_step(edit @steps, link.tag, link.other) }
  if link.relation is :synonym and not leads_back { add_step(edit @steps, link.other, link.tag) }
  @levels = proof_only(making_room(@levels, link, from_tag, from_other))
  @links.push(link)
  true
}

fn add_step(edit steps: Steps, from: Tag, to: Tag) {
  claim every a: Tag, b: Tag {
    has_step(steps, a, b) == (has_step(old steps, a, b) or a == from and b == to)
  }

  steps.get_or_insert(from, []).push(to)
}

// Returns the tag, its synonyms and its ancestors.
fn reach(steps: Steps, start: Tag, levels: ProofOnly<Levels>) -> Set<Tag> {
  proved require never_descends(steps, levels)
  claim result.has(start) and is_closed(steps, result)
  claim every tag in result { level(levels, start) <= level(levels, tag) }
  claim every tags: Set<Tag> {
    if is_closed(steps, tags) and tags.has(start) {
      every tag in result { tags.has(tag) }
    }
  }

  var reached = Set<Tag>(), pending: List<Tag> = [start]
  reached.add(start)
  while pending.pop() is some(from) {
    invariant every tag in pending { reached.has(tag) }
    invariant every a: Tag, b: Tag {
      if reached.has(a) and has_step(steps, a, b) { reached.has(b) or pending.has(a) }
    }

    invariant every tag in reached { level(levels, start) <= level(levels, tag) }
    invariant every tags: Set<Tag> {
      if is_closed(steps, tags) and tags.has(start) {
        every tag in reached { tags.has(tag) }
      }
    }

    targets = steps.get(from) else continue
    for at, to in targets {
      invariant every done in targets[..at] { reached.has(done) }
      invariant every a: Tag, b: Tag {
        if reached.has(a) and has_step(steps, a, b) {
          reached.has(b) or pending.has(a) or a == from
        }
      }

      if reached.add(to) { pending.push(to) }
    }
  }

  reached
}

spec fn has_step(steps: Steps, from: Tag, to: Tag) -> Bool {
  steps.get(from) is some(targets) and targets.has(to)
}

spec fn is_closed(steps: Steps, tags: Set<Tag>) -> Bool {
  every a: Tag, b: Tag {
    if tags.has(a) and has_step(steps, a, b) { tags.has(b) }
  }
}

spec fn stays_within(tags: Set<Tag>, link: Link) -> Bool {
  match link.relation {
    :narrower => tags.has(link.other) or not tags.has(link.tag)
    :synonym => tags.has(link.other) == tags.has(link.tag)
  }
}

// Why there's never a loop: every tag has a level, which is below its parents' and equal to its
// synonyms'. To make room for a new link, one of its ends is raised, along with all that it
// reaches. The levels exist only in the proof.
spec data Raise { tags: Set<Tag>, height: Int }
spec data Levels { raises: List<Raise> }

spec fn level(levels: Levels, tag: Tag) -> Int {
  levels.raises.sum(raise => if raise.tags.has(tag) { raise.height } else { 0 })
}

spec fn raised(levels: Levels, tags: Set<Tag>, height: Int) -> Levels {
  claim every tag: Tag {
    level(result, tag) == level(levels, tag) + if tags.has(tag) { height } else { 0 }
  }

  Levels { raises: levels.raises + [Raise { tags, height }] }
}

spec fn making_room(
  levels: Levels,
  link: Link,
  from_tag: Set<Tag>,
  from_other: Set<Tag>,
) -> Levels {
  gap = level(levels, link.tag) - level(levels, link.other)
  match link.relation {
    :narrower => raised(levels, from_other, max(gap + 1, 0))
    :synonym => if gap >= 0 {
      raised(levels, from_other, gap)
    } else {
      raised(levels, from_tag, -gap)
    }
  }
}

spec fn fits(levels: Levels, link: Link) -> Bool {
  match link.relation {
    :narrower => level(levels, link.tag) < level(levels, link.other)
    :synonym => level(levels, link.tag) == level(levels, link.other)
  }
}

spec fn never_descends(steps: Steps, levels: Levels) -> Bool {
  every a: Tag, b: Tag {
    if has_step(steps, a, b) { level(levels, a) <= level(levels, b) }
  }
}

pub proof fn has_no_loop(hierarchy: Hierarchy, walk: [Tag]) {
  claim not is_loop(hierarchy.links, walk)

  if walk.size > 0 and follows(hierarchy.links, walk) { climbs(hierarchy, walk, walk.size - 1) }
}

proof fn climbs(hierarchy: Hierarchy, walk: [Tag], end: Int) {
  require follows(hierarchy.links, walk), 0 <= end < walk.size
  claim level(hierarchy.levels, walk[0]) <= level(hierarchy.levels, walk[end])
  claim if any at in 1..end + 1 { is_step_up(hierarchy.links, walk[at - 1], walk[at]) } {
    level(hierarchy.levels, walk[0]) < level(hierarchy.levels, walk[end])
  }

  if end > 0 { climbs(hierarchy, walk, end - 1) }
}
