// A set of links in which no tag is its own ancestor.
import ./archive { Tag }
import ./links { Link }
import ./walks { Walk, follows, has_loop, is_loop, is_route, is_step_across, is_step_up }

// From each tag, the steps lead to some of its parents and synonyms: enough to reach the rest.
type Steps = Map<Tag, List<Tag>>

pub type Hierarchy {
  steps: Steps = Map(),
  linked: Set<Tag> = Set(),
  pub readonly links: List<Link> = [],
  levels: ProofOnly<Levels> = proof_only(Levels { raises: [] }),
}
  claim not has_loop(@links)
  claim never_descends(@steps, @levels)
  claim every link in @links { fits(@levels, link) }
  claim every link in @links { @linked.has(link.tag) and @linked.has(link.other) }
  // The steps only follow links, and lead wherever the links do.
  claim are_along(@steps, @links)
  claim every tags: Set<Tag> {
    if is_closed(@steps, tags) {
      every link in @links { stays_within(tags, link) }
    }
  }

pub fn Hierarchy.new() -> Hierarchy {
  claim result.links == []

  Hierarchy {}
}

// Whether `to` is `from`, or one of its synonyms or ancestors.
pub fn Hierarchy.leads(self, from: Tag, to: Tag) -> Bool {
  claim result == walks.leads(@links, from, to)

  @reach(from).has(to)
}

// Adds the link and returns true, unless it would close a loop.
pub fn Hierarchy.add(edit self, link: Link) -> Bool {
  claim @links == if result { old @links + [link] } else { old @links }
  claim result == not has_loop(old @links + [link])

  // A synonym can't close a loop through a tag that has no other link. That saves going through all
  // of the other tag's synonyms, which may be thousands.
  _ = @linked.add(link.other)
  is_new = @linked.add(link.tag)
  if is_new and link.relation is :synonym {
    add_step(edit @steps, link.tag, link.other)
    add_step(edit @steps, link.other, link.tag)
    alone = Set.of([link.tag])
    spec gap = level(@levels, link.other) - level(@levels, link.tag)
    @levels = proof_only(raised(@levels, alone, gap))
    @links.push(link)
    proof has_no_loop(@links, @levels)
    return true
  }

  from_tag = @reach(link.tag)
  from_other = @reach(link.other)
  leads_forward = from_tag.has(link.other)
  leads_back = from_other.has(link.tag)
  closes_loop = match link.relation {
    :narrower => leads_back
    :synonym => leads_forward != leads_back
  }

  if closes_loop {
    proof walks.closes(@links, link)
    return false
  }

  if not leads_forward { add_step(edit @steps, link.tag, link.other) }
  if link.relation is :synonym and not leads_back { add_step(edit @steps, link.other, link.tag) }
  @levels = proof_only(making_room(@levels, link, from_tag, from_other))
  @links.push(link)
  proof has_no_loop(@links, @levels)
  true
}

fn add_step(edit steps: Steps, from: Tag, to: Tag) {
  claim every a: Tag, b: Tag {
    has_step(steps, a, b) == (has_step(old steps, a, b) or a == from and b == to)
  }

  steps.get_or_insert(from, []).push(to)
}

// Returns the tag, its synonyms and its ancestors.
fn Hierarchy.reach(self, start: Tag) -> Set<Tag> {
  claim every tag: Tag { result.has(tag) == walks.leads(@links, start, tag) }
  claim result.has(start) and is_closed(@steps, result)
  claim every tag in result { level(@levels, start) <= level(@levels, tag) }
  claim every tags: Set<Tag> {
    if is_closed(@steps, tags) and tags.has(start) {
      every tag in result { tags.has(tag) }
    }
  }

  var reached = Set<Tag>(), pending: List<Tag> = [start]
  reached.add(start)
  proof walks.leads_to_itself(@links, start)
  while pending.pop() is some(from) {
    invariant every tag in reached { walks.leads(@links, start, tag) }
    invariant every tag in pending { reached.has(tag) }
    invariant every a: Tag, b: Tag {
      if reached.has(a) and has_step(@steps, a, b) { reached.has(b) or pending.has(a) }
    }

    invariant every tag in reached { level(@levels, start) <= level(@levels, tag) }
    invariant every tags: Set<Tag> {
      if is_closed(@steps, tags) and tags.has(start) {
        every tag in reached { tags.has(tag) }
      }
    }

    targets = @steps.get(from) else continue
    for at, to in targets {
      invariant every tag in reached { walks.leads(@links, start, tag) }
      invariant every done in targets[..at] { reached.has(done) }
      invariant every a: Tag, b: Tag {
        if reached.has(a) and has_step(@steps, a, b) {
          reached.has(b) or pending.has(a) or a == from
        }
      }

      prove has_step(@steps, from, to)
      proof walks.leads_onward(@links, start, from, to)
      if reached.add(to) { pending.push(to) }
    }
  }

  prove every tag: Tag {
    if walks.leads(@links, start, tag) { reached.has(tag) }
  } by {
    never_leaves(@links, reached, start, tag)
  }

  reached
}

spec fn has_step(steps: Steps, from: Tag, to: Tag) -> Bool {
  steps.get(from) is some(targets) and targets.has(to)
}

spec fn are_along(steps: Steps, links: [Link]) -> Bool {
  every a: Tag, b: Tag {
    if has_step(steps, a, b) { is_step_up(links, a, b) or is_step_across(links, a, b) }
  }
}

spec fn is_closed(steps: Steps, tags: Set<Tag>) -> Bool {
  every a: Tag, b: Tag {
    if tags.has(a) and has_step(steps, a, b) { tags.has(b) }
  }
}

spec fn stays_within(tags: Set<Tag>, link: Link) -> Bool {
  match link.relation {
    :narrower => tags.has(link.other) or not tags.has(link.tag)
    :synonym => tags.has(link.other) == tags.has(link.tag)
  }
}

// Why there's never a loop: every tag has a level, which is below its parents' and equal to its
// synonyms'. To make room for a new link, one of its ends is raised, along with all that it
// reaches. The levels exist only in the proof.
spec data Raise { tags: Set<Tag>, height: Int }
spec data Levels { raises: List<Raise> }

spec fn level(levels: Levels, tag: Tag) -> Int {
  levels.raises.sum(raise => if raise.tags.has(tag) { raise.height } else { 0 })
}

spec fn raised(levels: Levels, tags: Set<Tag>, height: Int) -> Levels {
  claim every tag: Tag {
    level(result, tag) == level(levels, tag) + if tags.has(tag) { height } else { 0 }
  }

  Levels { raises: levels.raises + [Raise { tags, height }] }
}

spec fn making_room(
  levels: Levels,
  link: Link,
  from_tag: Set<Tag>,
  from_other: Set<Tag>,
) -> Levels {
  gap = level(levels, link.tag) - level(levels, link.other)
  match link.relation {
    :narrower => raised(levels, from_other, max(gap + 1, 0))
    :synonym => if gap >= 0 {
      raised(levels, from_other, gap)
    } else {
      raised(levels, from_tag, -gap)
    }
  }
}

spec fn fits(levels: Levels, link: Link) -> Bool {
  match link.relation {
    :narrower => level(levels, link.tag) < level(levels, link.other)
    :synonym => level(levels, link.tag) == level(levels, link.other)
  }
}

spec fn never_descends(steps: Steps, levels: Levels) -> Bool {
  every a: Tag, b: Tag {
    if has_step(steps, a, b) { level(levels, a) <= level(levels, b) }
  }
}

proof fn has_no_loop(links: [Link], levels: Levels) {
  require every link in links { fits(levels, link) }
  claim not has_loop(links)

  prove every walk: Walk { not is_loop(links, walk.tags) } by {
    if walk.tags.size > 0 and follows(links, walk.tags) {
      climbs(links, levels, walk.tags, walk.tags.size - 1)
    }
  }
}

proof fn climbs(links: [Link], levels: Levels, walk: [Tag], end: Int) {
  require every link in links { fits(levels, link) }
  require follows(links, walk), 0 <= end < walk.size
  claim level(levels, walk[0]) <= level(levels, walk[end])
  claim if any at in 1..end + 1 { is_step_up(links, walk[at - 1], walk[at]) } {
    level(levels, walk[0]) < level(levels, walk[end])
  }

  if end > 0 { climbs(links, levels, walk, end - 1) }
}

proof fn never_leaves(links: [Link], tags: Set<Tag>, from: Tag, to: Tag) {
  require every link in links { stays_within(tags, link) }
  require tags.has(from), walks.leads(links, from, to)
  claim tags.has(to)
}
