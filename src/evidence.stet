// Picks the stories that a volunteer should look at. They come from all of the stories, and not
// just the ones that were counted, so that an author's later counterexample isn't hidden.
import ./archive { Story, Tag }
import ./links { Link }
import ./lists

pub data Evidence {
  supporting: List<read Story>,
  only_tag: List<read Story>,
  only_other: List<read Story>,  // A story with just the other tag only counts against a synonym.
}

// Each author's first story among these, until there are `limit` of them.
spec fn sample(stories: [Story], limit: Int) -> List<Story> {
  claim result.size <= max(limit, 0)

  // No author is shown twice, and none is left out while there's room.
  claim result.all_distinct(story => story.author)
  claim result.size >= limit or every story in stories {
    any shown in result { shown.author == story.author }
  }

  last = stories.last() else return []
  before = sample(stories[..stories.size - 1], limit)
  is_shown = any shown in before { shown.author == last.author }
  if is_shown or before.size >= limit { before } else { before + [last] }
}

// The stories to show that have both tags.
pub spec fn with_both(stories: [Story], a: Tag, b: Tag, limit: Int) -> List<Story> {
  sample(stories.filter(story => story.tags.has(a)).filter(story => story.tags.has(b)), limit)
}

// The stories to show that have the tag and lack the other.
pub spec fn only_with(stories: [Story], tag: Tag, other: Tag, limit: Int) -> List<Story> {
  with_tag = stories.filter(story => story.tags.has(tag))
  sample(with_tag.filter(story => not story.tags.has(other)), limit)
}

// Whether these are the stories to show for the link.
pub spec fn Evidence.is_for(self, link: Link, stories: [Story], limit: Int) -> Bool {
  @supporting == with_both(stories, link.tag, link.other, limit)
    and @only_tag == only_with(stories, link.tag, link.other, limit)
    and match link.relation {
      :synonym => @only_other == only_with(stories, link.other, link.tag, limit)
      :narrower => @only_other.is_empty()
    }
}

pub type Catalog { pub readonly stories: [Story], positions_by_tag: List<List<Size>> }
  claim every tag, positions in @positions_by_tag {
    every at in positions { at < @stories.size and @stories[at].tags.has(tag) }
  }
  claim every tag, positions in @positions_by_tag { positions == positions_with(@stories, tag) }

spec fn positions_with(stories: [Story], tag: Tag) -> List<Int> {
  claim every at in result { 0 <= at < stories.size and stories[at].tags.has(tag) }

  last = stories.last() else return []
  before = positions_with(stories[..stories.size - 1], tag)
  if last.tags.has(tag) { before + [stories.size - 1] } else { before }
}

pub fn Catalog.new(stories: [Story], tag_count: Size) -> Catalog {
  claim result.stories == stories

  var positions_by_tag = List.filled(tag_count, List<Size>())
  for at, story in stories {
    for done, tag in story.tags {
      invariant every each, positions in positions_by_tag {
        positions
          == positions_with(stories[..at], each)
            + if story.tags[..done].has(each) { [at] } else { [] }
      }

      if positions_by_tag[tag].last() != at { positions_by_tag[tag].push(at) }
    }
  }

  Catalog { stories, positions_by_tag }
}

// Returns up to `limit` stories of each kind.
pub fn Catalog.evidence(self, link: Link, limit: Int) -> Evidence {
  claim result.is_for(link, @stories, limit)
  claim every story in result.supporting { story.tags.has(link.tag) and story.tags.has(link.other) }
  claim every story in result.only_tag {
    story.tags.has(link.tag) and not story.tags.has(link.other)
  }

  claim every story in result.only_other {
    story.tags.has(link.other) and not story.tags.has(link.tag)
  }

  Evidence {
    supporting: @examples(link.tag, limit, story => story.tags.has(link.other)),
    only_tag: @counterexamples(link.tag, link.other, limit),
    only_other: match link.relation {
      :synonym => @counterexamples(link.other, link.tag, limit)
      :narrower => []
    },
  }
}

pub fn Catalog.counterexamples(self, tag: Tag, other: Tag, limit: Int) -> List<read Story> {
  claim result == only_with(@stories, tag, other, limit)
  claim every story in result { story.tags.has(tag) and not story.tags.has(other) }

  @examples(tag, limit, story => not story.tags.has(other))
}

// Returns the first stories that have the tag and are wanted, each by a different author.
fn Catalog.examples(
  self,
  tag: Tag,
  limit: Int,
  is_wanted: pure fn(Story) -> Bool,
) -> List<read Story> {
  claim every story in result { story.tags.has(tag) and is_wanted(story) }
  claim result == sample(@stories.filter(story => story.tags.has(tag)).filter(is_wanted), limit)

  spec with_tag = @stories.filter(story => story.tags.has(tag))
  proof positions_lead_to_stories(@stories, tag)
  var chosen = List<read Story>(), authors = Set<u64>()
  for done, at in @positions_by_tag[tag] {
    invariant chosen == sample(with_tag[..done].filter(is_wanted), limit)
    invariant every author: u64 {
      authors.has(author) == any shown in chosen { shown.author == author }
    }

    proof stays_full(with_tag[..done].filter(is_wanted), with_tag[done..].filter(is_wanted), limit)
    proof filter_join(with_tag[..done], with_tag[done..], is_wanted)
    if chosen.size >= limit { break }
    story = @stories[at]
    if is_wanted(story) and authors.add(story.author) { chosen.push(story) }
  }

  chosen
}

// A link has the same supporting stories, whichever of its tags comes first.
pub proof fn support_has_no_direction(stories: [Story], a: Tag, b: Tag, limit: Int) {
  claim with_both(stories, a, b, limit) == with_both(stories, b, a, limit)

  lists.filters_commute(stories, story => story.tags.has(a), story => story.tags.has(b))
}

proof fn positions_lead_to_stories(stories: [Story], tag: Tag) {
  claim positions_with(stories, tag).size == stories.filter(story => story.tags.has(tag)).size
  claim every n, at in positions_with(stories, tag) {
    stories[at] == stories.filter(story => story.tags.has(tag))[n]
  }

  if stories.size > 0 { positions_lead_to_stories(stories[..stories.size - 1], tag) }
}

proof fn stays_full(stories: [Story], more: [Story], limit: Int) {
  claim if sample(stories, limit).size >= limit {
    sample(stories + more, limit) == sample(stories, limit)
  }

  if more.size > 0 { stays_full(stories, more[..more.size - 1], limit) }
}
