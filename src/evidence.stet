// Picks the stories that a volunteer should look at. They come from all of the stories, and not
// just the ones that were counted, so that an author's later counterexample isn't hidden.
import ./archive { Story, Tag }
import ./links { Link }

pub data Evidence {
  supporting: List<read Story>,
  only_tag: List<read Story>,
  only_other: List<read Story>,  // A story with just the other tag only counts against a synonym.
}

pub type Catalog { stories: [Story], positions_by_tag: List<List<Size>> }
  claim every tag, positions in @positions_by_tag {
    every at in positions { at < @stories.size and @stories[at].tags.has(tag) }
  }

pub fn Catalog.new(stories: [Story], tag_count: Size) -> Catalog {
  var positions_by_tag = List.filled(tag_count, List<Size>())
  for at, story in stories {
    for tag in story.tags { positions_by_tag[tag].push(at) }
  }

  Catalog { stories, positions_by_tag }
}

// Returns up to `limit` stories of each kind.
pub fn Catalog.evidence(self, link: Link, limit: Int) -> Evidence {
  claim every story in result.supporting { story.tags.has(link.tag) and story.tags.has(link.other) }
  claim every story in result.only_tag {
    story.tags.has(link.tag) and not story.tags.has(link.other)
  }

  claim every story in result.only_other {
    story.tags.has(link.other) and not story.tags.has(link.tag)
  }

  Evidence {
    supporting: @examples(link.tag, limit, story => story.tags.has(link.other)),
    only_tag: @examples(link.tag, limit, story => not story.tags.has(link.other)),
    only_other: match link.relation {
      :synonym => @examples(link.other, limit, story => not story.tags.has(link.tag))
      :narrower => []
    },
  }
}

// Returns the first stories that have the tag and are wanted, each by a different author.
fn Catalog.examples(
  self,
  tag: Tag,
  limit: Int,
  is_wanted: pure fn(Story) -> Bool,
) -> List<read Story> {
  claim every story in result { story.tags.has(tag) and is_wanted(story) }

  var chosen = List<read Story>(), authors = Set<u64>()
  for at in @positions_by_tag[tag] {
    if chosen.size >= limit { break }
    story = @stories[at]
    if is_wanted(story) and authors.add(story.author) { chosen.push(story) }
  }

  chosen
}
