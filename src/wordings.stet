// Approved synonyms are the wordings of one tag.
//
// The tag is shown under its commonest wording. It's counted under the number of the one that was
// used first, so that ties in the queue fall as they would if every author had typed the same.
import ./archive { Story, Tag }
import ./links { Link }
import ./synonyms { Synonyms }
import ./usage { Usage }

pub type Wordings {
  pub readonly usage: Usage,
  numbers: List<Tag>,              // What each wording is counted under.
  by_number: Map<Tag, List<Tag>>,  // Those in the stories, commonest first, if a tag has synonyms.
}

pub fn Wordings.new(approved: [Link], take usage: Usage) -> Wordings {
  numbers = Synonyms(approved, []).labels(usage.authors.size)
  var shared = Set<Tag>()
  for wording, number in numbers {
    if number != wording { shared.add(number) }
  }

  by_number = usage.commonest_first
    .filter(wording => shared.has(numbers[wording]))
    .group_by(wording => numbers[wording])
  Wordings { usage, numbers, by_number }
}

// Whether these are the same stories, with each tag's number in place of any of its wordings.
pub spec fn Wordings.are_merged(self, typed: [Story], merged: [Story]) -> Bool {
  merged.size == typed.size and every at, story in typed {
    merged[at] == Story { ..story, tags: merged[at].tags } and every tag: Tag {
      merged[at].tags.has(tag) == any wording in story.tags { @numbers.get(wording) == tag }
    }
  }
}

pub fn Wordings.merge(self, edit stories: [Story]) {
  claim @are_merged(old stories, stories)

  for edit story in stories {
    for edit tag in story.tags { tag = @numbers[tag] }
    story.tags.sort()
    story.tags.dedup()
  }
}

// Returns the link between the same tags, under the numbers that they have in merged stories.
pub fn Wordings.as_counted(self, link: Link) -> Link {
  Link { ..link, tag: @numbers[link.tag], other: @numbers[link.other] }
}

// Returns the link between the same tags, under their commonest wordings.
pub fn Wordings.as_shown(self, link: Link) -> Link {
  Link { ..link, tag: @commonest(link.tag), other: @commonest(link.other) }
}

fn Wordings.commonest(self, tag: Tag) -> Tag {
  if @by_number.get(@numbers[tag]) is some(all) { all[0] } else { tag }
}

// Returns up to `limit` of the tag's wordings besides the one that it's shown under.
pub fn Wordings.others(self, tag: Tag, limit: Int) -> [Tag] {
  all = @by_number.get(@numbers[tag]) else return []
  all[1..].first_items(limit)
}
