// Approved synonyms are the wordings of one tag.
//
// The tag is shown under its commonest wording. It's counted under the number of the one that was
// used first, so that ties in the queue fall as they would if every author had typed the same.
import ./archive { Archive, Story, Tag }
import ./links { Link }
import ./synonyms { Synonyms }
import ./usage { Usage, is_commoner }
import ./walks { are_synonyms }

pub type Wordings {
  pub readonly usage: Usage,
  pub readonly approved: ProofOnly<List<Link>>,
  numbers: List<Tag>,              // What each wording is counted under.
  by_number: Map<Tag, List<Tag>>,  // Those in the stories, commonest first, if a tag has synonyms.
}
  claim @numbers.size == @usage.authors.size
  claim every wording, number in @numbers { number <= wording and @numbers[number] == number }
  claim every a, first in @numbers {
    every b, second in @numbers { (first == second) == are_synonyms(@approved, a, b) }
  }
  claim every number, all in @by_number { all == in_stories(@usage, @numbers, number) }
  claim every wording in @usage.commonest_first {
    @by_number.has(@numbers[wording]) or is_alone(@numbers, wording)
  }

spec fn in_stories(usage: Usage, numbers: [Tag], number: Tag) -> List<Tag> {
  usage.commonest_first.filter(wording => numbers.get(wording) == number)
}

spec fn is_alone(numbers: [Tag], wording: Tag) -> Bool {
  every other, number in numbers { number != numbers.get(wording) or other == wording }
}

pub fn Wordings.new(approved: [Link], take usage: Usage) -> Wordings {
  claim result.approved == approved and identical(result.usage, old usage)

  numbers = Synonyms(approved, []).labels(usage.authors.size)
  var shared = Set<Tag>()
  for wording, number in numbers {
    invariant every earlier in 0..wording {
      numbers[earlier] == earlier or shared.has(numbers[earlier])
    }

    if number != wording { shared.add(number) }
  }

  var by_number = Map<Tag, List<Tag>>()
  for done, wording in usage.commonest_first {
    invariant every number in shared {
      (by_number.get(number) else [])
        == usage.commonest_first[..done].filter(each => numbers.get(each) == number)
    }

    invariant every number, _ in by_number { shared.has(number) }
    invariant every each in usage.commonest_first[..done] {
      by_number.has(numbers[each]) or not shared.has(numbers[each])
    }

    if shared.has(numbers[wording]) { by_number.get_or_insert(numbers[wording], []).push(wording) }
  }

  Wordings { usage, approved: proof_only(approved), numbers, by_number }
}

// Whether these are the same stories, with each tag's number in place of any of its wordings.
pub spec fn Wordings.are_merged(self, typed: [Story], merged: [Story]) -> Bool {
  merged.size == typed.size and every at, story in typed { @is_merged(story, merged[at]) }
}

spec fn Wordings.is_merged(self, typed: Story, merged: Story) -> Bool {
  merged.id == typed.id
    and merged.fandom == typed.fandom
    and merged.author == typed.author
    and (every wording in typed.tags {
      wording < @numbers.size and merged.tags.has(@numbers[wording])
    })
    and (every tag in merged.tags {
      any wording in typed.tags { @numbers.get(wording) == tag }
    })
}

// A merged story has a tag just if it had any of its wordings, through any chain of approvals.
pub proof fn any_wording_counts(wordings: Wordings, typed: Story, merged: Story, tag: Tag) {
  require wordings.is_merged(typed, merged), tag < wordings.numbers.size
  claim merged.tags.has(wordings.numbers[tag])
    == any wording in typed.tags { are_synonyms(wordings.approved, wording, tag) }
}

// A tag that a merged story has is counted under its own number.
pub proof fn is_counted_as_itself(wordings: Wordings, typed: [Story], merged: [Story], link: Link) {
  require wordings.are_merged(typed, merged)
  require any story in merged { story.tags.has(link.tag) and story.tags.has(link.other) }
  claim wordings.as_counted(link) == link
}

// Returns the archive with approved synonyms as one tag. It's taken, since a copy would be large.
pub fn Wordings.merge(self, take typed: Archive) -> Archive {
  claim @are_merged((old typed).stories, result.stories)
  claim identical(result.tags, (old typed).tags)

  var merged = typed
  for at in 0..merged.stories.size { @merge_one(edit merged.stories[at]) }
  merged
}

fn Wordings.merge_one(self, edit story: Story) {
  claim @is_merged(old story, story)

  for edit tag in story.tags { tag = @numbers[tag] }
  story.tags.sort()
  story.tags.dedup()
}

// Returns the link between the same tags, under the numbers that they have in merged stories.
pub fn Wordings.as_counted(self, link: Link) -> Link {
  Link { ..link, tag: @numbers[link.tag], other: @numbers[link.other] }
}

// Returns the link between the same tags, under their commonest wordings.
pub fn Wordings.as_shown(self, link: Link) -> Link {
  claim @as_counted(result) == @as_counted(link)
  claim @is_commonest(result.tag) and @is_commonest(result.other)

  Link { ..link, tag: @commonest(link.tag), other: @commonest(link.other) }
}

// Whether it's commoner than each of its approved synonyms that's in the stories.
pub spec fn Wordings.is_commonest(self, wording: Tag) -> Bool {
  every other in @usage.commonest_first {
    other == wording
      or not are_synonyms(@approved, wording, other)
      or is_commoner(@usage.authors, wording, other)
  }
}

// Whether one of the stories' tags is shown under this wording.
pub spec fn Wordings.is_shown(self, wording: Tag) -> Bool {
  @usage.commonest_first.has(wording) and @is_commonest(wording)
}

pub fn Wordings.shows(self, wording: Tag) -> Bool {
  claim result == @is_shown(wording)

  @usage.authors[wording] > 0 and @commonest(wording) == wording
}

fn Wordings.commonest(self, tag: Tag) -> Tag {
  claim result < @numbers.size and @numbers[result] == @numbers[tag]
  claim @is_commonest(result)

  if @by_number.get(@numbers[tag]) is some(all) { all[0] } else { tag }
}

// Returns up to `limit` of the tag's wordings besides the one that it's shown under.
pub fn Wordings.others(self, tag: Tag, limit: Int) -> [Tag] {
  all = @by_number.get(@numbers[tag]) else return []
  all[1..].first_items(limit)
}
