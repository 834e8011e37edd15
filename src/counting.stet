// What it means to count each author once in a fandom. Only claims use these functions.
import ./archive { Story, Tag }
import ./lists

// One author in one fandom.
pub data Member { fandom: Size, author: u64 }
Member is Ordered

pub spec fn Member.wrote(self, story: Story) -> Bool {
  story.fandom == @fandom and story.author == @author
}

// Each author of each fandom, once, however much they've written there.
pub spec fn members(stories: [Story]) -> List<Member> {
  claim result.all_distinct(member => member)
  claim every member: Member {
    result.has(member) == any story in stories { member.wrote(story) }
  }

  last = stories.last() else return []
  before = members(stories[..stories.size - 1])
  member = Member { fandom: last.fandom, author: last.author }
  if before.has(member) { before } else { before + [member] }
}

pub spec fn members_in(stories: [Story], fandom: Size) -> List<Member> {
  opaque

  claim result.all_distinct(member => member)
  claim every member: Member {
    result.has(member) == (member.fandom == fandom and members(stories).has(member))
  }

  members(stories).filter(member => member.fandom == fandom)
}

// The position of their first story that has the tag.
pub spec fn Member.first_use(self, stories: [Story], tag: Tag) -> Int? {
  opaque

  claim if result is some(at) {
    0 <= at < stories.size and @wrote(stories[at]) and stories[at].tags.has(tag)
  }

  claim every at, story in stories {
    if @wrote(story) and story.tags.has(tag) { result is some(first) and first <= at }
  }

  stories.find_where(story => @wrote(story) and story.tags.has(tag))
}

// Their one observation of a pair is their first story that has either tag.
pub spec fn Member.observation(self, stories: [Story], a: Tag, b: Tag) -> Story? {
  stories.first_where(story => @wrote(story) and (story.tags.has(a) or story.tags.has(b)))
}

// Whether their observation of the pair has `tag`.
pub spec fn Member.counts_for(self, stories: [Story], tag: Tag, other: Tag) -> Bool {
  opaque

  claim result
    == (@first_use(stories, tag) is some(at) and at <= (@first_use(stories, other) else at))

  @observation(stories, tag, other) is some(story) and story.tags.has(tag)
}

// Whether their observation of the pair has both tags.
pub spec fn Member.supports(self, stories: [Story], a: Tag, b: Tag) -> Bool {
  @counts_for(stories, a, b) and @counts_for(stories, b, a)
}

// How many different authors have an observation with both tags, in any fandom.
pub spec fn supporters(stories: [Story], a: Tag, b: Tag) -> Int {
  authors(members(stories).filter(member => member.supports(stories, a, b))).size
}

pub spec fn authors(among: [Member]) -> List<u64> {
  claim result.size <= among.size and result.all_distinct(author => author)
  claim every author: u64 {
    result.has(author) == any member in among { member.author == author }
  }

  last = among.last() else return []
  before = authors(among[..among.size - 1])
  if before.has(last.author) { before } else { before + [last.author] }
}

pub proof fn support_is_mutual(stories: [Story], a: Tag, b: Tag) {
  claim members(stories).count(member => member.supports(stories, a, b))
    == members(stories).count(member => member.supports(stories, b, a))
  claim supporters(stories, a, b) == supporters(stories, b, a)

  filter_same(
    members(stories),
    member => member.supports(stories, a, b),
    member => member.supports(stories, b, a),
  )
}

// If only one author uses two tags together in one fandom, however often, that counts once at most.
pub proof fn a_habit_counts_once(stories: [Story], prolific: Member, a: Tag, b: Tag) {
  require every story in stories {
    if story.tags.has(a) and story.tags.has(b) { prolific.wrote(story) }
  }

  claim members(stories).count(member => member.supports(stories, a, b)) <= 1
  claim supporters(stories, a, b) <= 1

  supporting = members(stories).filter(member => member.supports(stories, a, b))
  lists.filter_stays_distinct(
    members(stories),
    member => member,
    member => member.supports(stories, a, b),
  )
  pigeonhole(supporting, member => member, [prolific])
}
