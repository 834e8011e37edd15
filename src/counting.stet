// What it means to count each author once in the whole archive. Only claims use these functions.
import ./archive { Story, Tag }
import ./lists

pub data Author { number: u64 }
Author is Ordered

pub spec fn Author.wrote(self, story: Story) -> Bool { story.author == @number }

// Each author, once, however much they've written.
pub spec fn authors(stories: [Story]) -> List<Author> {
  claim result.all_distinct(author => author)
  claim every author: Author {
    result.has(author) == any story in stories { author.wrote(story) }
  }

  last = stories.last() else return []
  before = authors(stories[..stories.size - 1])
  author = Author { number: last.author }
  if before.has(author) { before } else { before + [author] }
}

// The position of their first story that has the tag.
pub spec fn Author.first_use(self, stories: [Story], tag: Tag) -> Int? {
  opaque

  claim if result is some(at) {
    0 <= at < stories.size and @wrote(stories[at]) and stories[at].tags.has(tag)
  }

  claim every at, story in stories {
    if @wrote(story) and story.tags.has(tag) { result is some(first) and first <= at }
  }

  stories.find_where(story => @wrote(story) and story.tags.has(tag))
}

// The position of their first story in the fandom.
pub spec fn Author.debut(self, stories: [Story], fandom: Size) -> Int? {
  opaque

  claim if result is some(at) {
    0 <= at < stories.size and @wrote(stories[at]) and stories[at].fandom == fandom
  }

  claim every at, story in stories {
    if @wrote(story) and story.fandom == fandom { result is some(first) and first <= at }
  }

  stories.find_where(story => @wrote(story) and story.fandom == fandom)
}

// Their one observation of a pair is their first story that has either tag.
pub spec fn Author.observation(self, stories: [Story], a: Tag, b: Tag) -> Story? {
  stories.first_where(story => @wrote(story) and (story.tags.has(a) or story.tags.has(b)))
}

// Whether their observation of the pair has `tag`.
pub spec fn Author.counts_for(self, stories: [Story], tag: Tag, other: Tag) -> Bool {
  opaque

  claim result
    == (@first_use(stories, tag) is some(at) and at <= (@first_use(stories, other) else at))

  @observation(stories, tag, other) is some(story) and story.tags.has(tag)
}

// Whether their observation of the pair has `tag`, and is in this fandom.
pub spec fn Author.counts_in(self, stories: [Story], fandom: Size, tag: Tag, other: Tag) -> Bool {
  opaque

  claim result
    == (@first_use(stories, tag) is some(at)
      and at <= (@first_use(stories, other) else at)
      and stories[at].fandom == fandom)

  @observation(stories, tag, other) is some(story)
    and story.tags.has(tag)
    and story.fandom == fandom
}

// Whether their observation of the pair has both tags.
pub spec fn Author.supports(self, stories: [Story], a: Tag, b: Tag) -> Bool {
  @counts_for(stories, a, b) and @counts_for(stories, b, a)
}

// Whether they have a story in the fandom once those after their observation are set aside.
pub spec fn Author.remains_in(self, stories: [Story], fandom: Size, a: Tag, b: Tag) -> Bool {
  opaque

  claim result
    == (@debut(stories, fandom) is some(at)
      and at <= (@first_use(stories, a) else at)
      and at <= (@first_use(stories, b) else at))

  any at, story in stories {
    @wrote(story) and story.fandom == fandom and every earlier in stories[..at] {
      not (@wrote(earlier) and (earlier.tags.has(a) or earlier.tags.has(b)))
    }
  }
}

pub proof fn support_is_mutual(stories: [Story], a: Tag, b: Tag) {
  claim authors(stories).count(author => author.supports(stories, a, b))
    == authors(stories).count(author => author.supports(stories, b, a))
}

pub proof fn has_a_story(stories: [Story], a: Tag, b: Tag) {
  require authors(stories).count(author => author.supports(stories, a, b)) > 0
  claim any story in stories { story.tags.has(a) and story.tags.has(b) }
}

// If only one author uses two tags together, however often and in however many fandoms, that counts
// once at most.
pub proof fn a_habit_counts_once(stories: [Story], prolific: Author, a: Tag, b: Tag) {
  require every story in stories {
    if story.tags.has(a) and story.tags.has(b) { prolific.wrote(story) }
  }

  claim authors(stories).count(author => author.supports(stories, a, b)) <= 1

  supporting = authors(stories).filter(author => author.supports(stories, a, b))
  pigeonhole(supporting, author => author, [prolific])
}
