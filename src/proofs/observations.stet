// Why the index counts each author once.
part of observations

import ../archive { Story, Tag }
import ../chance { Margins }
import ../counting { Author, authors }
import ../lists

// Whether each author has one voice.
spec fn are_voices_of(voices: [Voice], stories: [Story]) -> Bool {
  voices.all_distinct(voice => voice.author)
    and (every voice in voices { authors(stories).has(voice.author) })
    and (every author in authors(stories) {
      any voice in voices { voice.author == author }
    })
}

spec fn are_debuts_of(debuts: Map<Size, Size>, author: Author, stories: [Story]) -> Bool {
  every fandom: Size { debuts.get(fandom) == author.debut(stories, fandom) }
}

spec fn are_new_tags(tags: [Tag], at: Int, stories: [Story]) -> Bool {
  opaque

  story = stories.get(at) else return false
  tags.all_distinct(tag => tag) and every tag: Tag {
    tags.has(tag) == (Author { number: story.author }.first_use(stories, tag) == at)
  }
}

spec fn are_in_voice_order(uses: [FirstUse]) -> Bool {
  every at, use in uses {
    every earlier in 0..at { uses[earlier].voice < use.voice }
  }
}

// Whether there's one for each voice that has used the tag, in order of voice.
spec fn are_uses_of(uses: [FirstUse], tag: Tag, voices: [Voice], stories: [Story]) -> Bool {
  are_in_voice_order(uses)
    and (every use in uses {
      use.voice < voices.size and voices[use.voice].author.first_use(stories, tag) == use.story
    })
    and (every number, voice in voices {
      voice.author.first_use(stories, tag) is none or any use in uses { use.voice == number }
    })
}

spec fn is_sorted_index(order: [Work], stories: [Story]) -> Bool {
  (every at, work in order {
    every earlier in 0..at { order[earlier] < work }
  })
    and (every work in order {
      0 <= work.story < stories.size and work.author.wrote(stories[work.story])
    })
    and (every at, story in stories {
      any work in order { work.story == at and work.author.wrote(story) }
    })
}

// Whether these are all that the author wrote, in order.
spec fn are_works_of(works: [Work], author: Author, stories: [Story]) -> Bool {
  (every at, work in works {
    every earlier in 0..at { works[earlier].story < work.story }
  })
    and (every work in works {
      0 <= work.story < stories.size and author.wrote(stories[work.story])
    })
    and (every at, story in stories {
      not author.wrote(story) or any work in works { work.story == at }
    })
}

proof fn one_group_each(order: [Work], stories: [Story]) {
  require is_sorted_index(order, stories)

  spec groups = order.chunks_by(work => work.author)
  claim every works in groups { are_works_of(works, works[0].author, stories) }
  claim groups.all_distinct(works => works[0].author)
  claim every works in groups { authors(stories).has(works[0].author) }
  claim every author in authors(stories) {
    any works in groups { works[0].author == author }
  }

  lists.runs_are_groups(order, work => work.author)
  lists.runs_keep_order(order, work => work.author, (a, b) => a < b)
}

// Whether the voice's use, if it has one, has been added to the list.
spec fn is_added(before: [FirstUse], after: [FirstUse], voice: Int, story: Int?) -> Bool {
  if story is none { return after == before }
  after.last() is some(use)
    and use.voice == voice
    and use.story == story
    and after == before + [use]
}

proof fn one_more_voice(
  before: [FirstUse],
  after: [FirstUse],
  tag: Tag,
  voices: [Voice],
  voice: Voice,
  stories: [Story],
) {
  require are_uses_of(before, tag, voices, stories)
  require is_added(before, after, voices.size, voice.author.first_use(stories, tag))
  claim are_uses_of(after, tag, voices + [voice], stories)
}

spec fn Observations.uses_of(self, tag: Tag) -> List<FirstUse> {
  if tag < @uses_by_tag.size { @uses_by_tag[tag] } else { [] }
}

spec fn Observations.author_of(self, use: FirstUse) -> Author {
  voice = @voices.get(use.voice) else return Author { number: 0 }
  voice.author
}

// The first story on which the voice that made this use also used the tag.
spec fn Observations.also_used(self, use: FirstUse, tag: Tag) -> Int? {
  @author_of(use).first_use(@stories, tag)
}

// Counting a tag's uses comes to the same as counting authors, since each has at most one.
proof fn uses_count_authors(
  index: Observations,
  tag: Tag,
  use_counts: fn(FirstUse) -> Bool,
  author_counts: fn(Author) -> Bool,
) {
  require tag < index.tag_count()
  require every use in index.uses_of(tag) { use_counts(use) == author_counts(index.author_of(use)) }
  require every author in authors(index.stories) {
    not author_counts(author) or author.first_use(index.stories, tag) is not none
  }

  claim index.uses_of(tag).count(use_counts) == authors(index.stories).count(author_counts)

  lists.counts_agree(
    index.uses_of(tag),
    use => index.author_of(use),
    authors(index.stories),
    author_counts,
  )
}

proof fn one_use_each(index: Observations, tag: Tag) {
  require tag < index.tag_count()
  claim index.uses_of(tag).size
    == authors(index.stories).count(author => author.first_use(index.stories, tag) is not none)

  uses_count_authors(
    index,
    tag,
    _ => true,
    author => author.first_use(index.stories, tag) is not none,
  )
}

proof fn new_once(index: Observations, tag: Tag, use: FirstUse, other: Tag) {
  require index.uses_of(tag).has(use)
  claim index.new_tags_by_story.get(use.story) is some(tags)
    and tags.count_of(other) == Int(index.also_used(use, other) == use.story)
}

spec fn Observations.are_first_stories(self, stories: FirstStories, tag: Tag) -> Bool {
  tag < @tag_count() and stories.size == @uses_of(tag).size and every number, voice in @voices {
    stories.get(number) == voice.author.first_use(@stories, tag)
  }
}

// Whether these are the counts with just one tag, when some of the first tag's uses are `done`.
spec fn Overlap.has_strays(self, done: [FirstUse], total: Int, second: FirstStories) -> Bool {
  @only_first == done.count(use => use.is_ahead_of(second))
    and @only_second
      == second.size - total + done.count(use => use.is_behind(second) or not second.has(use.voice))
}

proof fn strays_add_up(index: Observations, first: Tag, second: Tag, other: FirstStories) {
  require first < index.tag_count(), index.are_first_stories(other, second)

  spec stories = index.stories
  spec uses = index.uses_of(first)
  spec both = authors(stories).count(author => author.supports(stories, first, second))
  claim authors(stories).count(author => author.counts_for(stories, first, second))
    == both + uses.count(use => use.is_ahead_of(other))
  claim authors(stories).count(author => author.counts_for(stories, second, first))
    == both
      + other.size
      - uses.size
      + uses.count(use => use.is_behind(other) or not other.has(use.voice))

  one_use_each(index, second)
  uses_count_authors(
    index,
    first,
    use => use.is_ahead_of(other),
    author => has_only(author, stories, first, second),
  )
  uses_count_authors(
    index,
    first,
    use => use.is_behind(other) or not other.has(use.voice),
    author => spares(author, stories, first, second),
  )
  users_split(authors(stories), stories, first, second)
}

spec fn has_only(author: Author, stories: [Story], tag: Tag, other: Tag) -> Bool {
  author.counts_for(stories, tag, other) and not author.counts_for(stories, other, tag)
}

// Whether they used the tag, and either used the other one earlier or never did.
spec fn spares(author: Author, stories: [Story], tag: Tag, other: Tag) -> Bool {
  author.first_use(stories, tag) is some(at) and (author.first_use(stories, other) else -1) < at
}

proof fn users_split(among: [Author], stories: [Story], tag: Tag, other: Tag) {
  spec both = among.count(author => author.supports(stories, tag, other))
  claim among.count(author => author.counts_for(stories, tag, other))
    == both + among.count(author => has_only(author, stories, tag, other))
  claim among.count(author => author.counts_for(stories, other, tag))
    == both
      + among.count(author => author.first_use(stories, other) is not none)
      - among.count(author => author.first_use(stories, tag) is not none)
      + among.count(author => spares(author, stories, tag, other))

  if among.size > 0 { users_split(among[..among.size - 1], stories, tag, other) }
}

spec fn Observations.is_in(self, story: Int, fandom: Size) -> Bool {
  @stories.get(story)?.fandom == fandom
}

// Whether the use sets aside its voice's first use of the other tag, which is in this fandom.
spec fn Observations.displaces(self, use: FirstUse, other: FirstStories, fandom: Size) -> Bool {
  other.get(use.voice) is some(story) and use.story < story and @is_in(story, fandom)
}

proof fn uses_add_up(
  index: Observations,
  fandom: Size,
  first: Tag,
  second: Tag,
  other: FirstStories,
) {
  require first < index.tag_count(), index.are_first_stories(other, second)

  spec stories = index.stories
  claim uses_in(stories, fandom, first, second) == index.uses_of(first)
    .count(use => not use.is_behind(other) and index.is_in(use.story, fandom))
  claim uses_in(stories, fandom, second, first)
    == uses_in(stories, fandom, second, second)
      - index.uses_of(first).count(use => index.displaces(use, other, fandom))

  uses_count_authors(
    index,
    first,
    use => not use.is_behind(other) and index.is_in(use.story, fandom),
    author => author.counts_in(stories, fandom, first, second),
  )
  uses_count_losses(
    index,
    first,
    use => index.displaces(use, other, fandom),
    author => author.counts_in(stories, fandom, second, second),
    author => author.counts_in(stories, fandom, second, first),
  )
}

// The same goes for counting the authors who passed one test and fail a stricter one.
proof fn uses_count_losses(
  index: Observations,
  tag: Tag,
  loses: fn(FirstUse) -> Bool,
  before: fn(Author) -> Bool,
  after: fn(Author) -> Bool,
) {
  require tag < index.tag_count()
  require every use in index.uses_of(tag) {
    loses(use) == (before(index.author_of(use)) and not after(index.author_of(use)))
  }

  require every author in authors(index.stories) {
    before(author) == after(author)
      or before(author) and author.first_use(index.stories, tag) is not none
  }

  claim authors(index.stories).count(after)
    == authors(index.stories).count(before) - index.uses_of(tag).count(loses)

  uses_count_authors(index, tag, loses, author => before(author) and not after(author))
}

spec fn Voice.arrives(self, fandom: Size, start: Int, end: Int) -> Bool {
  @debuts.get(fandom) is some(debut) and start < debut <= end
}

// Whether the use sets aside all of its voice's stories in the fandom, where the other tag doesn't.
spec fn Observations.keeps_out(self, use: FirstUse, other: FirstStories, fandom: Size) -> Bool {
  @voices.get(use.voice) is some(voice)
    and voice.arrives(fandom, use.story, other.get(use.voice) else @stories.size)
}

proof fn size_alone(index: Observations, fandom: Size, tag: Tag, nobody: FirstStories) {
  require tag < index.tag_count(), nobody.is_empty()

  spec stories = index.stories
  claim size_of(stories, fandom, tag, tag)
    == count_in(index.authors_by_fandom, fandom)
      - index.uses_of(tag).count(use => index.keeps_out(use, nobody, fandom))

  lists.counts_agree(
    index.voices,
    voice => voice.author,
    authors(stories),
    author => author.debut(stories, fandom) is not none,
  )
  count_same(
    index.voices,
    voice => voice.debuts.has(fandom),
    voice => voice.author.debut(stories, fandom) is not none,
  )
  uses_count_losses(
    index,
    tag,
    use => index.keeps_out(use, nobody, fandom),
    author => author.debut(stories, fandom) is not none,
    author => author.remains_in(stories, fandom, tag, tag),
  )
}

proof fn size_in_pair(
  index: Observations,
  fandom: Size,
  first: Tag,
  second: Tag,
  other: FirstStories,
) {
  require first < index.tag_count(), index.are_first_stories(other, second)

  spec stories = index.stories
  claim size_of(stories, fandom, first, second)
    == size_of(stories, fandom, second, second)
      - index.uses_of(first).count(use => index.keeps_out(use, other, fandom))

  uses_count_losses(
    index,
    first,
    use => index.keeps_out(use, other, fandom),
    author => author.remains_in(stories, fandom, second, second),
    author => author.remains_in(stories, fandom, first, second),
  )
}
