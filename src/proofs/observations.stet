// Why the index counts each author once.
part of observations

import ../archive { Story, Tag }
import ../chance { Margins }
import ../counting { Author, authors }
import ../lists

// Whether each author has one voice.
spec fn are_voices_of(voices: [Voice], stories: [Story]) -> Bool {
  voices.all_distinct(voice => voice.author)
    and (every voice in voices { authors(stories).has(voice.author) })
    and (every author in authors(stories) {
      any voice in voices { voice.author == author }
    })
}

spec fn has_tag(uses: [FirstUse], tag: Tag) -> Bool {
  any use in uses { use.tag == tag }
}

spec fn are_first_uses(uses: [FirstUse], author: Author, number: Int, stories: [Story]) -> Bool {
  uses.all_distinct(use => use.tag) and every use in uses {
    use.voice == number and author.first_use(stories, use.tag) == use.story
  }
}

spec fn Voice.has_its_uses(self, number: Int, stories: [Story]) -> Bool {
  are_first_uses(@uses, @author, number, stories) and every tag: Tag {
    @author.first_use(stories, tag) is none or has_tag(@uses, tag)
  }
}

spec fn are_debuts_of(debuts: Map<Size, Size>, author: Author, stories: [Story]) -> Bool {
  every fandom: Size { debuts.get(fandom) == author.debut(stories, fandom) }
}

spec fn are_in_voice_order(uses: [FirstUse]) -> Bool {
  every at, use in uses {
    every earlier in 0..at { uses[earlier].voice < use.voice }
  }
}

// Whether there's one for each voice that has used the tag, in order of voice.
spec fn are_uses_of(uses: [FirstUse], tag: Tag, voices: [Voice], stories: [Story]) -> Bool {
  are_in_voice_order(uses)
    and (every use in uses {
      use.voice < voices.size and voices[use.voice].author.first_use(stories, tag) == use.story
    })
    and (every number, voice in voices {
      voice.author.first_use(stories, tag) is none or any use in uses { use.voice == number }
    })
}

spec fn is_sorted_index(order: [Work], stories: [Story]) -> Bool {
  (every at, work in order {
    every earlier in 0..at { order[earlier] <= work }
  })
    and (every work in order {
      0 <= work.story < stories.size and work.author.wrote(stories[work.story])
    })
    and (every at, story in stories {
      any work in order { work.story == at and work.author.wrote(story) }
    })
}

// Whether these are all that the author wrote, in order.
spec fn are_works_of(works: [Work], author: Author, stories: [Story]) -> Bool {
  (every at, work in works {
    every earlier in 0..at { works[earlier].story <= work.story }
  })
    and (every work in works {
      0 <= work.story < stories.size and author.wrote(stories[work.story])
    })
    and (every at, story in stories {
      not author.wrote(story) or any work in works { work.story == at }
    })
}

proof fn one_group_each(order: [Work], stories: [Story]) {
  require is_sorted_index(order, stories)

  spec groups = order.chunks_by(work => work.author)
  claim every works in groups { are_works_of(works, works[0].author, stories) }
  claim groups.all_distinct(works => works[0].author)
  claim every works in groups { authors(stories).has(works[0].author) }
  claim every author in authors(stories) {
    any works in groups { works[0].author == author }
  }

  lists.runs_are_groups(order, work => work.author)
  lists.runs_keep_order(order, work => work.author, (a, b) => a <= b)
}

// Whether each use has been added to its tag's list, and nothing else has.
spec fn are_added(uses: [FirstUse], before: [List<FirstUse>], after: [List<FirstUse>]) -> Bool {
  after.size == before.size
    and (every use in uses {
      use.tag < after.size and after[use.tag] == before[use.tag] + [use]
    })
    and (every tag in 0..after.size {
      (any use in uses { use.tag == tag }) or after[tag] == before[tag]
    })
}

proof fn one_more_voice(
  before: [List<FirstUse>],
  after: [List<FirstUse>],
  tag: Tag,
  voices: [Voice],
  voice: Voice,
  stories: [Story],
) {
  require tag < before.size, are_uses_of(before[tag], tag, voices, stories)
  require voice.has_its_uses(voices.size, stories), are_added(voice.uses, before, after)
  claim are_uses_of(after[tag], tag, voices + [voice], stories)
}

// The first story on which the voice that made this use also used the tag.
spec fn Observations.also_used(self, use: FirstUse, tag: Tag) -> Int? {
  voice = @voices.get(use.voice) else return none
  voice.author.first_use(@stories, tag)
}

spec fn Observations.author_of(self, use: FirstUse) -> Author {
  voice = @voices.get(use.voice) else return Author { number: 0 }
  voice.author
}

// Whether there's one use for each of these authors who has used the tag.
spec fn Observations.are_uses_by(self, uses: [FirstUse], among: [Author], tag: Tag) -> Bool {
  among.all_distinct(author => author)
    and are_in_voice_order(uses)
    and (every use in uses { use.voice < @voices.size })
    and uses.all_distinct(use => @author_of(use))
    and (every use in uses {
      among.has(@author_of(use)) and @also_used(use, tag) == use.story
    })
    and (every author in among {
      author.first_use(@stories, tag) is none or any use in uses { @author_of(use) == author }
    })
}

// Whether the overlap began as two tags apart, and has been corrected for the first tag's uses that
// are `done`.
spec fn Observations.is_corrected(
  self,
  overlap: Overlap,
  apart: (Int, Int),
  done: [FirstUse],
  second: Tag,
) -> Bool {
  overlap.both == done.count(use => @also_used(use, second) == use.story)
    and overlap.only_first
      == apart.0 - done.count(use => @also_used(use, second) is some(story) and use.story >= story)
    and overlap.only_second
      == apart.1 - done.count(use => @also_used(use, second) is some(story) and story >= use.story)
}

// Once every use is corrected for, each author counts once.
proof fn corrections_add_up(
  index: Observations,
  overlap: Overlap,
  among: [Author],
  first: Tag,
  first_uses: [FirstUse],
  second: Tag,
  second_uses: [FirstUse],
) {
  require index.are_uses_by(first_uses, among, first), index.are_uses_by(second_uses, among, second)
  require index.is_corrected(overlap, (first_uses.size, second_uses.size), first_uses, second)
  claim overlap.is_of(among, index.stories, first, second)

  stories = index.stories
  uses_count_authors(
    index,
    first_uses,
    among,
    first,
    _ => true,
    author => author.first_use(stories, first) is not none,
  )
  uses_count_authors(
    index,
    second_uses,
    among,
    second,
    _ => true,
    author => author.first_use(stories, second) is not none,
  )
  uses_count_authors(
    index,
    first_uses,
    among,
    first,
    use => index.also_used(use, second) == use.story,
    author => author.supports(stories, first, second),
  )
  uses_count_authors(
    index,
    first_uses,
    among,
    first,
    use => index.also_used(use, second) is some(story) and use.story >= story,
    author => author.first_use(stories, first) is not none
      and author.counts_for(stories, second, first),
  )
  uses_count_authors(
    index,
    first_uses,
    among,
    first,
    use => index.also_used(use, second) is some(story) and story >= use.story,
    author => author.first_use(stories, second) is not none
      and author.counts_for(stories, first, second),
  )
  users_split(among, stories, first, second)

  // The second tag's users split in the same way.
  users_split(among, stories, second, first)
  count_same(
    among,
    author => author.supports(stories, first, second),
    author => author.supports(stories, second, first),
  )
}

proof fn uses_count_authors(
  index: Observations,
  uses: [FirstUse],
  among: [Author],
  tag: Tag,
  use_counts: fn(FirstUse) -> Bool,
  author_counts: fn(Author) -> Bool,
) {
  require index.are_uses_by(uses, among, tag)
  require every use in uses { use_counts(use) == author_counts(index.author_of(use)) }
  require every author in among {
    not author_counts(author) or author.first_use(index.stories, tag) is not none
  }

  claim uses.count(use_counts) == among.count(author_counts)

  lists.counts_agree(uses, use => index.author_of(use), among, author_counts)
}

// Those who have used a tag count for it, unless they used the other one earlier.
proof fn users_split(among: [Author], stories: [Story], tag: Tag, other: Tag) {
  claim among.count(author => author.counts_for(stories, tag, other))
    == among.count(author => author.first_use(stories, tag) is not none)
      - among.count(
        author => author.first_use(stories, tag) is not none
          and author.counts_for(stories, other, tag)
      )
      + among.count(author => author.supports(stories, tag, other))

  if among.size > 0 { users_split(among[..among.size - 1], stories, tag, other) }
}

spec fn are_partners(partners: [Tag], overlaps: [Overlap?]) -> Bool {
  partners.all_distinct(tag => tag)
    and (every tag in partners { tag < overlaps.size and overlaps[tag] is not none })
    and (every tag, overlap in overlaps { overlap is none or partners.has(tag) })
}

spec fn Observations.uses_of(self, tag: Tag) -> List<FirstUse> {
  if tag < @uses_by_tag.size { @uses_by_tag[tag] } else { [] }
}

spec fn Observations.is_pair(self, first: Tag, second: Tag) -> Bool {
  first < @uses_by_tag.size and second < @uses_by_tag.size and @is_rarer(first, second)
}

spec fn Observations.or_apart(self, slot: Overlap?, first: Tag, second: Tag) -> Overlap {
  slot
    else Overlap { both: 0, only_first: @uses_of(first).size, only_second: @uses_of(second).size }
}

// Whether this is how the pair's slot changes when one use of `first` is counted.
spec fn Observations.is_step(
  self,
  before: Overlap?,
  after: Overlap?,
  use: FirstUse,
  first: Tag,
  second: Tag,
) -> Bool {
  if not @is_pair(first, second) { return after == before }
  story = @also_used(use, second) else return after == before
  was = @or_apart(before, first, second)
  after is some(now)
    and now.both == was.both + Int(use.story == story)
    and now.only_first == was.only_first - Int(use.story >= story)
    and now.only_second == was.only_second - Int(story >= use.story)
}

// Whether this is the pair's slot when so many uses of `first` are `done`.
spec fn Observations.has_counted(self, slot: Overlap?, done: Int, first: Tag, second: Tag) -> Bool {
  opaque
  if not @is_pair(first, second) { return slot is none }
  uses = @uses_of(first)
  0 <= done <= uses.size
    and @is_corrected(
      @or_apart(slot, first, second),
      (uses.size, @uses_of(second).size),
      uses[..done],
      second,
    )
}

proof fn one_more_use(
  index: Observations,
  before: Overlap?,
  after: Overlap?,
  at: Int,
  first: Tag,
  second: Tag,
) {
  require 0 <= at < index.uses_of(first).size, index.has_counted(before, at, first, second)
  require index.is_step(before, after, index.uses_of(first)[at], first, second)
  claim index.has_counted(after, at + 1, first, second)
}

spec fn Observations.is_final(self, slot: Overlap?, first: Tag, second: Tag) -> Bool {
  if not @is_pair(first, second) { return slot is none }
  overlap = @or_apart(slot, first, second)
  overlap.is_of(authors(@stories), @stories, first, second)
    and (overlap.both > 0)
      == any author in authors(@stories) { author.supports(@stories, first, second) }
}

proof fn all_are_counted(index: Observations, slot: Overlap?, first: Tag, second: Tag) {
  require index.has_counted(slot, index.uses_of(first).size, first, second)
  claim index.is_final(slot, first, second)

  if index.is_pair(first, second) {
    lists_its_users(index, first)
    lists_its_users(index, second)
    corrections_add_up(
      index,
      index.or_apart(slot, first, second),
      authors(index.stories),
      first,
      index.uses_of(first),
      second,
      index.uses_of(second),
    )
  }
}

proof fn lists_its_users(index: Observations, tag: Tag) {
  require tag < index.uses_by_tag.size
  claim index.are_uses_by(index.uses_by_tag[tag], authors(index.stories), tag)
}
