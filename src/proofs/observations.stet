// Why the index counts each author once in a fandom.
part of observations

import ../archive { Story, Tag }
import ../chance { Margins }
import ../counting { Member, members, members_in }
import ../lists

// Whether each member has one voice, in order of fandom.
spec fn are_voices_of(voices: [Voice], stories: [Story]) -> Bool {
  voices.all_distinct(voice => voice.member)
    and (every at, voice in voices {
      every earlier in 0..at { voices[earlier].member.fandom <= voice.member.fandom }
    })
    and (every voice in voices { members(stories).has(voice.member) })
    and (every member in members(stories) {
      any voice in voices { voice.member == member }
    })
}

spec fn has_tag(uses: [FirstUse], tag: Tag) -> Bool {
  any use in uses { use.tag == tag }
}

spec fn are_first_uses(uses: [FirstUse], member: Member, number: Int, stories: [Story]) -> Bool {
  uses.all_distinct(use => use.tag) and every use in uses {
    use.voice == number and member.first_use(stories, use.tag) == use.story
  }
}

spec fn Voice.has_its_uses(self, number: Int, stories: [Story]) -> Bool {
  are_first_uses(@uses, @member, number, stories) and every tag: Tag {
    @member.first_use(stories, tag) is none or has_tag(@uses, tag)
  }
}

spec fn are_in_voice_order(uses: [FirstUse]) -> Bool {
  every at, use in uses {
    every earlier in 0..at { uses[earlier].voice < use.voice }
  }
}

// Whether there's one for each voice that has used the tag, in order of voice.
spec fn are_uses_of(uses: [FirstUse], tag: Tag, voices: [Voice], stories: [Story]) -> Bool {
  are_in_voice_order(uses)
    and (every use in uses {
      use.voice < voices.size and voices[use.voice].member.first_use(stories, tag) == use.story
    })
    and (every number, voice in voices {
      voice.member.first_use(stories, tag) is none or any use in uses { use.voice == number }
    })
}

spec fn is_sorted_index(order: [Work], stories: [Story]) -> Bool {
  (every at, work in order {
    every earlier in 0..at { order[earlier] <= work }
  })
    and (every work in order {
      0 <= work.story < stories.size and work.member.wrote(stories[work.story])
    })
    and (every at, story in stories {
      any work in order { work.story == at and work.member.wrote(story) }
    })
}

// Whether these are all that the member wrote, in order.
spec fn are_works_of(works: [Work], member: Member, stories: [Story]) -> Bool {
  (every at, work in works {
    every earlier in 0..at { works[earlier].story <= work.story }
  })
    and (every work in works {
      0 <= work.story < stories.size and member.wrote(stories[work.story])
    })
    and (every at, story in stories {
      not member.wrote(story) or any work in works { work.story == at }
    })
}

proof fn one_group_each(order: [Work], stories: [Story]) {
  require is_sorted_index(order, stories)

  spec groups = order.chunks_by(work => work.member)
  claim every works in groups { are_works_of(works, works[0].member, stories) }
  claim groups.all_distinct(works => works[0].member)
  claim every at, works in groups {
    every earlier in 0..at { groups[earlier][0].member.fandom <= works[0].member.fandom }
  }

  claim every works in groups { members(stories).has(works[0].member) }
  claim every member in members(stories) {
    any works in groups { works[0].member == member }
  }

  lists.runs_are_groups(order, work => work.member)
  lists.runs_keep_order(order, work => work.member, (a, b) => a <= b)
}

// Whether each use has been added to its tag's list, and nothing else has.
spec fn are_added(uses: [FirstUse], before: [List<FirstUse>], after: [List<FirstUse>]) -> Bool {
  after.size == before.size
    and (every use in uses {
      use.tag < after.size and after[use.tag] == before[use.tag] + [use]
    })
    and (every tag in 0..after.size {
      (any use in uses { use.tag == tag }) or after[tag] == before[tag]
    })
}

proof fn one_more_voice(
  before: [List<FirstUse>],
  after: [List<FirstUse>],
  tag: Tag,
  voices: [Voice],
  voice: Voice,
  stories: [Story],
) {
  require tag < before.size, are_uses_of(before[tag], tag, voices, stories)
  require voice.has_its_uses(voices.size, stories), are_added(voice.uses, before, after)
  claim are_uses_of(after[tag], tag, voices + [voice], stories)
}

proof fn voices_count_members(voices: [Voice], stories: [Story], fandom: Size) {
  require are_voices_of(voices, stories)
  claim voices.count(voice => voice.member.fandom == fandom) == members_in(stories, fandom).size

  lists.counts_agree(
    voices,
    voice => voice.member,
    members(stories),
    member => member.fandom == fandom,
  )
}

// The first story on which the voice that made this use also used the tag.
spec fn Observations.also_used(self, use: FirstUse, tag: Tag) -> Int? {
  voice = @voices.get(use.voice) else return none
  voice.member.first_use(@stories, tag)
}

spec fn Observations.member_of(self, use: FirstUse) -> Member {
  voice = @voices.get(use.voice) else return Member { fandom: 0, author: 0 }
  voice.member
}

// Whether there's one use for each of these members who has used the tag.
spec fn Observations.are_uses_by(self, uses: [FirstUse], among: [Member], tag: Tag) -> Bool {
  among.all_distinct(member => member)
    and are_in_voice_order(uses)
    and (every use in uses { use.voice < @voices.size })
    and uses.all_distinct(use => @member_of(use))
    and (every use in uses {
      among.has(@member_of(use)) and @also_used(use, tag) == use.story
    })
    and (every member in among {
      member.first_use(@stories, tag) is none or any use in uses { @member_of(use) == member }
    })
}

// Whether the overlap began as two tags apart, and has been corrected for the first tag's uses that
// are `done`.
spec fn Observations.is_corrected(
  self,
  overlap: Overlap,
  apart: (Int, Int),
  done: [FirstUse],
  second: Tag,
) -> Bool {
  overlap.both == done.count(use => @also_used(use, second) == use.story)
    and overlap.only_first
      == apart.0 - done.count(use => @also_used(use, second) is some(story) and use.story >= story)
    and overlap.only_second
      == apart.1 - done.count(use => @also_used(use, second) is some(story) and story >= use.story)
}

// Once every use is corrected for, each member counts once.
proof fn corrections_add_up(
  index: Observations,
  overlap: Overlap,
  among: [Member],
  first: Tag,
  first_uses: [FirstUse],
  second: Tag,
  second_uses: [FirstUse],
) {
  require index.are_uses_by(first_uses, among, first), index.are_uses_by(second_uses, among, second)
  require index.is_corrected(overlap, (first_uses.size, second_uses.size), first_uses, second)
  claim overlap.is_of(among, index.stories, first, second)

  stories = index.stories
  uses_count_members(
    index,
    first_uses,
    among,
    first,
    _ => true,
    member => member.first_use(stories, first) is not none,
  )
  uses_count_members(
    index,
    second_uses,
    among,
    second,
    _ => true,
    member => member.first_use(stories, second) is not none,
  )
  uses_count_members(
    index,
    first_uses,
    among,
    first,
    use => index.also_used(use, second) == use.story,
    member => member.supports(stories, first, second),
  )
  uses_count_members(
    index,
    first_uses,
    among,
    first,
    use => index.also_used(use, second) is some(story) and use.story >= story,
    member => member.first_use(stories, first) is not none
      and member.counts_for(stories, second, first),
  )
  uses_count_members(
    index,
    first_uses,
    among,
    first,
    use => index.also_used(use, second) is some(story) and story >= use.story,
    member => member.first_use(stories, second) is not none
      and member.counts_for(stories, first, second),
  )
  users_split(among, stories, first, second)

  // The second tag's users split in the same way.
  users_split(among, stories, second, first)
  count_same(
    among,
    member => member.supports(stories, first, second),
    member => member.supports(stories, second, first),
  )
}

proof fn uses_count_members(
  index: Observations,
  uses: [FirstUse],
  among: [Member],
  tag: Tag,
  use_counts: fn(FirstUse) -> Bool,
  member_counts: fn(Member) -> Bool,
) {
  require index.are_uses_by(uses, among, tag)
  require every use in uses { use_counts(use) == member_counts(index.member_of(use)) }
  require every member in among {
    not member_counts(member) or member.first_use(index.stories, tag) is not none
  }

  claim uses.count(use_counts) == among.count(member_counts)

  lists.counts_agree(uses, use => index.member_of(use), among, member_counts)
}

// Those who have used a tag count for it, unless they used the other one earlier.
proof fn users_split(among: [Member], stories: [Story], tag: Tag, other: Tag) {
  claim among.count(member => member.counts_for(stories, tag, other))
    == among.count(member => member.first_use(stories, tag) is not none)
      - among.count(
        member => member.first_use(stories, tag) is not none
          and member.counts_for(stories, other, tag)
      )
      + among.count(member => member.supports(stories, tag, other))

  if among.size > 0 { users_split(among[..among.size - 1], stories, tag, other) }
}

spec fn are_partners(partners: [Tag], overlaps: [Overlap?]) -> Bool {
  partners.all_distinct(tag => tag)
    and (every tag in partners { tag < overlaps.size and overlaps[tag] is not none })
    and (every tag, overlap in overlaps { overlap is none or partners.has(tag) })
}

spec fn Observations.uses_of(self, tag: Tag) -> List<FirstUse> {
  if tag < @uses_by_tag.size { @uses_by_tag[tag] } else { [] }
}

spec fn Observations.is_pair(self, first: Tag, second: Tag) -> Bool {
  first < @uses_by_tag.size and second < @uses_by_tag.size and @is_rarer(first, second)
}

spec fn Observations.or_apart(self, slot: Overlap?, first: Tag, second: Tag) -> Overlap {
  slot
    else Overlap { both: 0, only_first: @uses_of(first).size, only_second: @uses_of(second).size }
}

// Whether this is how the pair's slot changes when one use of `first` is counted.
spec fn Observations.is_step(
  self,
  before: Overlap?,
  after: Overlap?,
  use: FirstUse,
  first: Tag,
  second: Tag,
) -> Bool {
  if not @is_pair(first, second) { return after == before }
  story = @also_used(use, second) else return after == before
  was = @or_apart(before, first, second)
  after is some(now)
    and now.both == was.both + Int(use.story == story)
    and now.only_first == was.only_first - Int(use.story >= story)
    and now.only_second == was.only_second - Int(story >= use.story)
}

// Whether this is the pair's slot when so many uses of `first` are `done`.
spec fn Observations.has_counted(self, slot: Overlap?, done: Int, first: Tag, second: Tag) -> Bool {
  opaque
  if not @is_pair(first, second) { return slot is none }
  uses = @uses_of(first)
  0 <= done <= uses.size
    and @is_corrected(
      @or_apart(slot, first, second),
      (uses.size, @uses_of(second).size),
      uses[..done],
      second,
    )
}

proof fn one_more_use(
  index: Observations,
  before: Overlap?,
  after: Overlap?,
  at: Int,
  first: Tag,
  second: Tag,
) {
  require 0 <= at < index.uses_of(first).size, index.has_counted(before, at, first, second)
  require index.is_step(before, after, index.uses_of(first)[at], first, second)
  claim index.has_counted(after, at + 1, first, second)
}

spec fn Observations.is_final(self, slot: Overlap?, first: Tag, second: Tag) -> Bool {
  if not @is_pair(first, second) { return slot is none }
  overlap = @or_apart(slot, first, second)
  overlap.is_of(members(@stories), @stories, first, second)
    and (overlap.both > 0)
      == any member in members(@stories) { member.supports(@stories, first, second) }
}

proof fn all_are_counted(index: Observations, slot: Overlap?, first: Tag, second: Tag) {
  require index.has_counted(slot, index.uses_of(first).size, first, second)
  claim index.is_final(slot, first, second)

  if index.is_pair(first, second) {
    lists_its_users(index, first)
    lists_its_users(index, second)
    corrections_add_up(
      index,
      index.or_apart(slot, first, second),
      members(index.stories),
      first,
      index.uses_of(first),
      second,
      index.uses_of(second),
    )
  }
}

proof fn lists_its_users(index: Observations, tag: Tag) {
  require tag < index.uses_by_tag.size
  claim index.are_uses_by(index.uses_by_tag[tag], members(index.stories), tag)
}

spec fn Observations.has_group(self, groups: [[FirstUse]], fandom: Size) -> Bool {
  any uses in groups { uses.size > 0 and @member_of(uses[0]).fandom == fandom }
}

proof fn one_run_each(index: Observations, tag: Tag) {
  require tag < index.uses_by_tag.size

  spec groups = index.uses_by_tag[tag].chunks_by(use => index.member_of(use).fandom)
  claim every run in groups {
    index.are_uses_by(run, members_in(index.stories, index.member_of(run[0]).fandom), tag)
  }

  claim groups.all_distinct(run => index.member_of(run[0]).fandom)
  claim every fandom: Size {
    index.has_group(groups, fandom) == is_used_in(index.stories, fandom, tag)
  }

  uses = index.uses_by_tag[tag]
  lists_its_users(index, tag)
  lists.runs_are_groups(uses, use => index.member_of(use).fandom)
  lists.runs_keep_order(uses, use => index.member_of(use).fandom, (a, b) => a.voice < b.voice)
  prove every run in groups {
    fandom = index.member_of(run[0]).fandom
    index.are_uses_by(run, members_in(index.stories, fandom), tag)
      and is_used_in(index.stories, fandom, tag)
  } by {
    uses_of_one_fandom(index, uses, run, index.member_of(run[0]).fandom, tag)
    empty_if_unused(index, run, index.member_of(run[0]).fandom, tag)
  }
}

proof fn uses_of_one_fandom(
  index: Observations,
  uses: [FirstUse],
  run: [FirstUse],
  fandom: Size,
  tag: Tag,
) {
  require index.are_uses_by(uses, members(index.stories), tag), are_in_voice_order(run)
  require run == uses.filter(use => index.member_of(use).fandom == fandom)
  claim index.are_uses_by(run, members_in(index.stories, fandom), tag)
}

spec fn is_supporter(stories: [Story], fandom: Size, author: u64, a: Tag, b: Tag) -> Bool {
  any member in members_in(stories, fandom) {
    member.author == author and member.supports(stories, a, b)
  }
}

proof fn supporters_are_counted(
  found: Set<u64>,
  fandoms: [Size],
  stories: [Story],
  a: Tag,
  b: Tag,
) {
  require every fandom: Size {
    fandoms.has(fandom) == (is_used_in(stories, fandom, a) and is_used_in(stories, fandom, b))
  }

  require every author: u64 {
    found.has(author) == any fandom in fandoms { is_supporter(stories, fandom, author, a, b) }
  }

  claim found.size == counting.supporters(stories, a, b)

  supporting = members(stories).filter(member => member.supports(stories, a, b))
  prove every member in supporting {
    members_in(stories, member.fandom).has(member)
      and fandoms.has(member.fandom)
      and found.has(member.author)
  }

  lists.pair_off(found.keys(), author => author, counting.authors(supporting))
}

proof fn empty_if_unused(index: Observations, uses: [FirstUse], fandom: Size, tag: Tag) {
  require index.are_uses_by(uses, members_in(index.stories, fandom), tag)
  claim (uses.size > 0) == is_used_in(index.stories, fandom, tag)
}
