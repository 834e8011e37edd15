// Why the index counts each author once in a fandom.
part of observations

import ../archive { Story, Tag }
import ../counting { Member, members, members_in }
import ../lists

// Whether each member has one voice, in order of fandom.
spec fn are_voices_of(voices: [Voice], stories: [Story]) -> Bool {
  voices.all_distinct(voice => voice.member)
    and (every at, voice in voices {
      every earlier in 0..at { voices[earlier].member.fandom <= voice.member.fandom }
    })
    and (every voice in voices { members(stories).has(voice.member) })
    and (every member in members(stories) {
      any voice in voices { voice.member == member }
    })
}

spec fn has_tag(uses: [FirstUse], tag: Tag) -> Bool {
  any use in uses { use.tag == tag }
}

spec fn are_first_uses(uses: [FirstUse], member: Member, number: Int, stories: [Story]) -> Bool {
  uses.all_distinct(use => use.tag) and every use in uses {
    use.voice == number and member.first_use(stories, use.tag) == use.story
  }
}

spec fn Voice.has_its_uses(self, number: Int, stories: [Story]) -> Bool {
  are_first_uses(@uses, @member, number, stories) and every tag: Tag {
    @member.first_use(stories, tag) is none or has_tag(@uses, tag)
  }
}

// Whether there's one for each voice that has used the tag, in order of voice.
spec fn are_uses_of(uses: [FirstUse], tag: Tag, voices: [Voice], stories: [Story]) -> Bool {
  (every at, use in uses {
    every earlier in 0..at { uses[earlier].voice < use.voice }
  })
    and (every use in uses {
      use.voice < voices.size and voices[use.voice].member.first_use(stories, tag) == use.story
    })
    and (every number, voice in voices {
      voice.member.first_use(stories, tag) is none or any use in uses { use.voice == number }
    })
}

spec fn is_sorted_index(order: [Work], stories: [Story]) -> Bool {
  (every at, work in order {
    every earlier in 0..at { order[earlier] <= work }
  })
    and (every work in order {
      0 <= work.story < stories.size and work.member.wrote(stories[work.story])
    })
    and (every at, story in stories {
      any work in order { work.story == at and work.member.wrote(story) }
    })
}

// Whether these are all that the member wrote, in order.
spec fn are_works_of(works: [Work], member: Member, stories: [Story]) -> Bool {
  (every at, work in works {
    every earlier in 0..at { works[earlier].story <= work.story }
  })
    and (every work in works {
      0 <= work.story < stories.size and member.wrote(stories[work.story])
    })
    and (every at, story in stories {
      not member.wrote(story) or any work in works { work.story == at }
    })
}

proof fn one_group_each(order: [Work], stories: [Story]) {
  require is_sorted_index(order, stories)

  spec groups = order.chunks_by(work => work.member)
  claim every works in groups { are_works_of(works, works[0].member, stories) }
  claim groups.all_distinct(works => works[0].member)
  claim every at, works in groups {
    every earlier in 0..at { groups[earlier][0].member.fandom <= works[0].member.fandom }
  }

  claim every works in groups { members(stories).has(works[0].member) }
  claim every member in members(stories) {
    any works in groups { works[0].member == member }
  }

  lists.runs_are_groups(order, work => work.member)
  lists.runs_keep_order(order, work => work.member, (a, b) => a <= b)
}

// Whether each use has been added to its tag's list, and nothing else has.
spec fn are_added(uses: [FirstUse], before: [List<FirstUse>], after: [List<FirstUse>]) -> Bool {
  after.size == before.size
    and (every use in uses {
      use.tag < after.size and after[use.tag] == before[use.tag] + [use]
    })
    and (every tag in 0..after.size {
      (any use in uses { use.tag == tag }) or after[tag] == before[tag]
    })
}

proof fn one_more_voice(
  before: [List<FirstUse>],
  after: [List<FirstUse>],
  tag: Tag,
  voices: [Voice],
  voice: Voice,
  stories: [Story],
) {
  require tag < before.size, are_uses_of(before[tag], tag, voices, stories)
  require voice.has_its_uses(voices.size, stories), are_added(voice.uses, before, after)
  claim are_uses_of(after[tag], tag, voices + [voice], stories)

  if voice.uses.first_where(use => use.tag == tag) is some(use) {
    prove after[tag] == before[tag] + [use]
  } else {
    prove after[tag] == before[tag]
  }
}

proof fn voices_count_members(voices: [Voice], stories: [Story], fandom: Size) {
  require are_voices_of(voices, stories)
  claim voices.count(voice => voice.member.fandom == fandom) == members_in(stories, fandom).size

  lists.counts_agree(
    voices,
    voice => voice.member,
    members(stories),
    member => member.fandom == fandom,
  )
}
