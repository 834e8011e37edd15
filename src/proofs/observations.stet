// Why the index counts each author once.
part of observations

import ../archive { Story, Tag }
import ../chance { Margins }
import ../counting { Author, authors }
import ../lists

// Whether each author has one voice.
spec fn are_voices_of(voices: [Voice], stories: [Story]) -> Bool {
  voices.all_distinct(voice => voice.author)
    and (every voice in voices { authors(stories).has(voice.author) })
    and (every author in authors(stories) {
      any voice in voices { voice.author == author }
    })
}

spec fn are_debuts_of(debuts: Map<Size, Size>, author: Author, stories: [Story]) -> Bool {
  every fandom: Size { debuts.get(fandom) == author.debut(stories, fandom) }
}

spec fn are_in_voice_order(uses: [FirstUse]) -> Bool {
  every at, use in uses {
    every earlier in 0..at { uses[earlier].voice < use.voice }
  }
}

// Whether there's one for each voice that has used the tag, in order of voice.
spec fn are_uses_of(uses: [FirstUse], tag: Tag, voices: [Voice], stories: [Story]) -> Bool {
  are_in_voice_order(uses)
    and (every use in uses {
      use.voice < voices.size and voices[use.voice].author.first_use(stories, tag) == use.story
    })
    and (every number, voice in voices {
      voice.author.first_use(stories, tag) is none or any use in uses { use.voice == number }
    })
}

spec fn is_sorted_index(order: [Work], stories: [Story]) -> Bool {
  (every at, work in order {
    every earlier in 0..at { order[earlier] <= work }
  })
    and (every work in order {
      0 <= work.story < stories.size and work.author.wrote(stories[work.story])
    })
    and (every at, story in stories {
      any work in order { work.story == at and work.author.wrote(story) }
    })
}

// Whether these are all that the author wrote, in order.
spec fn are_works_of(works: [Work], author: Author, stories: [Story]) -> Bool {
  (every at, work in works {
    every earlier in 0..at { works[earlier].story <= work.story }
  })
    and (every work in works {
      0 <= work.story < stories.size and author.wrote(stories[work.story])
    })
    and (every at, story in stories {
      not author.wrote(story) or any work in works { work.story == at }
    })
}

proof fn one_group_each(order: [Work], stories: [Story]) {
  require is_sorted_index(order, stories)

  spec groups = order.chunks_by(work => work.author)
  claim every works in groups { are_works_of(works, works[0].author, stories) }
  claim groups.all_distinct(works => works[0].author)
  claim every works in groups { authors(stories).has(works[0].author) }
  claim every author in authors(stories) {
    any works in groups { works[0].author == author }
  }

  lists.runs_are_groups(order, work => work.author)
  lists.runs_keep_order(order, work => work.author, (a, b) => a <= b)
}
