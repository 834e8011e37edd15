// Counts how tags occur together, with one observation for each author in each fandom.
//
// An author's observation of a pair is their first story in the fandom that has either tag. Taking
// their best story, or pooling their tags, would give a prolific author many tries at a
// coincidence.
part proofs/observations

import ./archive { Story, Tag }
import ./chance { Margins }
import ./counting { Member, members, members_in }

// How many observations have both tags, or just one. The rest have neither.
pub data Overlap { both: Size, only_first: Size, only_second: Size }

pub fn Overlap.with_first(self) -> Int { @both + @only_first }
pub fn Overlap.with_second(self) -> Int { @both + @only_second }

pub fn Overlap.swapped(self) -> Overlap {
  Overlap { both: @both, only_first: @only_second, only_second: @only_first }
}

// The overlap that two tags would have if no author had used both.
fn Overlap.apart(first: [FirstUse], second: [FirstUse]) -> Overlap {
  Overlap { both: 0, only_first: first.size, only_second: second.size }
}

// Corrects `apart` for an author who has used both tags, and so was counted twice.
fn Overlap.count_once(edit self, first: FirstUse, second: FirstUse) {
  if first.story == second.story { @both += 1 }
  if first.story >= second.story { @only_first -= 1 }
  if second.story >= first.story { @only_second -= 1 }
}

// One author in one fandom, with an entry for each tag that they've used there.
type Voice { member: Member, uses: List<FirstUse> }

// The first story on which a voice used a tag.
type FirstUse { voice: Size, tag: Tag, story: Size }

// Who wrote a story, and its position.
type Work { member: Member, story: Size }
Work is Ordered

pub type Observations {
  voices: List<Voice>,
  uses_by_tag: List<List<FirstUse>>,
  pub readonly authors_by_fandom: Map<Size, Int>,
  pub readonly stories: ProofOnly<List<Story>>,
}
  claim are_voices_of(@voices, @stories)
  claim every number, voice in @voices { voice.has_its_uses(number, @stories) }
  claim every tag, uses in @uses_by_tag { are_uses_of(uses, tag, @voices, @stories) }
  claim every fandom: Size {
    (@authors_by_fandom.get(fandom) else 0) == members_in(@stories, fandom).size
  }

pub fn Observations.new(stories: [Story], tag_count: Size) -> Observations {
  claim result.stories == stories

  var order = List.filled_by(stories.size, at => Work {
    member: Member { fandom: stories[at].fandom, author: stories[at].author },
    story: at,
  })

  order.sort()
  groups = order.chunks_by(work => work.member)
  prove is_sorted_index(order, stories)
  proof one_group_each(order, stories)

  var voices = List<Voice>(), authors_by_fandom = Map<Size, Int>()
  var uses_by_tag = List.filled(tag_count, List<FirstUse>())
  for number, works in groups {
    invariant voices.size == number
    invariant every n, voice in voices { voice.member == groups[n][0].member }
    invariant every n, voice in voices { voice.has_its_uses(n, stories) }
    invariant every tag, uses in uses_by_tag { are_uses_of(uses, tag, voices, stories) }
    invariant every fandom: Size {
      (authors_by_fandom.get(fandom) else 0) == voices.count(voice => voice.member.fandom == fandom)
    }

    member = works[0].member
    spec before = uses_by_tag
    voice = Voice(member, number, works, stories, edit uses_by_tag)
    prove every tag, uses in uses_by_tag { are_uses_of(uses, tag, voices + [voice], stories) } by {
      one_more_voice(before, uses_by_tag, tag, voices, voice, stories)
    }

    voices.push(voice)
    authors_by_fandom.increment(member.fandom)
  }

  prove are_voices_of(voices, stories)
  prove every fandom: Size {
    voices.count(voice => voice.member.fandom == fandom) == members_in(stories, fandom).size
  } by {
    voices_count_members(voices, stories, fandom)
  }

  Observations { voices, uses_by_tag, authors_by_fandom, stories: proof_only(stories) }
}

// Also adds the voice's uses to `uses_by_tag`.
fn Voice.new(
  member: Member,
  number: Size,
  works: [Work],
  stories: [Story],
  edit uses_by_tag: List<List<FirstUse>>,
) -> Voice {
  proved require are_works_of(works, member, stories)
  proved require every uses in uses_by_tag {
    every use in uses { use.voice < number }
  }

  claim result.member == member and result.has_its_uses(number, stories)
  claim are_added(result.uses, old uses_by_tag, uses_by_tag)

  var uses = List<FirstUse>()
  for at, Work { story, .. } in works {
    invariant are_first_uses(uses, member, number, stories)
    invariant are_added(uses, old uses_by_tag, uses_by_tag)
    invariant every work in works[..at] {
      every tag in stories[work.story].tags { has_tag(uses, tag) }
    }

    for done, tag in stories[story].tags {
      invariant are_first_uses(uses, member, number, stories)
      invariant are_added(uses, old uses_by_tag, uses_by_tag)
      invariant every work in works[..at] {
        every each in stories[work.story].tags { has_tag(uses, each) }
      }

      invariant every each in stories[story].tags[..done] { has_tag(uses, each) }

      if uses_by_tag[tag].last()?.voice == number { continue }
      prove not has_tag(uses, tag)
      prove member.first_use(stories, tag) == story
      use = FirstUse { voice: number, tag, story }
      uses_by_tag[tag].push(use)
      uses.push(use)
    }
  }

  Voice { member, uses }
}

// Returns how many different authors have used the tag, in any fandom.
pub fn Observations.authors_of(self, tag: Tag) -> Size {
  Set.of(@uses_by_tag[tag].map(use => @voices[use.voice].member.author)).size
}

// Visits each pair that's observed together, with its overlap across all fandoms. The rarer tag
// comes first.
pub fn Observations.each_pair(self, visit: fn(Tag, Tag, Overlap)) {
  var overlaps: List<Overlap?> = List.filled(@uses_by_tag.size, none)
  for first, first_uses in @uses_by_tag {
    var partners = List<Tag>()
    for use in first_uses {
      for other in @voices[use.voice].uses {
        second_uses = @uses_by_tag[other.tag]
        if (second_uses.size, other.tag) <= (first_uses.size, first) { continue }
        if overlaps[other.tag] is none { partners.push(other.tag) }
        var overlap = overlaps[other.tag] else Overlap.apart(first_uses, second_uses)
        overlap.count_once(use, other)
        overlaps[other.tag] = overlap
      }
    }

    for second in partners {
      overlap = overlaps[second].take() else panic("a partner has an overlap")
      if overlap.both > 0 { visit(first, second, overlap) }
    }
  }
}

pub data Comparison {
  fandoms: List<Margins>,  // One for each fandom in which both tags are used.
  supporters: Size,        // How many different authors have an observation with both tags.
}

// Breaks a pair's observations down by fandom. It's quickest if the first tag is the rarer.
pub fn Observations.compare(self, first: Tag, second: Tag) -> Comparison {
  var fandoms = List<Margins>(), supporters = Set<u64>()
  for first_uses in @uses_by_tag[first].chunks_by(use => @fandom_of(use)) {
    fandom = @fandom_of(first_uses[0])
    second_uses = @uses_in(fandom, second)
    if second_uses.is_empty() { continue }

    var overlap = Overlap.apart(first_uses, second_uses)
    for use in first_uses {
      other = find_voice(second_uses, use.voice) else continue
      overlap.count_once(use, other)
      if use.story == other.story { supporters.add(@voices[use.voice].member.author) }
    }

    fandoms.push(Margins {
      authors: @authors_by_fandom[fandom],
      with_first: overlap.with_first(),
      with_second: overlap.with_second(),
    })
  }

  Comparison { fandoms, supporters: supporters.size }
}

fn Observations.fandom_of(self, use: FirstUse) -> Size { @voices[use.voice].member.fandom }

fn Observations.uses_in(self, fandom: Size, tag: Tag) -> [FirstUse] {
  uses = @uses_by_tag[tag]
  start = uses.partition_point(use => @fandom_of(use) < fandom)
  end = uses.partition_point(use => @fandom_of(use) <= fandom)
  uses[start..end]
}

fn find_voice(uses: [FirstUse], voice: Size) -> FirstUse? {
  found = try uses.get(uses.partition_point(use => use.voice < voice))
  if found.voice == voice { found } else { none }
}
