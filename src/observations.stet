// Counts how tags occur together, with one observation for each author in the whole archive.
//
// An author's observation of a pair is their first story that has either tag, and their later
// stories are set aside. Taking their best story, or pooling their tags, would give a prolific
// author many tries at a coincidence.
part proofs/observations

import ./archive { Story, Tag }
import ./chance { Margins }
import ./counting { Author, authors }

// How many observations have both tags, or just one. The rest have neither.
pub data Overlap { both: Size, only_first: Size, only_second: Size }

pub fn Overlap.with_first(self) -> Int { @both + @only_first }
pub fn Overlap.with_second(self) -> Int { @both + @only_second }

// Whether this is the overlap in these authors' observations, of which each has at most one.
pub spec fn Overlap.is_of(
  self,
  among: [Author],
  stories: [Story],
  first: Tag,
  second: Tag,
) -> Bool {
  @both == among.count(author => author.supports(stories, first, second))
    and @both + @only_first == among.count(author => author.counts_for(stories, first, second))
    and @both + @only_second == among.count(author => author.counts_for(stories, second, first))
}

pub fn Overlap.swapped(self) -> Overlap {
  Overlap { both: @both, only_first: @only_second, only_second: @only_first }
}

// One author, with their first story in each of their fandoms.
type Voice { author: Author, debuts: Map<Size, Size> }

// The first story on which a voice used a tag.
type FirstUse { voice: Size, story: Size }

// Who wrote a story, and its position.
type Work { author: Author, story: Size }
Work is Ordered

// A count for each fandom, or each tag. It's 0 for those that aren't listed.
type Counts = Map<Size, Int>

fn count_in(counts: Counts, fandom: Size) -> Int { counts.get(fandom) else 0 }

pub type Observations {
  voices: List<Voice>,
  uses_by_tag: List<List<FirstUse>>,
  new_tags_by_story: List<List<Tag>>,  // The tags that its author hadn't used before.
  pub readonly authors_by_fandom: Map<Size, Int>,
  pub readonly stories: [Story],
}
  claim are_voices_of(@voices, @stories)
  claim every voice in @voices { are_debuts_of(voice.debuts, voice.author, @stories) }
  claim every tag, uses in @uses_by_tag { are_uses_of(uses, tag, @voices, @stories) }
  claim every fandom: Size {
    count_in(@authors_by_fandom, fandom) == @voices.count(voice => voice.debuts.has(fandom))
  }

pub spec fn Observations.tag_count(self) -> Int { @uses_by_tag.size }

pub fn Observations.new(stories: [Story], tag_count: Size) -> Observations {
  claim result.stories == stories and result.tag_count() == tag_count

  var order = List.filled_by(stories.size, at => Work {
    author: Author { number: stories[at].author },
    story: at,
  })

  order.sort()
  groups = order.chunks_by(work => work.author)
  prove is_sorted_index(order, stories)
  proof one_group_each(order, stories)

  var voices = List<Voice>(), authors_by_fandom = Map<Size, Int>()
  var uses_by_tag = List.filled(tag_count, List<FirstUse>())
  var new_tags_by_story = List.filled(stories.size, List<Tag>())
  for number, works in groups {
    invariant voices.size == number
    invariant every n, voice in voices { voice.author == groups[n][0].author }
    invariant every tag, uses in uses_by_tag { are_uses_of(uses, tag, voices, stories) }
    invariant every fandom: Size {
      count_in(authors_by_fandom, fandom) == voices.count(voice => voice.debuts.has(fandom))
    }

    for Work { story, .. } in works {
      use = FirstUse { voice: number, story }
      new_tags_by_story[story] = add_first_uses(use, stories[story].tags, edit uses_by_tag)
    }

    voice = Voice(works, stories)
    for fandom, _ in voice.debuts { authors_by_fandom.increment(fandom) }
    voices.push(voice)
  }

  prove are_voices_of(voices, stories)
  Observations { voices, uses_by_tag, new_tags_by_story, authors_by_fandom, stories }
}

// Adds the use to each of these tags that its voice hasn't used yet, and returns those tags.
fn add_first_uses(use: FirstUse, tags: [Tag], edit uses_by_tag: List<List<FirstUse>>) -> List<Tag> {
  var added = List<Tag>()
  added.reserve(tags.size)
  for tag in tags {
    if uses_by_tag[tag].last()?.voice == use.voice { continue }
    uses_by_tag[tag].push(use)
    added.push(tag)
  }

  added
}

fn Voice.new(works: [Work], stories: [Story]) -> Voice {
  var debuts = Map<Size, Size>()
  for work in reverse works { debuts[stories[work.story].fandom] = work.story }
  Voice { author: works[0].author, debuts }
}

// Returns how many different authors have used the tag.
pub fn Observations.authors_of(self, tag: Tag) -> Size {
  claim result == authors(@stories).count(author => author.first_use(@stories, tag) is not none)

  @uses_by_tag[tag].size
}

pub data Pair { first: Tag, second: Tag, overlap: Overlap }

// Whether its tags are two different ones that are observed together, with just this overlap.
pub spec fn Observations.has_pair(self, pair: Pair) -> Bool {
  pair.first != pair.second
    and max(pair.first, pair.second) < @tag_count()
    and pair.overlap.both > 0
    and pair.overlap.is_of(authors(@stories), @stories, pair.first, pair.second)
}

// Returns each pair that's observed together, if its overlap is wanted. The rarer tag comes first,
// and pairs that share their second tag are next to each other.
pub fn Observations.pairs(self, is_wanted: pure fn(Overlap) -> Bool) -> List<Pair> {
  proved require prefers_agreement(is_wanted)
  claim every pair in result { @has_pair(pair) }
  claim every pair: Pair {
    if @has_pair(pair) and @is_rarer(pair.first, pair.second) and is_wanted(pair.overlap) {
      result.has(pair)
    }
  }

  var wanted = List<Pair>()
  for second in 0..@uses_by_tag.size {
    second_uses = @first_stories(second)
    for first, both in @partners(second) {
      if wanted_overlap(@uses_by_tag[first], second_uses, both, is_wanted) is some(overlap) {
        wanted.push(Pair { first, second, overlap })
      }
    }
  }

  wanted
}

// Whether an overlap that's wanted still is with fewer observations that have just one tag.
pub spec fn prefers_agreement(is_wanted: fn(Overlap) -> Bool) -> Bool {
  every more: Overlap, fewer: Overlap {
    if is_wanted(more)
        and fewer.both == more.both
        and fewer.only_first <= more.only_first
        and fewer.only_second <= more.only_second {
      is_wanted(fewer)
    }
  }
}

// Ties go to the tag with the lower number.
pub fn Observations.is_rarer(self, tag: Tag, other: Tag) -> Bool {
  (@uses_by_tag[tag].size, tag) < (@uses_by_tag[other].size, other)
}

// Returns each rarer tag that's observed with this one, and how many observations have both.
fn Observations.partners(self, tag: Tag) -> Counts {
  // Gathering them first lets the processor fetch many stories at once.
  var others = List<Tag>(), together: Counts = Map()
  for use in @uses_by_tag[tag] { others.extend(@new_tags_by_story[use.story]) }
  for other in others {
    if @is_rarer(other, tag) { together.increment(other) }
  }

  together
}

// For each voice that has used some tag, its first story with it.
type FirstStories = Map<Size, Size>

fn Observations.first_stories(self, tag: Tag) -> FirstStories {
  Map.of(@uses_by_tag[tag], use => (use.voice, use.story))
}

// Returns the pair's overlap, given how many observations have both tags, if it's wanted. Nearly
// all pairs are unrelated, and are given up after a few of the first tag's authors.
fn wanted_overlap(
  first_uses: [FirstUse],
  second_uses: FirstStories,
  both: Size,
  is_wanted: pure fn(Overlap) -> Bool,
) -> Overlap? {
  // This starts with the least that each count could be.
  var overlap = Overlap { both, only_first: 0, only_second: second_uses.size - first_uses.size }

  for use in first_uses {
    if not is_wanted(overlap) { return none }
    other = second_uses.get(use.voice)
    if other is not some(story) or use.story < story { overlap.only_first += 1 }
    if other is not some(story) or story < use.story { overlap.only_second += 1 }
  }

  if is_wanted(overlap) { overlap } else { none }
}

// Whether these are the fandom's margins, among the stories that remain for the pair.
spec fn are_margins_of(
  margins: Margins,
  fandom: Size,
  stories: [Story],
  first: Tag,
  second: Tag,
) -> Bool {
  margins.authors == size_of(stories, fandom, first, second)
    and margins.with_first == uses_in(stories, fandom, first, second)
    and margins.with_second == uses_in(stories, fandom, second, first)
}

// How many authors have a story in the fandom that remains for the pair.
spec fn size_of(stories: [Story], fandom: Size, a: Tag, b: Tag) -> Int {
  authors(stories).count(author => author.remains_in(stories, fandom, a, b))
}

// How many of the pair's observations in the fandom have `tag`.
spec fn uses_in(stories: [Story], fandom: Size, tag: Tag, other: Tag) -> Int {
  authors(stories).count(author => author.counts_in(stories, fandom, tag, other))
}

// Whether these are the numbers and margins of the fandoms in which both tags are observed.
spec fn are_all_margins(
  all: [Margins],
  numbers: [Size],
  stories: [Story],
  first: Tag,
  second: Tag,
) -> Bool {
  all.size == numbers.size
    and numbers.all_distinct(fandom => fandom)
    and (every at, margins in all { are_margins_of(margins, numbers[at], stories, first, second) })
    and (every fandom: Size {
      numbers.has(fandom)
        == (uses_in(stories, fandom, first, second) > 0
          and uses_in(stories, fandom, second, first) > 0)
    })
}

spec data Fandoms { numbers: List<Size> }

pub spec fn is_breakdown(all: [Margins], stories: [Story], first: Tag, second: Tag) -> Bool {
  any fandoms: Fandoms {
    are_all_margins(all, fandoms.numbers, stories, first, second)
  }
}

// The fandoms in which a tag is observed, as they'd be if it were in a pair by itself. A common tag
// can be in thousands of pairs, and this saves going through all of its authors for each.
pub type Baseline {
  pub readonly tag: Tag,
  first_stories: FirstStories,
  uses: Counts,
  absent: Counts,  // The authors whose stories in the fandom are all set aside.
}

pub fn Observations.baseline(self, tag: Tag) -> Baseline {
  claim result.tag == tag and @has_baseline(result)

  var uses: Counts = Map(), absent: Counts = Map()
  for use in @uses_by_tag[tag] { uses.increment(@stories[use.story].fandom) }
  for use in @uses_by_tag[tag] {
    @voices[use.voice].count_debuts(use.story, @stories.size, uses, edit absent)
  }

  Baseline { tag, first_stories: @first_stories(tag), uses, absent }
}

pub spec fn Observations.has_baseline(self, baseline: Baseline) -> Bool {
  Baseline { tag, uses, absent, .. } = baseline
  every fandom: Size {
    count_in(uses, fandom) == uses_in(@stories, fandom, tag, tag)
      and if uses.has(fandom) {
        count_in(@authors_by_fandom, fandom) - count_in(absent, fandom)
          == size_of(@stories, fandom, tag, tag)
      }
  }
}

// Returns the margins of each fandom in which both tags are observed. It only goes through the
// first tag's authors, so that should be the rarer.
pub fn Observations.compare(self, first: Tag, second: Baseline) -> List<Margins> {
  proved require @has_baseline(second)
  claim is_breakdown(result, @stories, first, second.tag)

  first_uses = @uses_by_tag[first]
  var uses: Counts = Map()
  for use in first_uses {
    cutoff = second.first_stories.get(use.voice) else @stories.size
    if use.story <= cutoff { uses.increment(@stories[use.story].fandom) }
  }

  // An author who used the first tag earlier has more set aside than the baseline allows for.
  var lost_uses: Counts = Map(), absent: Counts = Map()
  for use in first_uses {
    cutoff = second.first_stories.get(use.voice) else @stories.size
    if use.story >= cutoff { continue }
    if @stories.get(cutoff) is some(story) { lost_uses.increment(story.fandom) }
    @voices[use.voice].count_debuts(use.story, cutoff, uses, edit absent)
  }

  uses.keys()
    .sorted()
    .filter(fandom => count_in(second.uses, fandom) > count_in(lost_uses, fandom))
    .map(fandom => Margins {
      authors: @authors_by_fandom[fandom]
        - count_in(second.absent, fandom)
        - count_in(absent, fandom),
      with_first: uses[fandom],
      with_second: second.uses[fandom] - count_in(lost_uses, fandom),
    })
}

// Adds 1 for each wanted fandom in which the author's debut is after `start`, and not after `end`.
fn Voice.count_debuts(self, start: Size, end: Size, wanted: Counts, edit counts: Counts) {
  // Either can have thousands of fandoms, so this goes through the one that has fewer.
  if @debuts.size <= wanted.size {
    for fandom, debut in @debuts {
      if start < debut <= end and wanted.has(fandom) { counts.increment(fandom) }
    }
  } else {
    for fandom, _ in wanted {
      if @debuts.get(fandom) is some(debut) and start < debut <= end { counts.increment(fandom) }
    }
  }
}
