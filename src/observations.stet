// Counts how tags occur together, with one observation for each author in the whole archive.
//
// An author's observation of a pair is their first story that has either tag, and their later
// stories are set aside. Taking their best story, or pooling their tags, would give a prolific
// author many tries at a coincidence.
part proofs/observations

import ./archive { Story, Tag }
import ./chance { Margins }
import ./counting { Author, authors }

// How many observations have both tags, or just one. The rest have neither.
pub data Overlap { both: Size, only_first: Size, only_second: Size }

pub fn Overlap.with_first(self) -> Int { @both + @only_first }
pub fn Overlap.with_second(self) -> Int { @both + @only_second }

// Whether this is the overlap in these authors' observations, of which each has at most one.
pub spec fn Overlap.is_of(
  self,
  among: [Author],
  stories: [Story],
  first: Tag,
  second: Tag,
) -> Bool {
  @both == among.count(author => author.supports(stories, first, second))
    and @both + @only_first == among.count(author => author.counts_for(stories, first, second))
    and @both + @only_second == among.count(author => author.counts_for(stories, second, first))
}

pub fn Overlap.swapped(self) -> Overlap {
  Overlap { both: @both, only_first: @only_second, only_second: @only_first }
}

// The overlap that two tags would have if no author had used both.
fn Overlap.apart(first: [FirstUse], second: [FirstUse]) -> Overlap {
  Overlap { both: 0, only_first: first.size, only_second: second.size }
}

// Corrects `apart` for an author who has used both tags, and so was counted twice.
fn Overlap.count_once(edit self, first: FirstUse, second: FirstUse) {
  if first.story == second.story { @both += 1 }
  if first.story >= second.story { @only_first -= 1 }
  if second.story >= first.story { @only_second -= 1 }
}

// One author, with an entry for each tag that they've used, and their first story in each fandom.
type Voice { author: Author, uses: List<FirstUse>, debuts: Map<Size, Size> }

// The first story on which a voice used a tag.
type FirstUse { voice: Size, tag: Tag, story: Size }

// Who wrote a story, and its position.
type Work { author: Author, story: Size }
Work is Ordered

// A count for each fandom. It's 0 for those that aren't listed.
type Counts = Map<Size, Int>

fn count_in(counts: Counts, fandom: Size) -> Int { counts.get(fandom) else 0 }

pub type Observations {
  voices: List<Voice>,
  uses_by_tag: List<List<FirstUse>>,
  pub readonly authors_by_fandom: Map<Size, Int>,
  pub readonly stories: [Story],
}
  claim are_voices_of(@voices, @stories)
  claim every number, voice in @voices { voice.has_its_uses(number, @stories) }
  claim every voice in @voices { are_debuts_of(voice.debuts, voice.author, @stories) }
  claim every tag, uses in @uses_by_tag { are_uses_of(uses, tag, @voices, @stories) }
  claim every fandom: Size {
    count_in(@authors_by_fandom, fandom) == @voices.count(voice => voice.debuts.has(fandom))
  }

pub spec fn Observations.tag_count(self) -> Int { @uses_by_tag.size }

pub fn Observations.new(stories: [Story], tag_count: Size) -> Observations {
  claim result.stories == stories and result.tag_count() == tag_count

  var order = List.filled_by(stories.size, at => Work {
    author: Author { number: stories[at].author },
    story: at,
  })

  order.sort()
  groups = order.chunks_by(work => work.author)
  prove is_sorted_index(order, stories)
  proof one_group_each(order, stories)

  var voices = List<Voice>(), authors_by_fandom = Map<Size, Int>()
  var uses_by_tag = List.filled(tag_count, List<FirstUse>())
  for number, works in groups {
    invariant voices.size == number
    invariant every n, voice in voices { voice.author == groups[n][0].author }
    invariant every n, voice in voices { voice.has_its_uses(n, stories) }
    invariant every tag, uses in uses_by_tag { are_uses_of(uses, tag, voices, stories) }
    invariant every fandom: Size {
      count_in(authors_by_fandom, fandom) == voices.count(voice => voice.debuts.has(fandom))
    }

    author = works[0].author
    spec before = uses_by_tag
    voice = Voice(author, number, works, stories, edit uses_by_tag)
    prove every tag, uses in uses_by_tag { are_uses_of(uses, tag, voices + [voice], stories) } by {
      one_more_voice(before, uses_by_tag, tag, voices, voice, stories)
    }

    for fandom, _ in voice.debuts { authors_by_fandom.increment(fandom) }
    voices.push(voice)
  }

  prove are_voices_of(voices, stories)
  Observations { voices, uses_by_tag, authors_by_fandom, stories }
}

// Also adds the voice's uses to `uses_by_tag`.
fn Voice.new(
  author: Author,
  number: Size,
  works: [Work],
  stories: [Story],
  edit uses_by_tag: List<List<FirstUse>>,
) -> Voice {
  proved require are_works_of(works, author, stories)
  proved require every uses in uses_by_tag {
    every use in uses { use.voice < number }
  }

  claim result.author == author and result.has_its_uses(number, stories)
  claim are_debuts_of(result.debuts, author, stories)
  claim are_added(result.uses, old uses_by_tag, uses_by_tag)

  var uses = List<FirstUse>()
  for at, Work { story, .. } in works {
    invariant are_first_uses(uses, author, number, stories)
    invariant every work in works[..at] {
      every tag in stories[work.story].tags { has_tag(uses, tag) }
    }

    for tag in stories[story].tags {
      invariant are_added(uses, old uses_by_tag, uses_by_tag)

      if uses_by_tag[tag].last()?.voice == number { continue }

      // Their works are in order, and no earlier one had the tag.
      prove author.first_use(stories, tag) == story
      use = FirstUse { voice: number, tag, story }
      uses_by_tag[tag].push(use)
      uses.push(use)
    }
  }

  Voice { author, uses, debuts: debuts_in(works, stories) }
}

fn debuts_in(works: [Work], stories: [Story]) -> Map<Size, Size> {
  var debuts = Map<Size, Size>()
  for work in reverse works { debuts[stories[work.story].fandom] = work.story }
  debuts
}

// Returns how many different authors have used the tag.
pub fn Observations.authors_of(self, tag: Tag) -> Size {
  claim result == authors(@stories).count(author => author.first_use(@stories, tag) is not none)

  @uses_by_tag[tag].size
}

pub data Pair { first: Tag, second: Tag, overlap: Overlap }

// Whether its tags are two different ones that are observed together, with just this overlap.
pub spec fn Observations.has_pair(self, pair: Pair) -> Bool {
  pair.first != pair.second
    and max(pair.first, pair.second) < @tag_count()
    and pair.overlap.both > 0
    and pair.overlap.is_of(authors(@stories), @stories, pair.first, pair.second)
}

// Returns each pair that's observed together, if its overlap is wanted. The rarer tag comes first.
pub fn Observations.pairs(self, is_wanted: pure fn(Overlap) -> Bool) -> List<Pair> {
  claim every pair in result {
    pair.overlap.is_of(authors(@stories), @stories, pair.first, pair.second)
  }

  claim every pair: Pair {
    if @has_pair(pair) and @is_rarer(pair.first, pair.second) and is_wanted(pair.overlap) {
      result.has(pair)
    }
  }

  var wanted = List<Pair>(), overlaps: List<Overlap?> = List.filled(@uses_by_tag.size, none)
  for first in 0..@uses_by_tag.size {
    invariant every pair: Pair {
      if pair.first < first
          and @has_pair(pair)
          and @is_rarer(pair.first, pair.second)
          and is_wanted(pair.overlap) {
        wanted.has(pair)
      }
    }

    partners = @pairs_from(first, edit overlaps)
    prove every pair: Pair {
      if pair.first == first and @has_pair(pair) and @is_rarer(first, pair.second) {
        partners.has((pair.second, pair.overlap))
      }
    }

    for at, (second, overlap) in partners {
      invariant every pair: Pair {
        if pair.first == first
            and partners[..at].has((pair.second, pair.overlap))
            and is_wanted(pair.overlap) {
          wanted.has(pair)
        }
      }

      if is_wanted(overlap) { wanted.push(Pair { first, second, overlap }) }
    }
  }

  wanted
}

// Ties go to the tag with the lower number.
pub fn Observations.is_rarer(self, tag: Tag, other: Tag) -> Bool {
  (@uses_by_tag[tag].size, tag) < (@uses_by_tag[other].size, other)
}

// Returns each commoner tag that's observed with `first`. `overlaps` is just room to work in.
fn Observations.pairs_from(
  self,
  first: Tag,
  edit overlaps: List<Overlap?>,
) -> List<(Tag, Overlap)> {
  proved require overlaps.size == @uses_by_tag.size, first < overlaps.size
  proved require every overlap in overlaps { overlap is none }
  claim overlaps == old overlaps
  claim every (second, overlap) in result {
    overlap.both > 0 and overlap.is_of(authors(@stories), @stories, first, second)
  }

  // No pair is repeated or left out.
  claim result.all_distinct(pair => pair.0)
  claim every second in 0..overlaps.size {
    if @is_rarer(first, second)
        and any author in authors(@stories) { author.supports(@stories, first, second) } {
      any pair in result { pair.0 == second }
    }
  }

  first_uses = @uses_by_tag[first]
  var partners = List<Tag>()
  for at, use in first_uses {
    invariant every second, overlap in overlaps { @has_counted(overlap, at, first, second) }

    spec before = overlaps
    @count_voice(first, use, edit overlaps, edit partners)
    prove every second, overlap in overlaps { @has_counted(overlap, at + 1, first, second) } by {
      one_more_use(self, before[second], overlap, at, first, second)
    }
  }

  spec counted = overlaps
  prove every second, overlap in counted { @is_final(overlap, first, second) } by {
    all_are_counted(self, overlap, first, second)
  }

  take_pairs(partners, edit overlaps)
}

// Counts the voice that made this use of `first` once with each commoner tag that it has used.
fn Observations.count_voice(
  self,
  first: Tag,
  use: FirstUse,
  edit overlaps: List<Overlap?>,
  edit partners: List<Tag>,
) {
  proved require overlaps.size == @uses_by_tag.size,
    first < overlaps.size,
    are_partners(partners, overlaps)
  claim overlaps.size == @uses_by_tag.size and are_partners(partners, overlaps)
  claim every second, overlap in overlaps {
    @is_step((old overlaps)[second], overlap, use, first, second)
  }

  others = @voices[use.voice].uses
  for at, other in others {
    invariant every second, overlap in overlaps {
      if has_tag(others[..at], second) {
        @is_step((old overlaps)[second], overlap, use, first, second)
      } else {
        overlap == (old overlaps)[second]
      }
    }

    if not @is_rarer(first, other.tag) { continue }
    if overlaps[other.tag] is none { partners.push(other.tag) }
    var overlap =
      overlaps[other.tag] else Overlap.apart(@uses_by_tag[first], @uses_by_tag[other.tag])
    overlap.count_once(use, other)
    overlaps[other.tag] = overlap
  }
}

// Empties `overlaps`, and returns those in which some observation has both tags.
fn take_pairs(partners: [Tag], edit overlaps: List<Overlap?>) -> List<(Tag, Overlap)> {
  proved require are_partners(partners, overlaps)
  claim overlaps.size == (old overlaps).size and every overlap in overlaps { overlap is none }
  claim result.all_distinct(pair => pair.0)
  claim every (tag, overlap) in result {
    tag < overlaps.size and (old overlaps)[tag] == overlap and overlap.both > 0
  }

  claim every tag, slot in old overlaps {
    if slot is some(overlap) and overlap.both > 0 {
      any pair in result { pair.0 == tag }
    }
  }

  var pairs = List<(Tag, Overlap)>()
  for at, partner in partners {
    invariant every tag, slot in overlaps {
      slot == if partners[..at].has(tag) { none } else { (old overlaps)[tag] }
    }

    invariant every (tag, taken) in pairs {
      partners[..at].has(tag)
        and tag < overlaps.size
        and (old overlaps)[tag] == taken
        and taken.both > 0
    }

    overlap = overlaps[partner].take() else panic("a partner has an overlap")
    if overlap.both > 0 { pairs.push((partner, overlap)) }
  }

  pairs
}

// Whether these are the fandom's margins, among the stories that remain for the pair.
spec fn are_margins_of(
  margins: Margins,
  fandom: Size,
  stories: [Story],
  first: Tag,
  second: Tag,
) -> Bool {
  margins.authors == size_of(stories, fandom, first, second)
    and margins.with_first == uses_in(stories, fandom, first, second)
    and margins.with_second == uses_in(stories, fandom, second, first)
}

// How many authors have a story in the fandom that remains for the pair.
spec fn size_of(stories: [Story], fandom: Size, a: Tag, b: Tag) -> Int {
  authors(stories).count(author => author.remains_in(stories, fandom, a, b))
}

// How many of the pair's observations in the fandom have `tag`.
spec fn uses_in(stories: [Story], fandom: Size, tag: Tag, other: Tag) -> Int {
  authors(stories).count(author => author.counts_in(stories, fandom, tag, other))
}

// Whether these are the numbers and margins of the fandoms in which both tags are observed.
spec fn are_all_margins(
  all: [Margins],
  numbers: [Size],
  stories: [Story],
  first: Tag,
  second: Tag,
) -> Bool {
  all.size == numbers.size
    and numbers.all_distinct(fandom => fandom)
    and (every at, margins in all { are_margins_of(margins, numbers[at], stories, first, second) })
    and (every fandom: Size {
      numbers.has(fandom)
        == (uses_in(stories, fandom, first, second) > 0
          and uses_in(stories, fandom, second, first) > 0)
    })
}

spec data Fandoms { numbers: List<Size> }

pub spec fn is_breakdown(all: [Margins], stories: [Story], first: Tag, second: Tag) -> Bool {
  any fandoms: Fandoms {
    are_all_margins(all, fandoms.numbers, stories, first, second)
  }
}

// The fandoms in which a tag is observed, as they'd be if it were in a pair by itself. A common tag
// can be in thousands of pairs, and this saves going through all of its authors for each.
pub type Baseline {
  pub readonly tag: Tag,
  uses: Counts,
  absent: Counts,  // The authors whose stories in the fandom are all set aside.
}

pub fn Observations.baseline(self, tag: Tag) -> Baseline {
  claim result.tag == tag and @has_baseline(result)

  var uses: Counts = Map(), absent: Counts = Map()
  for use in @uses_by_tag[tag] { uses.increment(@stories[use.story].fandom) }
  for use in @uses_by_tag[tag] {
    @voices[use.voice].count_debuts(use.story, @stories.size, uses, edit absent)
  }

  Baseline { tag, uses, absent }
}

pub spec fn Observations.has_baseline(self, baseline: Baseline) -> Bool {
  Baseline { tag, uses, absent } = baseline
  every fandom: Size {
    count_in(uses, fandom) == uses_in(@stories, fandom, tag, tag)
      and if uses.has(fandom) {
        count_in(@authors_by_fandom, fandom) - count_in(absent, fandom)
          == size_of(@stories, fandom, tag, tag)
      }
  }
}

// Returns the margins of each fandom in which both tags are observed. It only goes through the
// first tag's authors, so that should be the rarer.
pub fn Observations.compare(self, first: Tag, second: Baseline) -> List<Margins> {
  proved require @has_baseline(second)
  claim is_breakdown(result, @stories, first, second.tag)

  first_uses = @uses_by_tag[first]
  var uses: Counts = Map()
  for use in first_uses {
    if use.story <= @cutoff(use.voice, second.tag) { uses.increment(@stories[use.story].fandom) }
  }

  // An author who used the first tag earlier has more set aside than the baseline allows for.
  var lost_uses: Counts = Map(), absent: Counts = Map()
  for use in first_uses {
    cutoff = @cutoff(use.voice, second.tag)
    if use.story >= cutoff { continue }
    if @stories.get(cutoff) is some(story) { lost_uses.increment(story.fandom) }
    @voices[use.voice].count_debuts(use.story, cutoff, uses, edit absent)
  }

  uses.keys()
    .sorted()
    .filter(fandom => count_in(second.uses, fandom) > count_in(lost_uses, fandom))
    .map(fandom => Margins {
      authors: @authors_by_fandom[fandom]
        - count_in(second.absent, fandom)
        - count_in(absent, fandom),
      with_first: uses[fandom],
      with_second: second.uses[fandom] - count_in(lost_uses, fandom),
    })
}

// Returns the voice's first story that has the tag, or else the end of the archive.
fn Observations.cutoff(self, voice: Size, tag: Tag) -> Size {
  find_voice(@uses_by_tag[tag], voice)?.story else @stories.size
}

// Adds 1 for each wanted fandom in which the author's debut is after `start`, and not after `end`.
fn Voice.count_debuts(self, start: Size, end: Size, wanted: Counts, edit counts: Counts) {
  // Either can have thousands of fandoms, so this goes through the one that has fewer.
  if @debuts.size <= wanted.size {
    for fandom, debut in @debuts {
      if start < debut <= end and wanted.has(fandom) { counts.increment(fandom) }
    }
  } else {
    for fandom, _ in wanted {
      if @debuts.get(fandom) is some(debut) and start < debut <= end { counts.increment(fandom) }
    }
  }
}

fn find_voice(uses: [FirstUse], voice: Size) -> FirstUse? {
  claim if result is some(use) { use.voice == voice and uses.has(use) }
  claim if result is none and are_in_voice_order(uses) {
    every use in uses { use.voice != voice }
  }

  found = try uses.get(uses.partition_point(use => use.voice < voice))
  if found.voice == voice { found } else { none }
}
