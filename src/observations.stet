// Counts how tags occur together, with one observation for each author in the whole archive.
//
// An author's observation of a pair is their first story that has either tag, and their later
// stories are set aside. Taking their best story, or pooling their tags, would give a prolific
// author many tries at a coincidence.
part proofs/observations

import ./archive { Story, Tag }
import ./chance { Margins }
import ./counting { Author, authors }

// How many observations have both tags, or just one. The rest have neither.
pub data Overlap { both: Size, only_first: Size, only_second: Size }

pub fn Overlap.with_first(self) -> Int { @both + @only_first }
pub fn Overlap.with_second(self) -> Int { @both + @only_second }

// Whether this is the overlap in these authors' observations, of which each has at most one.
pub spec fn Overlap.is_of(
  self,
  among: [Author],
  stories: [Story],
  first: Tag,
  second: Tag,
) -> Bool {
  @both == among.count(author => author.supports(stories, first, second))
    and @both + @only_first == among.count(author => author.counts_for(stories, first, second))
    and @both + @only_second == among.count(author => author.counts_for(stories, second, first))
}

pub fn Overlap.swapped(self) -> Overlap {
  Overlap { both: @both, only_first: @only_second, only_second: @only_first }
}

// One author, with their first story in each of their fandoms.
type Voice { author: Author, debuts: Map<Size, Size> }

// The first story on which a voice used a tag.
type FirstUse { voice: Size, story: Size }

// Who wrote a story, and its position.
type Work { author: Author, story: Size }
Work is Ordered

// A count for each fandom, or each tag. It's 0 for those that aren't listed.
type Counts = Map<Size, Int>

fn count_in(counts: Counts, key: Size) -> Int { counts.get(key) else 0 }

fn add_one(edit counts: Counts, key: Size) {
  claim every each: Size {
    counts.get(each)
      == if each == key { count_in(old counts, key) + 1 } else { (old counts).get(each) }
  }

  counts.get_or_insert(key, 0) += 1
}

pub type Observations {
  voices: List<Voice>,
  uses_by_tag: List<List<FirstUse>>,
  new_tags_by_story: List<List<Tag>>,              // The tags that its author hadn't used before.
  pub readonly authors_by_fandom: Map<Size, Int>,  // With no stories set aside.
  pub readonly stories: [Story],
}
  claim are_voices_of(@voices, @stories)
  claim every voice in @voices { are_debuts_of(voice.debuts, voice.author, @stories) }
  claim every tag, uses in @uses_by_tag { are_uses_of(uses, tag, @voices, @stories) }
  claim @new_tags_by_story.size == @stories.size
  claim every at, tags in @new_tags_by_story { are_new_tags(tags, at, @stories) }
  claim every fandom: Size {
    count_in(@authors_by_fandom, fandom) == @voices.count(voice => voice.debuts.has(fandom))
  }

pub spec fn Observations.tag_count(self) -> Int { @uses_by_tag.size }

pub fn Observations.new(stories: [Story], tag_count: Size) -> Observations {
  claim result.stories == stories and result.tag_count() == tag_count

  var order = List.filled_by(stories.size, at => Work {
    author: Author { number: stories[at].author },
    story: at,
  })

  order.sort()
  groups = order.chunks_by(work => work.author)
  prove is_sorted_index(order, stories)
  proof one_group_each(order, stories)

  var voices = List<Voice>(), authors_by_fandom = Map<Size, Int>()
  var uses_by_tag = List.filled(tag_count, List<FirstUse>())
  var new_tags_by_story = List.filled(stories.size, List<Tag>())
  for number, works in groups {
    invariant voices.size == number
    invariant every n, voice in voices { voice.author == groups[n][0].author }
    invariant every voice in voices { are_debuts_of(voice.debuts, voice.author, stories) }
    invariant new_tags_by_story.size == stories.size
    invariant every voice in voices {
      every at, tags in new_tags_by_story {
        if voice.author.wrote(stories[at]) { are_new_tags(tags, at, stories) }
      }
    }

    invariant every tag, uses in uses_by_tag { are_uses_of(uses, tag, voices, stories) }
    invariant every fandom: Size {
      count_in(authors_by_fandom, fandom) == voices.count(voice => voice.debuts.has(fandom))
    }

    voice = Voice(works, stories)
    spec before = uses_by_tag
    add_works(works, number, stories, edit uses_by_tag, edit new_tags_by_story)
    prove every tag, uses in uses_by_tag { are_uses_of(uses, tag, voices + [voice], stories) } by {
      one_more_voice(before[tag], uses, tag, voices, voice, stories)
    }

    voice.join_fandoms(edit authors_by_fandom)
    voices.push(voice)
  }

  prove are_voices_of(voices, stories)
  Observations { voices, uses_by_tag, new_tags_by_story, authors_by_fandom, stories }
}

// Records the first use of each tag in one voice's works.
fn add_works(
  works: [Work],
  voice: Size,
  stories: [Story],
  edit uses_by_tag: List<List<FirstUse>>,
  edit new_tags_by_story: List<List<Tag>>,
) {
  proved require works.size > 0, are_works_of(works, works[0].author, stories)
  proved require new_tags_by_story.size == stories.size
  proved require every uses in uses_by_tag {
    every use in uses { use.voice < voice }
  }

  spec author = works[0].author
  claim uses_by_tag.size == (old uses_by_tag).size and new_tags_by_story.size == stories.size
  claim every tag, uses in uses_by_tag {
    is_added((old uses_by_tag)[tag], uses, voice, author.first_use(stories, tag))
  }

  claim every at, tags in new_tags_by_story {
    if author.wrote(stories[at]) {
      are_new_tags(tags, at, stories)
    } else {
      tags == (old new_tags_by_story)[at]
    }
  }

  for done, Work { story, .. } in works {
    invariant every tag, uses in uses_by_tag {
      if author.first_use(stories, tag) is some(at) and done > 0 and at <= works[done - 1].story {
        is_added((old uses_by_tag)[tag], uses, voice, at)
      } else {
        uses == (old uses_by_tag)[tag]
      }
    }

    invariant every at, tags in new_tags_by_story {
      if author.wrote(stories[at]) and done > 0 and at <= works[done - 1].story {
        are_new_tags(tags, at, stories)
      } else {
        tags == (old new_tags_by_story)[at]
      }
    }

    use = FirstUse { voice, story }
    new_tags_by_story[story] = add_first_uses(use, stories[story].tags, edit uses_by_tag)
  }
}

// Adds the use to each of these tags that its voice hasn't used yet, and returns those tags.
fn add_first_uses(use: FirstUse, tags: [Tag], edit uses_by_tag: List<List<FirstUse>>) -> List<Tag> {
  claim uses_by_tag.size == (old uses_by_tag).size and result.all_distinct(tag => tag)
  claim every tag in tags { tag < uses_by_tag.size }
  claim every tag: Tag {
    result.has(tag)
      == (tags.has(tag)
        and tag < uses_by_tag.size
        and (old uses_by_tag)[tag].last()?.voice != use.voice)
  }

  claim every tag, uses in uses_by_tag {
    uses == if result.has(tag) { (old uses_by_tag)[tag] + [use] } else { (old uses_by_tag)[tag] }
  }

  var added = List<Tag>()
  added.reserve(tags.size)
  for tag in tags {
    invariant every each, uses in uses_by_tag {
      uses
        == if added.has(each) { (old uses_by_tag)[each] + [use] } else { (old uses_by_tag)[each] }
    }

    if uses_by_tag[tag].last()?.voice == use.voice { continue }
    uses_by_tag[tag].push(use)
    added.push(tag)
  }

  added
}

fn Voice.new(works: [Work], stories: [Story]) -> Voice {
  proved require works.size > 0, are_works_of(works, works[0].author, stories)
  claim result.author == works[0].author and are_debuts_of(result.debuts, result.author, stories)

  author = works[0].author
  var debuts = Map<Size, Size>()
  for done, work in works {
    invariant every fandom, debut in debuts { author.debut(stories, fandom) == debut }
    invariant every earlier in works[..done] { debuts.has(stories[earlier.story].fandom) }

    fandom = stories[work.story].fandom
    if debuts.has(fandom) { continue }
    debuts[fandom] = work.story
  }

  Voice { author, debuts }
}

fn Voice.join_fandoms(self, edit sizes: Counts) {
  claim every fandom: Size {
    count_in(sizes, fandom) == count_in(old sizes, fandom) + Int(@debuts.has(fandom))
  }

  for fandom, _ in @debuts {
    invariant every each: Size {
      count_in(sizes, each)
        == count_in(old sizes, each) + Int(@debuts.has(each) and not _rest.has(each))
    }

    add_one(edit sizes, fandom)
  }
}

// Returns how many different authors have used the tag.
pub fn Observations.authors_of(self, tag: Tag) -> Size {
  claim result == authors(@stories).count(author => author.first_use(@stories, tag) is not none)

  uses = @uses_by_tag[tag]
  proof one_use_each(self, tag)
  uses.size
}

pub data Pair { first: Tag, second: Tag, overlap: Overlap }

// Whether its tags are two different ones that are observed together, with just this overlap.
pub spec fn Observations.has_pair(self, pair: Pair) -> Bool {
  pair.first != pair.second
    and max(pair.first, pair.second) < @tag_count()
    and pair.overlap.both > 0
    and pair.overlap.is_of(authors(@stories), @stories, pair.first, pair.second)
}

// Returns each pair that's observed together, if its overlap is wanted. The rarer tag comes first,
// and pairs that share their second tag are next to each other.
pub fn Observations.pairs(self, is_wanted: pure fn(Overlap) -> Bool) -> List<Pair> {
  proved require prefers_agreement(is_wanted)
  claim every pair in result { @has_pair(pair) }
  claim every pair: Pair {
    if @has_pair(pair) and @is_rarer(pair.first, pair.second) and is_wanted(pair.overlap) {
      result.has(pair)
    }
  }

  var wanted = List<Pair>()
  for second in 0..@uses_by_tag.size {
    invariant every pair in wanted { @has_pair(pair) }
    invariant every pair: Pair {
      if pair.second < second
          and @has_pair(pair)
          and @is_rarer(pair.first, pair.second)
          and is_wanted(pair.overlap) {
        wanted.has(pair)
      }
    }

    second_stories = @first_stories(second)
    partners = @partners(second)
    spec before = wanted
    for first, both in partners {
      invariant every pair in wanted { @has_pair(pair) }
      invariant every pair in before { wanted.has(pair) }
      invariant every pair: Pair {
        if pair.second == second
            and partners.has(pair.first)
            and not _rest.has(pair.first)
            and @has_pair(pair)
            and is_wanted(pair.overlap) {
          wanted.has(pair)
        }
      }

      proof strays_add_up(self, first, second, second_stories)
      if wanted_overlap(@uses_by_tag[first], second_stories, both, is_wanted) is some(overlap) {
        wanted.push(Pair { first, second, overlap })
      }
    }
  }

  wanted
}

// Whether an overlap that's wanted still is with fewer observations that have just one tag.
pub spec fn prefers_agreement(is_wanted: fn(Overlap) -> Bool) -> Bool {
  every more: Overlap, fewer: Overlap {
    if is_wanted(more)
        and fewer.both == more.both
        and fewer.only_first <= more.only_first
        and fewer.only_second <= more.only_second {
      is_wanted(fewer)
    }
  }
}

// Ties go to the tag with the lower number.
pub fn Observations.is_rarer(self, tag: Tag, other: Tag) -> Bool {
  (@uses_by_tag[tag].size, tag) < (@uses_by_tag[other].size, other)
}

// Returns each rarer tag that's observed with this one, and how many observations have both.
fn Observations.partners(self, tag: Tag) -> Counts {
  proved require tag < @tag_count()
  claim every other, both in result { other < @tag_count() and @is_rarer(other, tag) and both > 0 }
  claim every other in 0..@tag_count() {
    if @is_rarer(other, tag) {
      count_in(result, other)
        == authors(@stories).count(author => author.supports(@stories, other, tag))
    }
  }

  // Gathering them first lets the processor fetch many stories at once.
  uses = @uses_by_tag[tag]
  var others = List<Tag>(), together: Counts = Map()
  for done, use in uses {
    invariant every other: Tag {
      others.count_of(other) == uses[..done].count(each => @also_used(each, other) == each.story)
    }

    prove every other: Tag {
      @new_tags_by_story[use.story].count_of(other) == Int(@also_used(use, other) == use.story)
    } by {
      new_once(self, tag, use, other)
    }

    others.extend(@new_tags_by_story[use.story])
  }

  for done, other in others {
    invariant every each, both in together {
      each < @tag_count() and @is_rarer(each, tag) and both > 0
    }

    invariant every each in 0..@tag_count() {
      if @is_rarer(each, tag) { count_in(together, each) == others[..done].count_of(each) }
    }

    if @is_rarer(other, tag) { add_one(edit together, other) }
  }

  prove every other: Tag {
    others.count_of(other)
      == authors(@stories).count(author => author.supports(@stories, other, tag))
  } by {
    uses_count_authors(
      self,
      tag,
      use => @also_used(use, other) == use.story,
      author => author.supports(@stories, other, tag),
    )
  }

  together
}

// For each voice that has used some tag, its first story with it.
type FirstStories = Map<Size, Size>

fn Observations.first_stories(self, tag: Tag) -> FirstStories {
  claim @are_first_stories(result, tag)

  uses = @uses_by_tag[tag]
  var stories: FirstStories = Map()
  for done, use in uses {
    invariant stories.size == done
    invariant every each in uses[..done] { stories.get(each.voice) == each.story }
    invariant every voice, _ in stories {
      any each in uses[..done] { each.voice == voice }
    }

    stories[use.voice] = use.story
  }

  stories
}

// Whether its voice hadn't used the other tag by then, even on the same story.
fn FirstUse.is_ahead_of(self, other: FirstStories) -> Bool {
  other.get(@voice) is not some(story) or @story < story
}

// Whether its voice had used the other tag on an earlier story.
fn FirstUse.is_behind(self, other: FirstStories) -> Bool {
  other.get(@voice) is some(story) and story < @story
}

// Returns the pair's overlap, given how many observations have both tags, if it's wanted. Nearly
// all pairs are unrelated, and are given up after a few of the first tag's authors.
fn wanted_overlap(
  first: [FirstUse],
  second: FirstStories,
  both: Size,
  is_wanted: pure fn(Overlap) -> Bool,
) -> Overlap? {
  proved require prefers_agreement(is_wanted)
  claim if result is some(overlap) {
    overlap.both == both and overlap.has_strays(first, first.size, second)
  }

  claim every overlap: Overlap {
    if overlap.both == both
        and overlap.has_strays(first, first.size, second)
        and is_wanted(overlap) {
      result == overlap
    }
  }

  // The counts start as low as they could be, which is if each use of the first tag has the second.
  var overlap = Overlap { both, only_first: 0, only_second: second.size - first.size }
  for done, use in first {
    invariant overlap.both == both and overlap.has_strays(first[..done], first.size, second)

    if not is_wanted(overlap) { return none }
    if use.is_ahead_of(second) { overlap.only_first += 1 }
    if use.is_behind(second) or not second.has(use.voice) { overlap.only_second += 1 }
  }

  if is_wanted(overlap) { overlap } else { none }
}

// Whether these are the fandom's margins, among the stories that remain for the pair.
spec fn are_margins_of(
  margins: Margins,
  fandom: Size,
  stories: [Story],
  first: Tag,
  second: Tag,
) -> Bool {
  margins.authors == size_of(stories, fandom, first, second)
    and margins.with_first == uses_in(stories, fandom, first, second)
    and margins.with_second == uses_in(stories, fandom, second, first)
}

// How many authors have a story in the fandom that remains for the pair.
spec fn size_of(stories: [Story], fandom: Size, a: Tag, b: Tag) -> Int {
  authors(stories).count(author => author.remains_in(stories, fandom, a, b))
}

// How many of the pair's observations in the fandom have `tag`.
spec fn uses_in(stories: [Story], fandom: Size, tag: Tag, other: Tag) -> Int {
  authors(stories).count(author => author.counts_in(stories, fandom, tag, other))
}

// Whether these are the numbers and margins of the fandoms in which both tags are observed.
spec fn are_all_margins(
  all: [Margins],
  numbers: [Size],
  stories: [Story],
  first: Tag,
  second: Tag,
) -> Bool {
  all.size == numbers.size
    and numbers.all_distinct(fandom => fandom)
    and (every at, margins in all { are_margins_of(margins, numbers[at], stories, first, second) })
    and (every fandom: Size {
      numbers.has(fandom)
        == (uses_in(stories, fandom, first, second) > 0
          and uses_in(stories, fandom, second, first) > 0)
    })
}

spec data Fandoms { numbers: List<Size> }

pub spec fn is_breakdown(all: [Margins], stories: [Story], first: Tag, second: Tag) -> Bool {
  any fandoms: Fandoms {
    are_all_margins(all, fandoms.numbers, stories, first, second)
  }
}

// The fandoms in which a tag is observed, as they'd be if it were in a pair by itself. A common tag
// can be in thousands of pairs, and this saves going through all of its authors for each.
pub type Baseline {
  pub readonly tag: Tag,
  first_stories: FirstStories,
  uses: Counts,
  absent: Counts,  // The authors whose stories in the fandom are all set aside.
}

pub fn Observations.baseline(self, tag: Tag) -> Baseline {
  claim result.tag == tag and @has_baseline(result)

  first_stories = @first_stories(tag)
  uses = @uses_by_fandom(tag, first_stories)
  absent = @absent_by_fandom(tag, Map(), uses)
  prove every fandom: Size {
    count_in(uses, fandom) == uses_in(@stories, fandom, tag, tag)
  } by {
    uses_add_up(self, fandom, tag, tag, first_stories)
  }

  prove every fandom, _ in uses {
    count_in(@authors_by_fandom, fandom) - count_in(absent, fandom)
      == size_of(@stories, fandom, tag, tag)
  } by {
    size_alone(self, fandom, tag, Map())
  }

  Baseline { tag, first_stories, uses, absent }
}

pub spec fn Observations.has_baseline(self, baseline: Baseline) -> Bool {
  Baseline { tag, first_stories, uses, absent } = baseline
  @are_first_stories(first_stories, tag)
    and (every fandom: Size {
      count_in(uses, fandom) == uses_in(@stories, fandom, tag, tag)
    })
    and (every fandom, _ in uses {
      count_in(@authors_by_fandom, fandom) - count_in(absent, fandom)
        == size_of(@stories, fandom, tag, tag)
    })
}

// Returns the margins of each fandom in which both tags are observed. It only goes through the
// first tag's authors, so that should be the rarer.
pub fn Observations.compare(self, first: Tag, second: Baseline) -> List<Margins> {
  proved require @has_baseline(second)
  claim is_breakdown(result, @stories, first, second.tag)

  uses = @uses_by_fandom(first, second.first_stories)

  // An author who used the first tag earlier has more set aside than the baseline allows for.
  lost = @lost_by_fandom(first, second.first_stories)
  absent = @absent_by_fandom(first, second.first_stories, uses)
  prove every fandom: Size {
    count_in(uses, fandom) == uses_in(@stories, fandom, first, second.tag)
      and count_in(second.uses, fandom) - count_in(lost, fandom)
        == uses_in(@stories, fandom, second.tag, first)
  } by {
    uses_add_up(self, fandom, first, second.tag, second.first_stories)
  }

  fandoms = uses.keys().sorted()
  prove fandoms.all_distinct(fandom => fandom)
  prove every fandom: Size { fandoms.has(fandom) == uses.has(fandom) }
  spec var numbers = List<Size>()
  var all = List<Margins>()
  for done, fandom in fandoms {
    invariant all.size == numbers.size and numbers.all_distinct(number => number)
    invariant every at, margins in all {
      are_margins_of(margins, numbers[at], @stories, first, second.tag)
    }

    invariant every number: Size {
      numbers.has(number)
        == (fandoms[..done].has(number) and uses_in(@stories, number, second.tag, first) > 0)
    }

    with_second = count_in(second.uses, fandom) - count_in(lost, fandom)
    if with_second == 0 { continue }

    set_aside = count_in(second.absent, fandom) + count_in(absent, fandom)
    margins = Margins {
      authors: @authors_by_fandom[fandom] - set_aside,
      with_first: uses[fandom],
      with_second,
    }

    prove second.uses.has(fandom)
    prove are_margins_of(margins, fandom, @stories, first, second.tag) by {
      size_in_pair(self, fandom, first, second.tag, second.first_stories)
    }

    all.push(margins)
    spec numbers = numbers + [fandom]
  }

  prove are_all_margins(all, numbers, @stories, first, second.tag)
  all
}

// Counts the tag's first uses in each fandom, except by authors who had already used the other tag.
fn Observations.uses_by_fandom(self, tag: Tag, other: FirstStories) -> Counts {
  claim tag < @tag_count() and every _, count in result { count > 0 }
  claim every fandom: Size {
    count_in(result, fandom)
      == @uses_of(tag).count(use => not use.is_behind(other) and @is_in(use.story, fandom))
  }

  var counts: Counts = Map()
  for done, use in @uses_by_tag[tag] {
    invariant every fandom: Size {
      count_in(counts, fandom) == @uses_of(tag)[..done]
        .count(each => not each.is_behind(other) and @is_in(each.story, fandom))
    }

    if not use.is_behind(other) { add_one(edit counts, @stories[use.story].fandom) }
  }

  counts
}

// Counts the other tag's first uses in each fandom by authors who had already used this tag.
fn Observations.lost_by_fandom(self, tag: Tag, other: FirstStories) -> Counts {
  claim every fandom: Size {
    count_in(result, fandom) == @uses_of(tag).count(use => @displaces(use, other, fandom))
  }

  var counts: Counts = Map()
  for done, use in @uses_by_tag[tag] {
    invariant every fandom: Size {
      count_in(counts, fandom)
        == @uses_of(tag)[..done].count(each => @displaces(each, other, fandom))
    }

    if other.get(use.voice) is some(story) and use.story < story {
      add_one(edit counts, @stories[story].fandom)
    }
  }

  counts
}

// Counts the authors who came to each wanted fandom after they used this tag, but not the other.
fn Observations.absent_by_fandom(self, tag: Tag, other: FirstStories, wanted: Counts) -> Counts {
  claim every fandom, _ in wanted {
    count_in(result, fandom) == @uses_of(tag).count(use => @keeps_out(use, other, fandom))
  }

  var counts: Counts = Map()
  for done, use in @uses_by_tag[tag] {
    invariant every fandom, _ in wanted {
      count_in(counts, fandom)
        == @uses_of(tag)[..done].count(each => @keeps_out(each, other, fandom))
    }

    end = other.get(use.voice) else @stories.size
    if use.story < end {
      @voices[use.voice].count_debuts(use.story, end, wanted, edit counts)
    }
  }

  counts
}

// Adds 1 for each wanted fandom in which the author's debut is after `start`, and not after `end`.
fn Voice.count_debuts(self, start: Size, end: Size, wanted: Counts, edit counts: Counts) {
  claim every fandom, _ in wanted {
    count_in(counts, fandom) == count_in(old counts, fandom) + Int(@arrives(fandom, start, end))
  }

  // Either can have thousands of fandoms, so this goes through the one that has fewer.
  if @debuts.size <= wanted.size {
    for fandom, debut in @debuts {
      invariant every each: Size {
        if wanted.has(each) {
          count_in(counts, each)
            == count_in(old counts, each) + Int(@arrives(each, start, end) and not _rest.has(each))
        }
      }

      if start < debut <= end and wanted.has(fandom) { add_one(edit counts, fandom) }
    }
  } else {
    for fandom, _ in wanted {
      invariant every each: Size {
        if wanted.has(each) {
          count_in(counts, each)
            == count_in(old counts, each) + Int(@arrives(each, start, end) and not _rest.has(each))
        }
      }

      if @debuts.get(fandom) is some(debut) and start < debut <= end {
        add_one(edit counts, fandom)
      }
    }
  }
}
