// Counts how tags occur together, with one observation for each author in each fandom.
//
// An author's observation of a pair is their first story in the fandom that has either tag. Taking
// their best story, or pooling their tags, would give a prolific author many tries at a
// coincidence.
part proofs/observations

import ./archive { Story, Tag }
import ./chance { Margins }
import ./counting { Member, members, members_in }

// How many observations have both tags, or just one. The rest have neither.
pub data Overlap { both: Size, only_first: Size, only_second: Size }

pub fn Overlap.with_first(self) -> Int { @both + @only_first }
pub fn Overlap.with_second(self) -> Int { @both + @only_second }

// Whether this is the overlap in these members' observations, of which each has at most one.
pub spec fn Overlap.is_of(
  self,
  among: [Member],
  stories: [Story],
  first: Tag,
  second: Tag,
) -> Bool {
  @both == among.count(member => member.supports(stories, first, second))
    and @both + @only_first == among.count(member => member.counts_for(stories, first, second))
    and @both + @only_second == among.count(member => member.counts_for(stories, second, first))
}

pub fn Overlap.swapped(self) -> Overlap {
  Overlap { both: @both, only_first: @only_second, only_second: @only_first }
}

// The overlap that two tags would have if no author had used both.
fn Overlap.apart(first: [FirstUse], second: [FirstUse]) -> Overlap {
  Overlap { both: 0, only_first: first.size, only_second: second.size }
}

// Corrects `apart` for an author who has used both tags, and so was counted twice.
fn Overlap.count_once(edit self, first: FirstUse, second: FirstUse) {
  if first.story == second.story { @both += 1 }
  if first.story >= second.story { @only_first -= 1 }
  if second.story >= first.story { @only_second -= 1 }
}

// One author in one fandom, with an entry for each tag that they've used there.
type Voice { member: Member, uses: List<FirstUse> }

// The first story on which a voice used a tag.
type FirstUse { voice: Size, tag: Tag, story: Size }

// Who wrote a story, and its position.
type Work { member: Member, story: Size }
Work is Ordered

pub type Observations {
  voices: List<Voice>,
  uses_by_tag: List<List<FirstUse>>,
  pub readonly authors_by_fandom: Map<Size, Int>,
  pub readonly stories: ProofOnly<List<Story>>,
}
  claim are_voices_of(@voices, @stories)
  claim every number, voice in @voices { voice.has_its_uses(number, @stories) }
  claim every tag, uses in @uses_by_tag { are_uses_of(uses, tag, @voices, @stories) }
  claim every fandom: Size {
    (@authors_by_fandom.get(fandom) else 0) == members_in(@stories, fandom).size
  }

pub spec fn Observations.tag_count(self) -> Int { @uses_by_tag.size }

pub fn Observations.new(stories: [Story], tag_count: Size) -> Observations {
  claim result.stories == stories and result.tag_count() == tag_count

  var order = List.filled_by(stories.size, at => Work {
    member: Member { fandom: stories[at].fandom, author: stories[at].author },
    story: at,
  })

  order.sort()
  groups = order.chunks_by(work => work.member)
  prove is_sorted_index(order, stories)
  proof one_group_each(order, stories)

  var voices = List<Voice>(), authors_by_fandom = Map<Size, Int>()
  var uses_by_tag = List.filled(tag_count, List<FirstUse>())
  for number, works in groups {
    invariant voices.size == number
    invariant every n, voice in voices { voice.member == groups[n][0].member }
    invariant every n, voice in voices { voice.has_its_uses(n, stories) }
    invariant every tag, uses in uses_by_tag { are_uses_of(uses, tag, voices, stories) }
    invariant every fandom: Size {
      (authors_by_fandom.get(fandom) else 0) == voices.count(voice => voice.member.fandom == fandom)
    }

    member = works[0].member
    spec before = uses_by_tag
    voice = Voice(member, number, works, stories, edit uses_by_tag)
    prove every tag, uses in uses_by_tag { are_uses_of(uses, tag, voices + [voice], stories) } by {
      one_more_voice(before, uses_by_tag, tag, voices, voice, stories)
    }

    voices.push(voice)
    authors_by_fandom.increment(member.fandom)
  }

  prove are_voices_of(voices, stories)
  prove every fandom: Size {
    voices.count(voice => voice.member.fandom == fandom) == members_in(stories, fandom).size
  } by {
    voices_count_members(voices, stories, fandom)
  }

  Observations { voices, uses_by_tag, authors_by_fandom, stories: proof_only(stories) }
}

// Also adds the voice's uses to `uses_by_tag`.
fn Voice.new(
  member: Member,
  number: Size,
  works: [Work],
  stories: [Story],
  edit uses_by_tag: List<List<FirstUse>>,
) -> Voice {
  proved require are_works_of(works, member, stories)
  proved require every uses in uses_by_tag {
    every use in uses { use.voice < number }
  }

  claim result.member == member and result.has_its_uses(number, stories)
  claim are_added(result.uses, old uses_by_tag, uses_by_tag)

  var uses = List<FirstUse>()
  for at, Work { story, .. } in works {
    invariant are_first_uses(uses, member, number, stories)
    invariant every work in works[..at] {
      every tag in stories[work.story].tags { has_tag(uses, tag) }
    }

    for tag in stories[story].tags {
      invariant are_added(uses, old uses_by_tag, uses_by_tag)

      if uses_by_tag[tag].last()?.voice == number { continue }

      // Their works are in order, and no earlier one had the tag.
      prove member.first_use(stories, tag) == story
      use = FirstUse { voice: number, tag, story }
      uses_by_tag[tag].push(use)
      uses.push(use)
    }
  }

  Voice { member, uses }
}

// Returns how many different authors have used the tag, in any fandom.
pub fn Observations.authors_of(self, tag: Tag) -> Size {
  spec users = members(@stories).filter(member => member.first_use(@stories, tag) is not none)
  claim result == counting.authors(users).size

  authors = Set.of(@uses_by_tag[tag].map(use => @voices[use.voice].member.author))
  proof lists_its_users(self, tag)
  prove every member in users { authors.has(member.author) }
  prove every use in @uses_by_tag[tag] { users.has(@member_of(use)) }
  proof lists.pair_off(authors.keys(), author => author, counting.authors(users))
  authors.size
}

pub data Pair { first: Tag, second: Tag, overlap: Overlap }

// Whether its tags are two different ones that are observed together, with just this overlap.
pub spec fn Observations.has_pair(self, pair: Pair) -> Bool {
  pair.first != pair.second
    and max(pair.first, pair.second) < @tag_count()
    and pair.overlap.both > 0
    and pair.overlap.is_of(members(@stories), @stories, pair.first, pair.second)
}

// Returns each pair that's observed together, if its overlap across all fandoms is wanted. The
// rarer tag comes first.
pub fn Observations.pairs(self, is_wanted: pure fn(Overlap) -> Bool) -> List<Pair> {
  claim every pair in result {
    pair.overlap.is_of(members(@stories), @stories, pair.first, pair.second)
  }

  claim every pair: Pair {
    if @has_pair(pair) and @is_rarer(pair.first, pair.second) and is_wanted(pair.overlap) {
      result.has(pair)
    }
  }

  var wanted = List<Pair>(), overlaps: List<Overlap?> = List.filled(@uses_by_tag.size, none)
  for first in 0..@uses_by_tag.size {
    invariant every pair: Pair {
      if pair.first < first
          and @has_pair(pair)
          and @is_rarer(pair.first, pair.second)
          and is_wanted(pair.overlap) {
        wanted.has(pair)
      }
    }

    partners = @pairs_from(first, edit overlaps)
    prove every pair: Pair {
      if pair.first == first and @has_pair(pair) and @is_rarer(first, pair.second) {
        partners.has((pair.second, pair.overlap))
      }
    }

    for at, (second, overlap) in partners {
      invariant every pair: Pair {
        if pair.first == first
            and partners[..at].has((pair.second, pair.overlap))
            and is_wanted(pair.overlap) {
          wanted.has(pair)
        }
      }

      if is_wanted(overlap) { wanted.push(Pair { first, second, overlap }) }
    }
  }

  wanted
}

// Ties go to the tag with the lower number.
pub fn Observations.is_rarer(self, tag: Tag, other: Tag) -> Bool {
  (@uses_by_tag[tag].size, tag) < (@uses_by_tag[other].size, other)
}

// Returns each commoner tag that's observed with `first`. `overlaps` is just room to work in.
fn Observations.pairs_from(
  self,
  first: Tag,
  edit overlaps: List<Overlap?>,
) -> List<(Tag, Overlap)> {
  proved require overlaps.size == @uses_by_tag.size, first < overlaps.size
  proved require every overlap in overlaps { overlap is none }
  claim overlaps == old overlaps
  claim every (second, overlap) in result {
    overlap.both > 0 and overlap.is_of(members(@stories), @stories, first, second)
  }

  // No pair is repeated or left out.
  claim result.all_distinct(pair => pair.0)
  claim every second in 0..overlaps.size {
    if @is_rarer(first, second)
        and any member in members(@stories) { member.supports(@stories, first, second) } {
      any pair in result { pair.0 == second }
    }
  }

  first_uses = @uses_by_tag[first]
  var partners = List<Tag>()
  for at, use in first_uses {
    invariant every second, overlap in overlaps { @has_counted(overlap, at, first, second) }

    spec before = overlaps
    @count_voice(first, use, edit overlaps, edit partners)
    prove every second, overlap in overlaps { @has_counted(overlap, at + 1, first, second) } by {
      one_more_use(self, before[second], overlap, at, first, second)
    }
  }

  spec counted = overlaps
  prove every second, overlap in counted { @is_final(overlap, first, second) } by {
    all_are_counted(self, overlap, first, second)
  }

  take_pairs(partners, edit overlaps)
}

// Counts the voice that made this use of `first` once with each commoner tag that it has used.
fn Observations.count_voice(
  self,
  first: Tag,
  use: FirstUse,
  edit overlaps: List<Overlap?>,
  edit partners: List<Tag>,
) {
  proved require overlaps.size == @uses_by_tag.size,
    first < overlaps.size,
    are_partners(partners, overlaps)
  claim overlaps.size == @uses_by_tag.size and are_partners(partners, overlaps)
  claim every second, overlap in overlaps {
    @is_step((old overlaps)[second], overlap, use, first, second)
  }

  others = @voices[use.voice].uses
  for at, other in others {
    invariant every second, overlap in overlaps {
      if has_tag(others[..at], second) {
        @is_step((old overlaps)[second], overlap, use, first, second)
      } else {
        overlap == (old overlaps)[second]
      }
    }

    if not @is_rarer(first, other.tag) { continue }
    if overlaps[other.tag] is none { partners.push(other.tag) }
    var overlap =
      overlaps[other.tag] else Overlap.apart(@uses_by_tag[first], @uses_by_tag[other.tag])
    overlap.count_once(use, other)
    overlaps[other.tag] = overlap
  }
}

// Empties `overlaps`, and returns those in which some observation has both tags.
fn take_pairs(partners: [Tag], edit overlaps: List<Overlap?>) -> List<(Tag, Overlap)> {
  proved require are_partners(partners, overlaps)
  claim overlaps.size == (old overlaps).size and every overlap in overlaps { overlap is none }
  claim result.all_distinct(pair => pair.0)
  claim every (tag, overlap) in result {
    tag < overlaps.size and (old overlaps)[tag] == overlap and overlap.both > 0
  }

  claim every tag, slot in old overlaps {
    if slot is some(overlap) and overlap.both > 0 {
      any pair in result { pair.0 == tag }
    }
  }

  var pairs = List<(Tag, Overlap)>()
  for at, partner in partners {
    invariant every tag, slot in overlaps {
      slot == if partners[..at].has(tag) { none } else { (old overlaps)[tag] }
    }

    invariant every (tag, taken) in pairs {
      partners[..at].has(tag)
        and tag < overlaps.size
        and (old overlaps)[tag] == taken
        and taken.both > 0
    }

    overlap = overlaps[partner].take() else panic("a partner has an overlap")
    if overlap.both > 0 { pairs.push((partner, overlap)) }
  }

  pairs
}

pub data Comparison {
  fandoms: List<Margins>,  // One for each fandom in which both tags are used.
  supporters: Size,        // How many different authors have an observation with both tags.
}

// Whether these are the margins of the pair's observations in the fandom.
spec fn are_margins_of(
  margins: Margins,
  fandom: Size,
  stories: [Story],
  first: Tag,
  second: Tag,
) -> Bool {
  among = members_in(stories, fandom)
  margins.authors == among.size
    and margins.with_first == among.count(member => member.counts_for(stories, first, second))
    and margins.with_second == among.count(member => member.counts_for(stories, second, first))
}

spec fn is_used_in(stories: [Story], fandom: Size, tag: Tag) -> Bool {
  any member in members_in(stories, fandom) { member.first_use(stories, tag) is not none }
}

// Whether these are the numbers and margins of the fandoms in which both tags are used.
spec fn are_all_margins(
  all: [Margins],
  numbers: [Size],
  stories: [Story],
  first: Tag,
  second: Tag,
) -> Bool {
  all.size == numbers.size
    and numbers.all_distinct(fandom => fandom)
    and (every at, margins in all { are_margins_of(margins, numbers[at], stories, first, second) })
    and (every fandom: Size {
      numbers.has(fandom)
        == (is_used_in(stories, fandom, first) and is_used_in(stories, fandom, second))
    })
}

spec data Fandoms { numbers: List<Size> }

pub spec fn is_breakdown(all: [Margins], stories: [Story], first: Tag, second: Tag) -> Bool {
  any fandoms: Fandoms {
    are_all_margins(all, fandoms.numbers, stories, first, second)
  }
}

// Breaks a pair's observations down by fandom. It's quickest if the first tag is the rarer.
pub fn Observations.compare(self, first: Tag, second: Tag) -> Comparison {
  claim is_breakdown(result.fandoms, @stories, first, second)
  claim result.supporters == counting.supporters(@stories, first, second)

  groups = @uses_by_fandom(first)
  spec var numbers = List<Size>()
  var fandoms = List<Margins>(), supporters = Set<u64>()
  for at, first_uses in groups {
    invariant fandoms.size == numbers.size and numbers.all_distinct(number => number)
    invariant every n, margins in fandoms {
      are_margins_of(margins, numbers[n], @stories, first, second)
    }

    invariant every number: Size {
      numbers.has(number)
        == (@has_group(groups[..at], number) and is_used_in(@stories, number, second))
    }

    fandom = @fandom_of(first_uses[0])
    second_uses = @uses_in(fandom, second)
    proof empty_if_unused(self, second_uses, fandom, second)
    if second_uses.is_empty() { continue }

    fandoms.push(@margins_in(fandom, first, first_uses, second, second_uses, edit supporters))
    spec numbers = numbers + [fandom]
  }

  proof supporters_are_counted(supporters, numbers, @stories, first, second)
  Comparison { fandoms, supporters: supporters.size }
}

fn Observations.uses_by_fandom(self, tag: Tag) -> List<[FirstUse]> {
  claim every uses in result {
    uses.size > 0 and @are_uses_by(uses, members_in(@stories, @member_of(uses[0]).fandom), tag)
  }

  claim result.all_distinct(uses => @member_of(uses[0]).fandom)
  claim every fandom: Size {
    @has_group(result, fandom) == is_used_in(@stories, fandom, tag)
  }

  uses = @uses_by_tag[tag]
  proof one_run_each(self, tag)
  proof map_same(uses, use => @fandom_of(use), use => @member_of(use).fandom)
  uses.chunks_by(use => @fandom_of(use))
}

// Also adds the authors who support the pair in this fandom to `supporters`.
fn Observations.margins_in(
  self,
  fandom: Size,
  first: Tag,
  first_uses: [FirstUse],
  second: Tag,
  second_uses: [FirstUse],
  edit supporters: Set<u64>,
) -> Margins {
  proved require @are_uses_by(first_uses, members_in(@stories, fandom), first)
  proved require @are_uses_by(second_uses, members_in(@stories, fandom), second)
  claim are_margins_of(result, fandom, @stories, first, second)
  claim every author: u64 {
    supporters.has(author)
      == ((old supporters).has(author) or is_supporter(@stories, fandom, author, first, second))
  }

  var overlap = Overlap.apart(first_uses, second_uses)
  for at, use in first_uses {
    invariant @is_corrected(overlap, (first_uses.size, second_uses.size), first_uses[..at], second)
    invariant every author: u64 {
      supporters.has(author)
        == ((old supporters).has(author) or any done in first_uses[..at] {
          @member_of(done).author == author and @member_of(done).supports(@stories, first, second)
        })
    }

    prove find_voice(second_uses, use.voice)?.story == @also_used(use, second)
    other = find_voice(second_uses, use.voice) else continue
    overlap.count_once(use, other)
    if use.story == other.story { supporters.add(@voices[use.voice].member.author) }
  }

  proof corrections_add_up(
    self,
    overlap,
    members_in(@stories, fandom),
    first,
    first_uses,
    second,
    second_uses,
  )
  Margins {
    authors: @authors_by_fandom[fandom],
    with_first: overlap.with_first(),
    with_second: overlap.with_second(),
  }
}

fn Observations.fandom_of(self, use: FirstUse) -> Size { @voices[use.voice].member.fandom }

fn Observations.uses_in(self, fandom: Size, tag: Tag) -> [FirstUse] {
  claim @are_uses_by(result, members_in(@stories, fandom), tag)

  uses = @uses_by_tag[tag]
  proof lists_its_users(self, tag)
  start = uses.partition_point(use => @fandom_of(use) < fandom)
  end = uses.partition_point(use => @fandom_of(use) <= fandom)
  uses[start..end]
}

fn find_voice(uses: [FirstUse], voice: Size) -> FirstUse? {
  claim if result is some(use) { use.voice == voice and uses.has(use) }
  claim if result is none and are_in_voice_order(uses) {
    every use in uses { use.voice != voice }
  }

  found = try uses.get(uses.partition_point(use => use.voice < voice))
  if found.voice == voice { found } else { none }
}
