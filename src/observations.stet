// Counts how tags occur together, with one observation for each author in each fandom.
//
// An author's observation of a pair is their first story in the fandom that has either tag. Taking
// their best story, or pooling their tags, would give a prolific author many tries at a
// coincidence.
import ./archive { Story, Tag }
import ./chance { Margins }

// How many observations have both tags, or just one. The rest have neither.
pub data Overlap { both: Size, only_first: Size, only_second: Size }

pub fn Overlap.with_first(self) -> Int { @both + @only_first }
pub fn Overlap.with_second(self) -> Int { @both + @only_second }

pub fn Overlap.swapped(self) -> Overlap {
  Overlap { both: @both, only_first: @only_second, only_second: @only_first }
}

// The overlap that two tags would have if no author had used both.
fn Overlap.apart(first: [FirstUse], second: [FirstUse]) -> Overlap {
  Overlap { both: 0, only_first: first.size, only_second: second.size }
}

// Corrects `apart` for an author who has used both tags, and so was counted twice.
fn Overlap.count_once(edit self, first: FirstUse, second: FirstUse) {
  if first.story == second.story { @both += 1 }
  if first.story >= second.story { @only_first -= 1 }
  if second.story >= first.story { @only_second -= 1 }
}

// One author in one fandom, with an entry for each tag that they've used there.
type Voice { fandom: Size, author: u64, uses: List<FirstUse> }

// The first story on which a voice used a tag.
type FirstUse { voice: Size, tag: Tag, story: Size }

pub type Observations {
  voices: List<Voice>,                // These are in order of fandom.
  uses_by_tag: List<List<FirstUse>>,  // Each list is in order of voice.
  pub readonly authors_by_fandom: Map<Size, Int>,
}

pub fn Observations.new(stories: [Story], tag_count: Size) -> Observations {
  var order = List.filled_by(stories.size, at => (stories[at].fandom, stories[at].author, at))
  order.sort()

  var voices = List<Voice>(), authors_by_fandom = Map<Size, Int>()
  var uses_by_tag = List.filled(tag_count, List<FirstUse>())
  for voice, works in order.chunks_by(((fandom, author, _)) => (fandom, author)) {
    var uses = List<FirstUse>()
    for (_, _, story) in works {
      for tag in stories[story].tags {
        if uses_by_tag[tag].last()?.voice == voice { continue }
        use = FirstUse { voice, tag, story }
        uses_by_tag[tag].push(use)
        uses.push(use)
      }
    }

    (fandom, author, _) = works[0]
    voices.push(Voice { fandom, author, uses })
    authors_by_fandom.increment(fandom)
  }

  Observations { voices, uses_by_tag, authors_by_fandom }
}

// Returns how many different authors have used the tag, in any fandom.
pub fn Observations.authors_of(self, tag: Tag) -> Size {
  Set.of(@uses_by_tag[tag].map(use => @voices[use.voice].author)).size
}

// Visits each pair that's observed together, with its overlap across all fandoms. The rarer tag
// comes first.
pub fn Observations.each_pair(self, visit: fn(Tag, Tag, Overlap)) {
  var overlaps: List<Overlap?> = List.filled(@uses_by_tag.size, none)
  for first, first_uses in @uses_by_tag {
    var partners = List<Tag>()
    for use in first_uses {
      for other in @voices[use.voice].uses {
        second_uses = @uses_by_tag[other.tag]
        if (second_uses.size, other.tag) <= (first_uses.size, first) { continue }
        if overlaps[other.tag] is none { partners.push(other.tag) }
        var overlap = overlaps[other.tag] else Overlap.apart(first_uses, second_uses)
        overlap.count_once(use, other)
        overlaps[other.tag] = overlap
      }
    }

    for second in partners {
      overlap = overlaps[second].take() else panic("a partner has an overlap")
      if overlap.both > 0 { visit(first, second, overlap) }
    }
  }
}

pub data Comparison {
  fandoms: List<Margins>,  // One for each fandom in which both tags are used.
  supporters: Size,        // How many different authors have an observation with both tags.
}

// Breaks a pair's observations down by fandom. It's quickest if the first tag is the rarer.
pub fn Observations.compare(self, first: Tag, second: Tag) -> Comparison {
  var fandoms = List<Margins>(), supporters = Set<u64>()
  for first_uses in @uses_by_tag[first].chunks_by(use => @fandom_of(use)) {
    fandom = @fandom_of(first_uses[0])
    second_uses = @uses_in(fandom, second)
    if second_uses.is_empty() { continue }

    var overlap = Overlap.apart(first_uses, second_uses)
    for use in first_uses {
      other = find_voice(second_uses, use.voice) else continue
      overlap.count_once(use, other)
      if use.story == other.story { supporters.add(@voices[use.voice].author) }
    }

    fandoms.push(Margins {
      authors: @authors_by_fandom[fandom],
      with_first: overlap.with_first(),
      with_second: overlap.with_second(),
    })
  }

  Comparison { fandoms, supporters: supporters.size }
}

fn Observations.fandom_of(self, use: FirstUse) -> Size { @voices[use.voice].fandom }

fn Observations.uses_in(self, fandom: Size, tag: Tag) -> [FirstUse] {
  uses = @uses_by_tag[tag]
  start = uses.partition_point(use => @fandom_of(use) < fandom)
  end = uses.partition_point(use => @fandom_of(use) <= fandom)
  uses[start..end]
}

fn find_voice(uses: [FirstUse], voice: Size) -> FirstUse? {
  found = try uses.get(uses.partition_point(use => use.voice < voice))
  if found.voice == voice { found } else { none }
}
