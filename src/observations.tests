import random

fn story(fandom: Size, author: u64, tags: [Tag]) -> Story { Story { id: "", fandom, author, tags } }

fn all_pairs(observations: Observations) -> List<(Tag, Tag, Overlap)> {
  observations.pairs(_ => true).map(pair => (pair.first, pair.second, pair.overlap))
}

fn Observations.margins(self, first: Tag, second: Tag) -> List<Margins> {
  @compare(first, @baseline(second))
}

test "an author's thousand stories count once, however many fandoms they're in" {
  observations = Observations(List.filled_by(1000, at => story(at % 2, 7, [0, 1])), 2)
  alone = Margins { authors: 1, with_first: 1, with_second: 1 }
  expect all_pairs(observations) == [(0, 1, Overlap { both: 1, only_first: 0, only_second: 0 })]
  expect observations.margins(0, 1) == [alone]
  expect observations.authors_of(0) == 1
}

test "tags on different stories by one author aren't together" {
  expect all_pairs(Observations([story(0, 7, [0]), story(0, 7, [1])], 2)).is_empty()
}

// The model: each author's stories, up to their first that has either tag.
fn remaining(stories: [Story], a: Tag, b: Tag) -> List<Story> {
  var kept = List<Story>(), counted = Set<u64>()
  for next in stories {
    if not counted.has(next.author) { kept.push(next) }
    if next.tags.has(a) or next.tags.has(b) { counted.add(next.author) }
  }

  kept
}

fn author_count(stories: [Story]) -> Size { Set.of(stories.map(s => s.author)).size }

fn modeled_margins(stories: [Story], a: Tag, b: Tag) -> List<Margins> {
  Set.of(stories.map(s => s.fandom)).keys().sorted().filter_map(fandom => {
    here = remaining(stories, a, b).filter(s => s.fandom == fandom)
    if not (here.any(s => s.tags.has(a)) and here.any(s => s.tags.has(b))) { return none }
    Margins {
      authors: author_count(here),
      with_first: here.count(s => s.tags.has(a)),
      with_second: here.count(s => s.tags.has(b)),
    }
  })
}

fn expect_to_match_model(stories: [Story], tag_count: Size) {
  observations = Observations(stories, tag_count)
  pairs = all_pairs(observations)
  expect pairs.all(((first, second, _)) => first != second)
  for a in 0..tag_count {
    expect observations.authors_of(a) == author_count(stories.filter(s => s.tags.has(a)))
    for b in 0..tag_count {
      if a == b { continue }
      seen = remaining(stories, a, b).filter(s => s.tags.has(a) or s.tags.has(b))
      together = seen.filter(s => s.tags.has(a) and s.tags.has(b))
      expect observations.margins(a, b) == modeled_margins(stories, a, b)

      visits = pairs.filter(((x, y, _)) => (x, y) == (a, b) or (x, y) == (b, a))
      expect visits.size == min(together.size, 1)
      for (first, second, overlap) in visits {
        expect overlap == Overlap {
          both: together.size,
          only_first: seen.count(s => not s.tags.has(second)),
          only_second: seen.count(s => not s.tags.has(first)),
        }
      }
    }
  }
}

// With so few fandoms, authors and tags, generated stories often share them.
type Few = Int where 0 <= it < 3
data Drawn { fandom: Few, author: Few, has: [Bool; 3] }

test "matches a model that picks one story for each author" (drawn: List<Drawn>) {
  tags: List<Tag> = [0, 1, 2]
  stories = drawn.map(d => story(d.fandom, u64(d.author), tags.filter(tag => d.has[tag])))
  expect_to_match_model(stories, 3)
}

// A few fandoms, authors and tags are far more common than the rest. The authors' numbers only
// differ in their lowest and highest bits.
fn uneven_stories(seed: u64, count: Size, tag_count: Size) -> List<Story> {
  var rng = random.new(seed)
  tags = List.filled_by(tag_count, tag => Tag(tag))
  List.filled_by(count, _ => {
    author = u64(rng.below(rng.below(80) + 1))
    story(
      rng.below(rng.below(12) + 1),
      (author / 16) | ((author % 16) << 60),
      tags.filter(tag => rng.below(tag * 7 % tag_count + 2) == 0),
    )
  })
}

test "matches the model with hundreds of stories, and a dozen fandoms and tags" {
  expect_to_match_model(uneven_stories(u64(each(0..4)), 600, 12), 12)
}

test "an author who writes all of their stories again changes nothing" (seed: u64) {
  stories = uneven_stories(seed, 60, 5)
  once = Observations(stories, 5)
  twice = Observations(stories + stories.reversed(), 5)
  expect all_pairs(twice) == all_pairs(once)
  for (first, second, _) in all_pairs(once) {
    expect twice.margins(first, second) == once.margins(first, second)
  }
}

type Stray = Int where 0 <= it < 16

fn is_close(overlap: Overlap, strays: (Stray, Stray)) -> Bool {
  overlap.both >= 2 and (overlap.only_first <= strays.0 or overlap.only_second <= strays.1)
}

test "giving up on a pair early never loses one that's wanted" (seed: u64, strays: (Stray, Stray)) {
  observations = Observations(uneven_stories(seed, 60, 5), 5)
  expect observations.pairs(overlap => is_close(overlap, strays))
    == observations.pairs(_ => true).filter(pair => is_close(pair.overlap, strays))
}
