fn story(fandom: Size, author: u64, tags: [Tag]) -> Story { Story { id: "", fandom, author, tags } }

fn all_pairs(observations: Observations) -> List<(Tag, Tag, Overlap)> {
  var pairs = List<(Tag, Tag, Overlap)>()
  observations.each_pair((first, second, overlap) => pairs.push((first, second, overlap)))
  pairs
}

test "an author's thousand stories count once in each fandom" {
  observations = Observations(List.filled_by(1000, at => story(at % 2, 7, [0, 1])), 2)
  alone = Margins { authors: 1, with_first: 1, with_second: 1 }
  expect all_pairs(observations) == [(0, 1, Overlap { both: 2, only_first: 0, only_second: 0 })]
  expect observations.compare(0, 1) == Comparison { fandoms: [alone, alone], supporters: 1 }
  expect observations.authors_of(0) == 1
}

test "tags on different stories by one author aren't together" {
  expect all_pairs(Observations([story(0, 7, [0]), story(0, 7, [1])], 2)).is_empty()
}

// With so few fandoms, authors and tags, generated stories often share them.
type Few = Int where 0 <= it < 3
data Drawn { fandom: Few, author: Few, has: [Bool; 3] }

// The model: each author's first story in the fandom that has either tag.
fn observed(drawn: [Drawn], fandom: Int, a: Tag, b: Tag) -> List<Drawn> {
  relevant = drawn.filter(d => d.fandom == fandom and (d.has[a] or d.has[b]))
  [0, 1, 2].filter_map(author => relevant.first_where(d => d.author == author))
}

test "matches a model that picks one story for each author" (drawn: List<Drawn>) {
  tags: List<Tag> = [0, 1, 2]
  stories = drawn.map(d => story(d.fandom, u64(d.author), tags.filter(tag => d.has[tag])))
  observations = Observations(stories, 3)
  pairs = all_pairs(observations)
  for a in tags {
    expect observations.authors_of(a)
      == [0, 1, 2].count(author => drawn.any(d => d.author == author and d.has[a]))
    for b in tags.filter(tag => tag != a) {
      var seen = List<Drawn>(), fandoms = List<Margins>()
      for fandom in 0..3 {
        here = observed(drawn, fandom, a, b)
        seen.extend(here)
        written = drawn.filter(d => d.fandom == fandom)
        if not (written.any(d => d.has[a]) and written.any(d => d.has[b])) { continue }
        fandoms.push(Margins {
          authors: Set.of(written.map(d => d.author)).size,
          with_first: here.count(d => d.has[a]),
          with_second: here.count(d => d.has[b]),
        })
      }

      together = seen.filter(d => d.has[a] and d.has[b])
      supporters = Set.of(together.map(d => d.author)).size
      expect observations.compare(a, b) == Comparison { fandoms, supporters }

      visits = pairs.filter(((x, y, _)) => (x, y) == (a, b) or (x, y) == (b, a))
      expect visits.size == min(together.size, 1)
      for (first, second, overlap) in visits {
        expect overlap == Overlap {
          both: together.size,
          only_first: seen.count(d => not d.has[second]),
          only_second: seen.count(d => not d.has[first]),
        }
      }
    }
  }
}
