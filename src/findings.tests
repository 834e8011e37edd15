import random
import ./samples { Batch, batch, stories_csv }

const usual = Thresholds { min_authors: 3, min_overlap: 80, false_discovery_rate: 0.05 }

fn found(batches: [Batch], thresholds: Thresholds = usual) -> Text {
  stories = archive.read(stories_csv(batches))
  names = stories.tags.spellings
  find(stories, thresholds)
    .map(f => "{names[f.link.tag]} {f.link.relation.name} {names[f.link.other]}")
    .join("; ")
}

fn found_among_100(both: Size, only_a: Size, only_b: Size) -> Text {
  found([
    batch(both, "F", "a,b"),
    batch(only_a, "F", "a"),
    batch(only_b, "F", "b"),
    batch(100 - both - only_a - only_b, "F", ""),
  ])
}

expect found([]) == ""
expect found_among_100(8, 2, 2) == "a synonym b"
expect found_among_100(8, 2, 3) == "a narrower b"
expect found_among_100(8, 3, 2) == "b narrower a"
expect found_among_100(8, 3, 3) == ""
expect found_among_100(3, 0, 0) == "a synonym b"
expect found_among_100(2, 0, 0) == ""

test "two tags that are common in one fandom aren't related, however rare they are elsewhere" {
  independent: List<Batch> = [batch(81, "F", "a,b"), batch(9, "F", "a"), batch(9, "F", "b")]
  expect found(independent + [batch(1, "F", ""), batch(900, "G", "")]) == ""
  expect found(independent + [batch(901, "F", "")]) == "a synonym b"
}

test "evidence that's too weak in each fandom adds up across them" {
  fandoms = ["F", "G", "H"].map(name => [batch(2, name, "a,b"), batch(1, name, "")])
  expect found(fandoms[..2].flat_map(pair => copy pair[..])) == ""
  expect found(fandoms.flat_map(pair => copy pair[..])) == "a synonym b"
}

test "one author's habit isn't evidence, even in several fandoms" {
  var batches = List<Batch>()
  for fandom in ["F", "G", "H", "I"] {
    batches.extend([batch(50, fandom, "a,b", author: 1), batch(50, fandom, "")])
  }

  expect found(batches) == ""
}

// Each finding's counts and chance, whichever of its tags it names first.
fn weighed(batches: [Batch]) -> List<(Overlap, Text)> {
  find(archive.read(stories_csv(batches)), usual).map(f => {
    overlap = if f.link.tag < f.link.other { f.overlap } else { f.overlap.swapped() }
    (overlap, f.log_chance.to_fixed(6))
  })
}

type Few = Int where 0 <= it < 4

test "once an author has used either tag, nothing that they write anywhere changes the evidence" (
  first: Few,
  later: List<(Few, Few)>,
) {
  fandoms = ["F", "G", "H", "I"]
  tags = ["a,b", "a", "b", ""]
  settled: List<Batch> = [
    batch(4, "F", "a,b"),
    batch(9, "F", ""),
    batch(4, "G", "a,b"),
    batch(9, "G", ""),
    batch(1, fandoms[first], each("a,b", "a", "b"), author: 1),
  ]

  more = later.map(((fandom, choice)) => batch(1, fandoms[fandom], tags[choice], author: 1))
  expect weighed(settled).size == 1
  expect weighed(settled + more) == weighed(settled)
}

test "evidence that's enough for one pair isn't enough among many" {
  evidence: List<Batch> = [batch(3, "F", "a,b"), batch(8, "F", "")]  // Its chance is 1 in 165.
  expect found(evidence + [batch(3, "G", "c,d")]) == "a synonym b"
  expect found(evidence + [batch(3, "G", "c,d,e")]) == ""
  expect found(evidence + [batch(2, "G", "c,d,e")]) == "a synonym b"
}

test "a chance that's exactly at the limit is accepted, however it's rounded" {
  authors = each(2, 4, 10, 20, 100, 1000)
  batches: List<Batch> = [batch(1, "F", "a,b"), batch(authors - 1, "F", "")]
  at_limit = Thresholds { ..usual, min_authors: 1, false_discovery_rate: 1.0 / F64(authors) }
  expect found(batches, at_limit) == "a synonym b"
  expect found(batches, Thresholds { ..at_limit, false_discovery_rate: 0.99999 / F64(authors) })
    == ""
}

test "a chance that's exactly at the limit is accepted in a huge fandom" {
  // One author in 20 uses b, so that's the chance that the only one who uses a does too.
  batches: List<Batch> = [batch(1, "F", "a,b"), batch(34_684, "F", "b"), batch(659_015, "F", "")]
  expect found(batches, Thresholds { ..usual, min_authors: 1 }) == "a narrower b"
}

test "the allowance for rounding covers the error in a chance, for up to a million authors" {
  most = 1_000_000
  calculator = Calculator(most)
  var rng = random.new(1)
  for _ in 0..2000 {
    authors = 5 + rng.below(most - 4)
    with_first = 1 + rng.below(5)
    with_second = with_first + rng.below(authors - with_first + 1)

    // This is the chance that each of the first tag's authors in turn has the second.
    var exact = 1.0
    for before in 0..with_first { exact *= F64(with_second - before) / F64(authors - before) }

    log = calculator.log_chance([chance.Margins { authors, with_first, with_second }], with_first)
    expect (log - exact.ln()).abs() <= rounding_error
  }
}

test "random tags seldom give a finding, with uneven fandoms and prolific authors" {
  var rng = random.new(1), archives_with_findings = 0
  for _ in 0..60 {
    var text = "story,fandom,author,tags\n"
    for id in 0..400 {
      fandom = rng.below(3)
      author = rng.below(if rng.chance(0.5) { 8 } else { 500 })
      tags = [0, 1, 2, 3, 4, 5].filter(tag => rng.chance(if tag % 3 == fandom { 0.5 } else { 0.1 }))
      text.add("{id},{fandom},{author},{tags.map(tag => "{tag}").join(" ")}\n")
    }

    findings = find(archive.read(text, " "), Thresholds { ..usual, min_overlap: 1 })
    if not findings.is_empty() { archives_with_findings += 1 }
  }

  expect archives_with_findings <= 3
}

test "the correction matches one worked by hand" {
  candidates = [0.012, 0.001, 0.9, 0.01].map(chance => Finding {
    link: Link { tag: 0, relation: :synonym, other: 1 },
    overlap: Overlap { both: 3, only_first: 0, only_second: 0 },
    log_chance: chance.ln(),
  })

  expect corrected(candidates, 10).map(finding => finding.log_chance.exp().to_fixed(4))
    == ["0.0100", "0.0400", "0.0400", "1.0000"]
}

test "equal chances go by first use, whatever counts they come from" (sizes: List<(u8, u8)>) {
  // There are as many ways to choose a fandom's authors of one pair as to choose the rest.
  fandoms = List.filled_by(sizes.size, at => "G{at}")
  var batches: List<Batch> = [batch(9, "F", "a,b"), batch(9, "F", "c,d")]
  for at, (first, second) in sizes.first_items(5) {
    batches.extend([batch(first, fandoms[at], "a,b"), batch(second, fandoms[at], "c,d")])
  }

  expect found(batches) == "a synonym b; c synonym d"
}

type Step = Int where 0 <= it < 40

test "among close chances, ties go by first use, and any over a millionth apart go by size" (
  drawn: List<(Step, Few)>,
) {
  // The true chances are steps of a ten-millionth apart, and each is a little off.
  candidates = List.filled_by(drawn.size, tag => Finding {
    link: Link { tag, relation: :synonym, other: drawn.size },
    overlap: Overlap { both: 3, only_first: 0, only_second: 0 },
    log_chance: -9.0 + 1e-7 * F64(drawn[tag].0) + 1e-8 * F64(drawn[tag].1),
  })

  order = corrected(candidates, drawn.size).map(finding => finding.link.tag)
  for at, later in order {
    for earlier in order[..at] {
      expect drawn[earlier].0 <= drawn[later].0 + 10
      if drawn[earlier].0 == drawn[later].0 { expect earlier < later }
    }
  }
}
