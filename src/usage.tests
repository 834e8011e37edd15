import ./samples { batch, stories_csv }

test "more authors make a wording commoner, and ties go to the first used, as typed" {
  read = archive.read(stories_csv([
    batch(5, "F", "prolific", author: 1),
    batch(1, "F", "z, a"),
    batch(2, "G", "popular"),
  ]))

  usage = Usage(read.stories, 5)
  expect usage.authors == [1, 1, 1, 2, 0]
  expect usage.commonest_first.map(tag => read.tags.spellings[tag])
    == ["popular", "prolific", "z", "a"]
}

type Few = Int where 0 <= it < 4

test "an author counts once for a wording, wherever their stories are" (
  given: List<(Few, List<Few>)>,
) {
  stories = given.map(((author, tags)) => Story {
    id: "",
    fandom: 0,
    author: u64(author),
    tags: Set.of(tags.map(tag => Size(tag))).keys(),
  })

  for tag, count in Usage(stories, 4).authors {
    expect count == Set.of(stories.filter(s => s.tags.has(tag)).map(s => s.author)).size
  }
}
