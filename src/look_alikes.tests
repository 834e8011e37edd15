import ./samples { Batch, batch, stories_csv }

// Returns each pair, with the rarer tag first.
fn pairs(batches: [Batch], min_authors: Int = 3) -> List<Text> {
  read = archive.read(stories_csv(batches), "|")
  spellings = read.tags.spellings
  find(read, Usage(read.stories, spellings.size), min_authors).places.flat_map(place => {
    place.rarer().map(tag => "{spellings[tag]} = {spellings[place.tag()]}")
  })
}

fn are_alike(a: Str, b: Str) -> Bool {
  not pairs([batch(3, "F", a), batch(1, "F", b.replace("\"", "\"\""))]).is_empty()
}

test "each mark splits words and is dropped" {
  mark = each("-_.,:;!?'\"()’–—".char_list())
  expect are_alike("Slow Burn", each("Slow{mark}Burn", "Burn{mark}Slow", "Slow Burn {mark}{mark}"))
}

test "no other mark splits words or is dropped" {
  mark = each("/&+*#[]‘“…\u{2010}\u{200d}".char_list())
  expect not are_alike("Slow Burn", each("Slow{mark}Burn", "Burn{mark}Slow", "Slow Burn {mark}"))
}

test "tags are compared as they're matched" {
  expect are_alike("Café AU", each("CAFE\u{301}au", "a\u{200b}u\tcafé", "'AU\u{a0}Café"))
  expect not are_alike("Café AU", "Cafe-AU")
}

expect are_alike("Kirk/Spock", "Spock / Kirk") and are_alike("Kirk & Spock", "Spock&Kirk")
expect not are_alike("Kirk/Spock", "Kirk & Spock")
expect not are_alike("Coffee Shop AU", "AU Coffeeshop")
expect not are_alike("Very Very Slow", "Very Slow Slow")
expect not are_alike("Very Very Slow", "Slow Very")
expect are_alike("Season 1 Episode 2", "season1 episode2") and are_alike("5 Things", "Things (5)")
expect not are_alike("Season 1 Episode 2", "Season 2 Episode 1")
expect not are_alike("Part 1.11", "Part 11.1") and not are_alike("1,000", "1000")
expect are_alike("Part ١ ٢", "Part ٢ ١")
expect not are_alike("!!!", "???") and are_alike("/", "(/)")

test "a pairing never looks like its member, even if the other member has no words" {
  mark = each("/", "&")
  (pairing, member) = each(("Spock{mark}?", "Spock"), ("-{mark}Spock", "Spock"), ("?{mark}?", "?"))
  expect not are_alike(pairing, member) and not are_alike(member, pairing)
}

test "only the commoner tag needs enough authors" {
  batches = [batch(1, "F", "a-b"), batch(2, "G", "a.b"), batch(9, "H", "ab", author: 1)]
  expect pairs(batches).is_empty()
  expect pairs(batches, min_authors: 2) == ["a-b = a.b", "ab = a.b", "a-b = a.b"]
}

test "spacing comes before order, and each goes by the commoner tag and then the rarer" {
  batches = [
    batch(1, "F", "y x|abc"),
    batch(3, "F", "a bc"),
    batch(4, "F", "de"),
    batch(4, "F", "d e"),
    batch(5, "F", "ab c"),
    batch(9, "F", "x y"),
  ]

  expect pairs(batches) == ["a bc = ab c", "abc = ab c", "d e = de", "abc = a bc", "y x = x y"]
}
