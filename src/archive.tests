const header = "story,fandom,author,tags\n"

test "stories are read in order of their ids, with each tag once" {
  archive = read(header + "10,Trek,007,\"fluff, Angst,FLUFF,,\"\n9, trek ,7,Fluff\n11,Wars,8,\n")
  expect archive.tags.spellings == ["Fluff", "Angst"]
  expect archive.stories == [
    Story { id: "9", fandom: 0, author: 7, tags: [0] },
    Story { id: "10", fandom: 0, author: 7, tags: [0, 1] },
    Story { id: "11", fandom: 1, author: 8, tags: [] },
  ]
}

test "a spreadsheet's export is read, whatever its columns' order and case" {
  archive = read("\u{feff}Tags,Title,Author,Fandom,Story\r\n\"Oh, No|Fluff\",Hi,1,Trek,a\r\n", "|")
  expect archive.tags.spellings == ["Oh, No", "Fluff"]
}

test "spaces and tabs around a cell make no difference" {
  pad = each(" ", "\t")
  archive = read(header + ["1", "Trek", "7", "Fluff"].map(cell => "{pad}{cell}{pad}").join(","))
  expect archive.stories == [Story { id: "1", fandom: 0, author: 7, tags: [0] }]
  expect archive.tags.spellings == ["Fluff"]
}

test "invisible characters don't make a new fandom" {
  stories = read(header + "1,Trek,7,a\n2,Tr\u{200e}ek\u{2060},8,a\n").stories
  expect stories.map(story => story.fandom) == [0, 0]
}

test "nor do spaces at a slash or an ampersand, or a curly apostrophe" {
  stories = read(header + "1,Bill & Ted’s / TV,7,a\n2,Bill&Ted's/TV,8,a\n").stories
  expect stories.map(story => story.fandom) == [0, 0]
}

test "a separator with spaces isn't taken for part of the first or last tag" {
  expect read(header + "1,Trek,7,\"Fluff, Angst, \"\n", ", ").tags.spellings == ["Fluff", "Angst"]
  expect read(header + "1,Trek,7, | Fluff | Angst\n", " | ").tags.spellings == ["Fluff", "Angst"]
}

test "a story has just the tags between its separators, wherever there are blanks" (
  choices: List<u8>,
) {
  separator = each(",", ", ", " ,", " | ", "\t", ";\t", " ", "\n", "、")
  words = ["", "", "Fluff", "Angst", "AU"]
  typed = choices.map(choice => words[Int(choice) % words.size])
  archive = read(header + "1,Trek,7,\"{typed.join(separator)}\"\n", separator)
  expect Set.of(archive.stories[0].tags.map(tag => archive.tags.spellings[tag]))
    == Set.of(typed.filter(word => word != "").map(word => "{word}"))
}

test "an author's whole number is kept, so that two authors never count as one" (author: u64) {
  expect read(header + "1,Trek,{author},a\n").stories[0].author == author
}

fn mistake_in(text: Str) -> Text {
  _ = read(text) catch e { return "{e.line}: {e.message}" }
  "none"
}

expect mistake_in(header) == "none"
expect mistake_in("") == "1: there's no column named story"
expect mistake_in("story,fandom,tags\n") == "1: there's no column named author"
expect mistake_in(header + "1,Trek,1,a\n2,Trek,1,a\n1,Wars,1,a") == "4: story 1 is listed twice"
expect mistake_in(header + " ,Trek,1,a") == "2: story: can't be blank"
expect mistake_in(header + "1,,1,a") == "2: fandom: can't be blank"
expect mistake_in(header + "1,\u{200b} \u{feff},1,a") == "2: fandom: can't be blank"
expect mistake_in(header + "1,Trek,Ann,a") == "2: author: must be a whole number, 0 or more"

expect mistake_in(header + "1,Trek,,a")
  == "2: author: is empty, but must be a whole number, 0 or more"

expect mistake_in(header + "1,Trek,1,a,b")
  == "2: a row has a different number of cells than the header"

// The last of these columns is an extra one.
const with_notes = "story,fandom,author,tags,notes\n"

fn empty_cells(choices: [u8]) -> List<Text> {
  cells = ["", " ", "\t ", "\u{a0}", "\"\"", "\"  \""]
  choices.map(choice => "{cells[Int(choice) % cells.size]}")
}

test "rows of empty cells change nothing but line numbers, wherever they are" (
  gaps: List<(u8, [u8; 5])>,
) {
  stories: List<Text> = ["2,Trek,7,a,", "1,Wars,8,,"]
  var rows = copy stories
  for (place, choices) in gaps {
    rows.insert(Int(place) % (rows.size + 1), empty_cells(choices).join(","))
  }

  text = with_notes + rows.join(each("\n", "\r\n"))
  expect read(text).stories == read(with_notes + stories.join("\n")).stories
  expect mistake_in(text + "\n3,,9,a,") == "{rows.size + 2}: fandom: can't be blank"
}

test "a row with anything in it isn't skipped" (choices: [u8; 5]) {
  var cells = empty_cells(choices)
  cells[each(0..5)] = "7"
  expect mistake_in(with_notes + cells.join(",")).starts_with("2: ")
}

test "an empty row with the wrong number of cells is refused" {
  expect mistake_in(with_notes + each(" ", ",", ",,,", ",,,,,"))
    == "2: a row has a different number of cells than the header"
}

test "a damaged file is either read or refused" (position: u16, new_byte: u8?) {
  var bytes = concat([header, "1,Trek,7,\"a, b\"\n2,Wars,8,c\n"])
  at = Int(position) % bytes.size
  if new_byte is some(byte) { bytes[at] = byte } else { bytes.truncate(at) }
  _ = mistake_in(bytes.utf8_lossy())
}
