data Pet { name: Text, kind: Text }
Pet is csv.Csv

// Returns each row's line and cells, or else the mistake.
fn read(text: Str) -> Text {
  var rows = List<Text>()
  each_row<Pet>(text, csv.RecordOptions {}, (pet, line) => {
    rows.push("{line}: {pet.name} the {pet.kind}")
  }) catch e {
    return "{e.line}: {e.message}"
  }

  rows.join("; ")
}

test "extra columns make no difference, whatever they're called and wherever they are" (
  extras: List<(u8, u8)>,
) {
  headings = ["Notes", "notes", " Notes ", "", " ", "1", "1 notes", "a,\"b\"", "two\nlines"]
  var header: List<Text> = ["Kind", "name"], row: List<Text> = ["cat", "Tom"]
  for (choice, place) in extras {
    at = Int(place) % (header.size + 1)
    header.insert(at, headings[Int(choice) % headings.size])
    row.insert(at, "extra")
  }

  var text = each("", "\u{feff}", "\n\n")
  csv.add_exact_row(edit text, header, ',')
  line = text.count("\n") + 1
  csv.add_exact_row(edit text, row, ',')
  expect read(text) == "{line}: Tom the cat"
}

test "a column that's needed can't be repeated, since either could be meant" {
  expect read("name,kind,{each("name", " NAME")}\nTom,cat,Rex\n")
    == "1: two columns have the same name"
}

test "any mistake in the headings is reported on their line" {
  blanks = each(0..4)
  (headings, message) = each(
    ("name", "there's no column named kind"),
    ("\"two\nlines\",kind", "there's no column named name"),
    ("name,kind,name", "two columns have the same name"),
    ("name,kind,NAME", "two columns have the same name"),
  )

  start = "{each("", "\u{feff}")}{each("\n", "\r\n").repeat(blanks)}"
  expect read("{start}{headings}{each("", "\n\nTom\n")}") == "{blanks + 1}: {message}"
}

expect read("\n\n") == "1: there's no column named name"
