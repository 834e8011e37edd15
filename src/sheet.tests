data Pet { name: Text, kind: Text }
Pet is csv.Csv

// Returns each row's line and cells, or else the mistake.
fn read(text: Str) -> Text {
  var rows = List<Text>()
  each_row<Pet>(text, csv.RecordOptions {}, (pet, line) => {
    rows.push("{line}: {pet.name} the {pet.kind}")
  }) catch e {
    return "{e.line}: {e.message}"
  }

  rows.join("; ")
}

test "extra columns make no difference, whatever they're called and wherever they are" (
  extras: List<(u8, u8)>,
) {
  headings = ["Notes", "notes", " Notes ", "", " ", "1", "1 notes", "a,\"b\"", "two\nlines"]
  var header: List<Text> = ["Kind", "name"], row: List<Text> = ["cat", "Tom"]
  for (choice, place) in extras {
    at = Int(place) % (header.size + 1)
    header.insert(at, headings[Int(choice) % headings.size])
    row.insert(at, "extra")
  }

  var text = each("", "\u{feff}", "\n\n")
  csv.add_exact_row(edit text, header, ',')
  line = text.count("\n") + 1
  csv.add_exact_row(edit text, row, ',')
  expect read(text) == "{line}: Tom the cat"
}

test "a column that's needed can't be repeated, since either could be meant" {
  expect read("name,kind,{each("name", " NAME")}\nTom,cat,Rex\n")
    == "1: two columns have the same name"
}
