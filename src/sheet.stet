// Reads the CSV files that volunteers supply.
import csv
import unicode

pub data Mistake { line: Int, message: Text }
pub data BadInput { message: Text }

pub fn Mistake.in_file(self, name: Str) -> BadInput {
  BadInput { message: "{name}: line {@line}: {@message}" }
}

// Passes each row to `handle`, with its line number. The header has to name each of Row's fields,
// in any case and any order, and may have other columns too. A row of empty cells is skipped.
pub fn each_row<Row: csv.Csv + Owned>(
  text: Str,
  options: csv.RecordOptions,
  handle: fn(Row, Int) fails Mistake,
) {
  read_rows<Row>(text, options, handle) catch e {
    fail match e {
      Mistake(mistake) => mistake
      csv.ParseError(error) => Mistake { line: error.line, message: "{error.kind.message()}" }
      csv.RecordError(error) => Mistake {
        line: error.line,
        message: "{error.column}: {error.message}",
      }
    }
  }
}

fn read_rows<Row: csv.Csv + Owned>(
  text: Str,
  options: csv.RecordOptions,
  handle: fn(Row, Int) fails Mistake,
) {
  needed = csv.column_names<Row>()
  numbered = number_extra_columns(text, needed)
  var reader = csv.named_reader(numbered, ',')
  reader.rename_columns(heading => column_name(heading))
  for column in needed {
    if not reader.names.has(column) {
      fail Mistake { line: reader.line, message: "there's no column named {column}" }
    }
  }

  decode_rest<Row>(edit reader, options, handle)
}

fn column_name(heading: Str) -> Text { heading.trim().lower_ascii() }

// The reader refuses any two columns with the same name, so this puts a number in each heading that
// isn't needed. The rest of the heading stays, since its line breaks count toward line numbers.
fn number_extra_columns(text: Str, needed: [Text]) -> Text {
  var header = csv.reader(text, ','), changes = List<csv.Change>()
  if header.next() {
    for at, heading in header.row {
      if not needed.has(column_name(heading)) {
        changes.push(:set(header.row_number, at, "{at} {heading}"))
      }
    }
  }

  csv.with_changes(text, csv.Writer.for_programs(','), changes) catch csv.MissingRow(_) {
    panic("the header is a row")
  }
}

fn decode_rest<Row: csv.Csv + Owned>(
  edit reader: csv.Reader,
  options: csv.RecordOptions,
  handle: fn(Row, Int) fails Mistake,
) {
  // Each row that the reader finds is decoded, unless it's empty.
  claim if succeeds {
    is_at_empty_row.calls.size == csv.Reader.next.calls.size - 1
      and csv.Reader.decode.calls.size == is_at_empty_row.calls.count(call => call.result == false)
  }

  while reader.next() {
    if not is_at_empty_row(reader) { handle(reader.decode<Row>(options), reader.line) }
  }
}

fn is_at_empty_row(reader: csv.Reader) -> Bool {
  reader.row.all(cell => unicode.trim(cell).is_empty())
}

pub fn blank(line: Int, column: Str) -> Mistake {
  Mistake { line, message: "{column}: can't be blank" }
}
