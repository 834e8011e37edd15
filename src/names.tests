import csv

// Returns every list of `count` of these pieces, in which a piece may come more than once.
fn sequences<T: Copy>(pieces: [T], count: Size) -> List<List<T>> {
  if count == 0 { return [[]] }
  sequences(pieces, count - 1).flat_map(start => pieces.map(piece => start + [piece]))
}

expect sequences([1, 2], 2) == [[1, 1], [1, 2], [2, 1], [2, 2]]

// Returns the cell that's read back once the spelling has been printed on a sheet.
fn through_a_sheet(spelling: Str, format: csv.ColumnFormat = :codes) -> Text {
  var writer = csv.Writer.for_people(',', [format])
  writer.write_row([spelling])
  csv.rows(writer.take_text(), ',')[0][0]
}

expect tidy(" Slow\t\n Burn\u{1b}[2J ") == "Slow Burn [2J"

test "case, spacing and a leading apostrophe don't make a new name, but an accent does" {
  var names = Names()
  expect names.number(" Café  AU") == 0
  expect names.number(each(" Café  AU", "CAFÉ au", "cafe\u{301} AU", "'Café AU")) == 0
  expect names.number("Cafe AU") == 1
  expect names.number(each("", " \t")) is none
  expect names.spellings == ["Café AU", "Cafe AU"]
}

test "a name is the same when it's marked for a spreadsheet" {
  format = each(csv.ColumnFormat.codes, csv.ColumnFormat.words)
  pieces = ["'", "=", "-", ",", ";", "\"", " ", "7"]
  for chosen in sequences(pieces, 4) {
    spelling = tidy(chosen.join(""))
    expect key_of(tidy(through_a_sheet(spelling, format))) == key_of(spelling)
  }
}

expect key_of("We're") != key_of("Were")

const invisible = "\u{ad}\u{200b}\u{200e}\u{200f}\u{2060}\u{fe0e}\u{fe0f}\u{feff}"

test "an invisible character makes no difference anywhere in a name, or once it's on a sheet" {
  pieces = ["{each(invisible.char_list())}", " ", "'", ",", "=", "E", "\u{301}"]
  for chosen in sequences(pieces, 4) {
    typed = chosen.join("")
    var names = Names()
    number = names.number(typed)
    expect names.number(typed.replace(pieces[0], "")) == number
    if number is some(tag) {
      expect names.number(through_a_sheet(names.spellings[tag])) == tag
    }
  }
}

test "a name is shown with its invisible characters, except those that aren't safe to print" {
  var names = Names()
  expect names.number("\u{200f}Cof\u{200e}fee Sh\u{ad}op ☕\u{fe0f}") == 0
  expect names.spellings == ["Coffee Sh\u{ad}op ☕\u{fe0f}"]
}

test "a joiner makes a new name" {
  expect key_of("a{each("\u{200c}", "\u{200d}")}b") != key_of("ab")
}

test "a name is the same in any spacing at a / or an &, with either apostrophe, and on a sheet" {
  // Each piece of a name, and another way to type it.
  pieces = [
    ("/", each(" /", "/\t", " \u{200b} /\u{a0}")),
    ("&", " & "),
    ("'", "’"),
    ("’", "'"),
    (" ", " "),
    (",", ","),
    ("=", "="),
    ("a", "a"),
  ]
  for chosen in sequences(pieces, 4) {
    var names = Names()
    number = names.number(chosen.map(piece => piece.1).join(""))
    expect names.number(chosen.map(piece => piece.0).join("")) == number
    if number is some(tag) {
      expect names.number(through_a_sheet(names.spellings[tag])) == tag
    }
  }
}

test "a space counts next to any other character" {
  for byte in u8('!')..=u8('~') {
    c = Char(byte)
    for spaced in ["a {c}b", "a{c} b"] { expect matches(spaced, "a{c}b") == (c is '/' | '&') }
  }
}

test "no other mark counts as an apostrophe" {
  expect not matches("Dean{each("‘ʼ`´′".char_list())}s", "Dean's")
}

expect not matches("Işık", "IŞIK") and not matches("a \u{ff0f} b", "a\u{ff0f}b")
