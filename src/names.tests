import csv

expect tidy(" Slow\t\n Burn\u{1b}[2J ") == "Slow Burn [2J"

test "case, spacing and a leading apostrophe don't make a new name, but an accent does" {
  var names = Names()
  expect names.number(" Café  AU") == 0
  expect names.number(each(" Café  AU", "CAFÉ au", "cafe\u{301} AU", "'Café AU")) == 0
  expect names.number("Cafe AU") == 1
  expect names.number(each("", " \t")) is none
  expect names.spellings == ["Café AU", "Cafe AU"]
}

test "a name is the same when it's marked for a spreadsheet" {
  format = each(csv.ColumnFormat.codes, csv.ColumnFormat.words)
  pieces = ["'", "=", "-", ",", ";", "\"", " ", "7"]
  for at in 0..pieces.size.pow(4) {
    spelling = tidy(List.filled_by(4, n => pieces[at / pieces.size.pow(n) % pieces.size]).join(""))
    var writer = csv.Writer.for_people(',', [format])
    writer.write_row([spelling])
    expect key_of(tidy(csv.rows(writer.take_text(), ',')[0][0])) == key_of(spelling)
  }
}

expect key_of("We're") != key_of("Were")

const invisible = "\u{ad}\u{200b}\u{200e}\u{200f}\u{2060}\u{fe0e}\u{fe0f}\u{feff}"

fn through_a_sheet(spelling: Str) -> Text {
  var writer = csv.Writer.for_people(',', [:codes])
  writer.write_row([spelling])
  csv.rows(writer.take_text(), ',')[0][0]
}

test "an invisible character makes no difference anywhere in a name, or once it's on a sheet" {
  pieces = ["{each(invisible.char_list())}", " ", "'", ",", "=", "E", "\u{301}"]
  for at in 0..pieces.size.pow(4) {
    typed = List.filled_by(4, n => pieces[at / pieces.size.pow(n) % pieces.size]).join("")
    var names = Names()
    number = names.number(typed)
    expect names.number(typed.replace(pieces[0], "")) == number
    if number is some(tag) {
      expect names.number(through_a_sheet(names.spellings[tag])) == tag
    }
  }
}

test "a name is shown with its invisible characters, except those that aren't safe to print" {
  var names = Names()
  expect names.number("\u{200f}Cof\u{200e}fee Sh\u{ad}op ☕\u{fe0f}") == 0
  expect names.spellings == ["Coffee Sh\u{ad}op ☕\u{fe0f}"]
}

test "a joiner makes a new name" {
  expect key_of("a{each("\u{200c}", "\u{200d}")}b") != key_of("ab")
}

test "a name is the same in any spacing at a / or an &, with either apostrophe, and on a sheet" {
  // Each piece of a name, and another way to type it.
  pieces = [
    ("/", each(" /", "/\t", " \u{200b} /\u{a0}")),
    ("&", " & "),
    ("'", "’"),
    ("’", "'"),
    (" ", " "),
    (",", ","),
    ("=", "="),
    ("a", "a"),
  ]
  for at in 0..pieces.size.pow(4) {
    chosen = List.filled_by(4, n => pieces[at / pieces.size.pow(n) % pieces.size])
    var names = Names()
    number = names.number(chosen.map(piece => piece.1).join(""))
    expect names.number(chosen.map(piece => piece.0).join("")) == number
    if number is some(tag) {
      expect names.number(through_a_sheet(names.spellings[tag])) == tag
    }
  }
}

test "a space counts next to any other character" {
  for byte in u8('!')..=u8('~') {
    c = Char(byte)
    for spaced in ["a {c}b", "a{c} b"] { expect matches(spaced, "a{c}b") == (c is '/' | '&') }
  }
}

test "no other mark counts as an apostrophe" {
  expect not matches("Dean{each("‘ʼ`´′".char_list())}s", "Dean's")
}

expect not matches("Işık", "IŞIK") and not matches("a \u{ff0f} b", "a\u{ff0f}b")
