// Numbers the names that people type, so that different spellings of one name share a number.
import unicode

pub type Names {
  pub readonly spellings: List<Text> = [],  // How each name was first spelled.
  by_key: Map<Text, Size> = Map(),
  by_typed: Map<Text, Size> = Map(),  // This saves working out a key for every use of a name.
}

pub fn Names.new() -> Names { Names {} }

// Returns the name's number, adding it if it's new, or none if it's blank.
pub fn Names.number(edit self, typed: Str) -> Size? {
  if @by_typed.get(typed) is some(known) { return known }

  spelling = tidy(typed)
  if spelling.is_empty() { return none }

  // A spreadsheet may add or drop an apostrophe at the start of a cell.
  key = unicode.name_key(unicode.split_prefix_where(spelling, c => c is '\'' | ' ').1)
  number = @by_key.get_or_insert(key, @spellings.size)
  if number == @spellings.size { @spellings.push(spelling) }
  @by_typed[typed] = number
  number
}

// Returns the text's words with one space between them. Control characters count as spaces, so the
// result is safe to print.
pub fn tidy(typed: Str) -> Text {
  words = unicode.split_where(typed, c => c.is_space() or c.is_unsafe_to_print())
  words.filter(word => not word.is_empty()).join(" ")
}

expect tidy(" Slow\t\n Burn\u{1b}[2J ") == "Slow Burn [2J"

test "case, spacing and a leading apostrophe don't make a new name, but an accent does" {
  var names = Names()
  expect names.number(" Café  AU") == 0
  expect names.number(each(" Café  AU", "CAFÉ au", "cafe\u{301} AU", "'Café AU")) == 0
  expect names.number("Cafe AU") == 1
  expect names.number(each("", " \t")) is none
  expect names.spellings == ["Café AU", "Cafe AU"]
}
