// Numbers the names that people type, so that different spellings of one name share a number.
import unicode

pub type Names {
  pub readonly spellings: List<Text> = [],  // How each name was first spelled.
  by_key: Map<Text, Size> = Map(),
  by_typed: Map<Text, Size> = Map(),  // This saves working out a key for every use of a name.
}
  // No two numbers have the same name.
  claim every number, spelling in @spellings { @by_key.get(key_of(spelling)) == number }
  claim every key, number in @by_key {
    number < @spellings.size and key_of(@spellings[number]) == key
  }
  claim every typed, number in @by_typed { @means(typed, number) }

pub fn Names.new() -> Names { Names {} }

// Whether what someone typed is a way to write the name that has this tidy spelling.
pub spec fn is_spelling_of(typed: Str, spelling: Str) -> Bool {
  key_of(spelling_of(typed)) == key_of(spelling)
}

pub spec fn Names.means(self, typed: Str, number: Size) -> Bool {
  number < @spellings.size and is_spelling_of(typed, @spellings[number])
}

// What someone types can only mean one name.
pub proof fn has_one_meaning(names: Names, typed: Str, a: Size, b: Size) {
  claim if names.means(typed, a) and names.means(typed, b) { a == b }
}

// Returns the name's number, adding it if it's new, or none if it's blank.
pub fn Names.number(edit self, typed: Str) -> Size? {
  claim if result is some(number) { @means(typed, number) } else { visible(typed).is_empty() }
  claim (old @spellings).is_prefix_of(@spellings)

  if @by_typed.get(typed) is some(known) { return known }

  if is_blank(typed) { return none }

  spelling = spelling_of(typed)
  number = @by_key.get_or_insert(key_of(spelling), @spellings.size)
  if number == @spellings.size { @spellings.push(spelling) }
  @by_typed[typed] = number
  number
}

// Returns the name's number, if it has one.
pub fn Names.find(self, typed: Str) -> Size? {
  claim every number: Size { (result == number) == @means(typed, number) }

  @by_key.get(key_of(spelling_of(typed)))
}

// Returns the name as it's matched.
pub fn Names.key(self, number: Size) -> Text { key_of(@spellings[number]) }

pub fn is_blank(typed: Str) -> Bool { visible(typed).is_empty() }

pub fn matches(typed: Str, spelling: Str) -> Bool {
  claim result == is_spelling_of(typed, spelling)

  key_of(spelling_of(typed)) == key_of(spelling)
}

// Returns the name as it's shown. It keeps its invisible characters, since some change how an emoji
// looks, except for the direction marks, which `tidy` would turn into spaces that split a word.
fn spelling_of(typed: Str) -> Text {
  tidy(without(typed, c => is_invisible(c) and c.is_unsafe_to_print()))
}

// Returns what all of a name's tidy spellings have in common.
//
// Our sheets put an apostrophe wherever a spreadsheet could run or convert what follows, and a
// spreadsheet may add or drop one. Nothing tells those from a name's own, so none of them count.
fn key_of(spelling: Str) -> Text {
  plain = visible(spelling)
    .replace("’", "'")
    .replace(" /", "/")
    .replace("/ ", "/")
    .replace(" &", "&")
    .replace("& ", "&")

  var unmarked = ""
  for c in unicode.split_prefix_where(plain, c => c is '\'' | ' ').1.chars {
    is_mark = c == '\'' and unmarked.bytes.last() is some(',' | ';' | '"')
    if not is_mark { unmarked.push_char(c) }
  }

  unicode.name_key(unmarked)
}

fn visible(typed: Str) -> Text { tidy(without(typed, is_invisible)) }

// The joiners U+200C and U+200D aren't here, since they change how words and emoji look.
fn is_invisible(c: Char) -> Bool {
  c is '\u{ad}' | '\u{200b}' | '\u{200e}' | '\u{200f}' | '\u{2060}' | '\u{fe0e}' | '\u{fe0f}'
    | '\u{feff}'
}

fn without(text: Str, is_dropped: pure fn(Char) -> Bool) -> Text {
  unicode.split_where(text, is_dropped).join("")
}

// Returns the text's words with one space between them. Control characters count as spaces, so the
// result is safe to print.
pub fn tidy(typed: Str) -> Text {
  words = unicode.split_where(typed, c => c.is_space() or c.is_unsafe_to_print())
  words.filter(word => not word.is_empty()).join(" ")
}
