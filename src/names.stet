// Numbers the names that people type, so that different spellings of one name share a number.
import unicode

pub type Names {
  pub readonly spellings: List<Text> = [],  // How each name was first spelled.
  by_key: Map<Text, Size> = Map(),
  by_typed: Map<Text, Size> = Map(),  // This saves working out a key for every use of a name.
}
  // No two numbers have the same name.
  claim every number, spelling in @spellings { @by_key.get(key_of(spelling)) == number }
  claim every key, number in @by_key {
    number < @spellings.size and key_of(@spellings[number]) == key
  }
  claim every typed, number in @by_typed { @means(typed, number) }

pub fn Names.new() -> Names { Names {} }

// Whether what someone typed is a way to write the name that has this tidy spelling.
pub spec fn is_spelling_of(typed: Str, spelling: Str) -> Bool {
  key_of(tidy(typed)) == key_of(spelling)
}

pub spec fn Names.means(self, typed: Str, number: Size) -> Bool {
  number < @spellings.size and is_spelling_of(typed, @spellings[number])
}

// What someone types can only mean one name.
pub proof fn has_one_meaning(names: Names, typed: Str, a: Size, b: Size) {
  claim if names.means(typed, a) and names.means(typed, b) { a == b }
}

// Returns the name's number, adding it if it's new, or none if it's blank.
pub fn Names.number(edit self, typed: Str) -> Size? {
  claim if result is some(number) { @means(typed, number) } else { tidy(typed).is_empty() }
  claim (old @spellings).is_prefix_of(@spellings)

  if @by_typed.get(typed) is some(known) { return known }

  spelling = tidy(typed)
  if spelling.is_empty() { return none }

  number = @by_key.get_or_insert(key_of(spelling), @spellings.size)
  if number == @spellings.size { @spellings.push(spelling) }
  @by_typed[typed] = number
  number
}

// Returns what all of a name's tidy spellings have in common.
//
// Our sheets put an apostrophe wherever a spreadsheet could run or convert what follows, and a
// spreadsheet may add or drop one. Nothing tells those from a name's own, so none of them count.
fn key_of(spelling: Str) -> Text {
  var unmarked = ""
  for c in unicode.split_prefix_where(spelling, c => c is '\'' | ' ').1.chars {
    is_mark = c == '\'' and unmarked.bytes.last() is some(',' | ';' | '"')
    if not is_mark { unmarked.push_char(c) }
  }

  unicode.name_key(unmarked)
}

// Returns the text's words with one space between them. Control characters count as spaces, so the
// result is safe to print.
pub fn tidy(typed: Str) -> Text {
  words = unicode.split_where(typed, c => c.is_space() or c.is_unsafe_to_print())
  words.filter(word => not word.is_empty()).join(" ")
}
