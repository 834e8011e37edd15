// Finds the tags that are worded alike. Here each wording stands alone.
import unicode
import ./archive { Archive, Story, Tag }
import ./lists
import ./names { Names }
import ./usage { Usage, rank }

// Tags that look like each other, commonest first.
pub type Group = Frozen<List<Tag>>

// A tag's place in its group. It stands for the pairs of that tag with each rarer one, since a
// large group has too many to list.
pub data Place { group: Group, at: Size } where at < group.size

pub fn Place.tag(self) -> Tag { @group[@at] }
pub fn Place.commoner(self) -> [Tag] { @group[..@at] }
pub fn Place.rarer(self) -> [Tag] { @group[@at + 1..] }

// Whether the tag is the rarer of one of the pairs that these places stand for.
pub spec fn is_rarer_in(places: [Place], tag: Tag) -> Bool {
  any place in places { place.rarer().has(tag) }
}

pub data LookAlikes {
  places: List<Place> = [],   // Those by spacing, then those by order. A pair may be in both.
  stories: List<Story> = [],  // The rarer tags' stories, copied before their wordings are merged.
}

// Whether it has just the same stories as these, for each rarer tag.
pub spec fn LookAlikes.are_from(self, typed: [Story]) -> Bool {
  every tag: Tag {
    if is_rarer_in(@places, tag) {
      @stories.filter(story => story.tags.has(tag)) == typed.filter(story => story.tags.has(tag))
    }
  }
}

pub fn find(archive: Archive, usage: Usage, min_authors: Int) -> LookAlikes {
  claim result.are_from(archive.stories)

  by_spacing = groups_by(archive.tags, usage, min_authors, words => words.join(""))
  by_order = groups_by(archive.tags, usage, min_authors, words => words.sorted().join(" "))
  places = places_in(by_spacing, usage, min_authors) + places_in(by_order, usage, min_authors)
  rarer = rarer_tags(by_spacing + by_order)
  stories = archive.stories.filter(story => story.tags.any(tag => rarer.has(tag)))
  prove every tag in rarer {
    stories.filter(story => story.tags.has(tag))
      == archive.stories.filter(story => story.tags.has(tag))
  } by {
    lists.filter_within(
      archive.stories,
      story => story.tags.any(each => rarer.has(each)),
      story => story.tags.has(tag),
    )
  }

  LookAlikes { places, stories }
}

// Returns the groups whose commonest tag has enough authors. Tags are alike if `pattern_of` makes
// the same of their words, and they have the same digits.
fn groups_by(
  tags: Names,
  usage: Usage,
  min_authors: Int,
  pattern_of: fn([Str]) -> Text,
) -> List<Group> {
  var groups = Map<(Text, Text), List<Tag>>()
  for tag in usage.commonest_first {
    key = tags.key(tag)
    words = words_of(key)
    if words.is_empty() { continue }

    pattern = (pattern_of(words), digits_of(key))
    if edit groups.get(pattern) is some(group) {
      group.push(tag)
    } else if usage.authors[tag] >= min_authors {
      groups[pattern] = [tag]
    }
  }

  groups.values().filter(group => group.size > 1).map(group => Frozen.of(group))
}

// Returns the places of the tags that have enough authors and a rarer look-alike, commonest first.
fn places_in(groups: [Group], usage: Usage, min_authors: Int) -> List<Place> {
  claim every place in result { groups.has(place.group) }

  var places = List<Place>()
  for group in groups {
    for at in 0..group.size - 1 {
      if usage.authors[group[at]] >= min_authors { places.push(Place { group, at }) }
    }
  }

  places.sort_by(place => rank(usage.authors, place.tag()))
  places
}

// Returns all but the commonest tag of each group.
fn rarer_tags(groups: [Group]) -> Set<Tag> {
  claim every group in groups {
    every at in 1..group.size { result.has(group[at]) }
  }

  var rarer = Set<Tag>()
  for group in groups { rarer.extend(group[1..]) }
  rarer
}

fn words_of(key: Str) -> List<Str> {
  var words = List<Str>(), start = 0, at = 0
  for c in key.chars {
    end = at + c.utf8_size()
    is_word = c is '/' | '&'
    if is_word or is_dropped(c) {
      if start < at { words.push(key[start..at]) }
      if is_word { words.push(key[at..end]) }
      start = end
    }

    at = end
  }

  if start < key.size { words.push(key[start..]) }
  words
}

fn is_dropped(c: Char) -> Bool {
  c is ' ' | '-' | '_' | '.' | ',' | ':' | ';' | '!' | '?' | '\'' | '"' | '(' | ')' | '–' | '—'
}

// Returns the runs of digits, with a space between them.
fn digits_of(key: Str) -> Text {
  unicode.split_where(key, c => c is not '0'..='9').filter(run => not run.is_empty()).join(" ")
}
