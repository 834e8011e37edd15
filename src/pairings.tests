test "a pairing is split at each slash and ampersand" {
  pairing = each("Kirk/Spock/McCoy", "Kirk & Spock & McCoy", "Kirk / Spock&McCoy")
  expect has_member(pairing, each("Kirk", "Spock", "McCoy"))
}

test "nothing else splits a tag" {
  expect not has_member(
    "Kirk{each(" ", " x ", " and ", "+", "|", "\\", "\u{ff0f}", "\u{ff06}")}Spock",
    "Spock",
  )
}

test "a member is one whole part" {
  expect not has_member("Kirk/Spock Prime", each("Spock", "Prime"))
  expect not has_member("Kirk/Spock", each("Spock Prime", "Kirk/Spock"))
  expect not has_member("Kirk/Spock/McCoy", "Kirk/Spock")
}

test "members are matched as tags are" {
  part = each(
    "RENÉ PICARD",
    "Rene\u{301} Picard",
    "Re\u{200b}né Picard",
    " 'René Picard",
    "’René Picard",
  )
  expect has_member("Q/{part}", each("René Picard", "'rené Pi\u{ad}card"))
}

test "a part that only looks like the tag isn't that tag" {
  expect not has_member(
    each("Q/Rene Picard", "Q/René-Picard", "Q/Re\u{200d}né Picard"),
    "René Picard",
  )
}

test "a pairing needs two parts that aren't blank" {
  blank = each("", " ", "\u{200b}", " \u{fe0f} ")
  expect not has_member(each("Spock", "Spock/{blank}", "{blank}&Spock", "/{blank}/Spock"), "Spock")
  expect has_member("Kirk/{blank}/Spock", "Spock")
}

expect has_member("Spock/Spock", "Spock")

// A lone apostrophe is a tag, though matching leaves as little of it as of a blank part.
expect not has_member("Kirk//Spock", "'") and has_member("Kirk/'", "'")
