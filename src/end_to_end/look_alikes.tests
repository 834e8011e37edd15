// With --wordings, tags that look alike are suggested as synonyms.
import server/scenarios { CommandResult }
import ../main { nothing, run_on, with_tool }
import ../samples { batch }

// Returns the queue for these look-alikes, given each one's tags, authors and stories.
fn worded_alike(pairs: [(Str, Str, Str, Str)]) -> Text {
  List
    .filled_by(pairs.size, at => {
      (tag, other, authors, stories) = pairs[at]
      "{at + 1}. \"{tag}\" may be a synonym of \"{other}\"\n"
        + "   worded alike; authors of each: {authors}\n"
        + "   stories with only \"{tag}\": {stories}\n"
    })
    .join("\n")
}

test "--wordings suggests tags that are alike in spacing, and then in order" with scenarios {
  batches = [
    batch(2, "F", "AU - Coffee Shop"),
    batch(4, "F", "Coffee Shop AU"),
    batch(2, "G", "Coffeeshop AU", author: 7),
    batch(1, "F", "coffee-shop AU!"),
    batch(1, "F", "Valentines Day"),
    batch(3, "F", "Valentine’s Day"),
    batch(1, "F", "Slow Burn"),
    batch(1, "F", "Slowburn"),
  ]

  stdout = worded_alike([
    ("Coffeeshop AU", "Coffee Shop AU", "1 and 4", "7"),
    ("coffee-shop AU!", "Coffee Shop AU", "1 and 4", "9"),
    ("Valentines Day", "Valentine’s Day", "1 and 3", "10"),
    ("AU - Coffee Shop", "Coffee Shop AU", "2 and 4", "1; 2"),
  ])

  with_tool(() => {
    expect run_on(batches) == nothing
    expect run_on(batches, options: "--wordings") == CommandResult { stdout }
  })
}

test "slashes, ampersands and digits keep tags apart" with scenarios {
  batches = [
    batch(3, "F", "Kirk/Spock"),
    batch(3, "F", "Kirk & Spock"),
    batch(1, "F", "Spock / Kirk"),
    batch(1, "F", "Kirk Spock"),
    batch(3, "F", "Season 1 Episode 2"),
    batch(1, "F", "Season 2 Episode 1"),
    batch(1, "F", "season1 episode2"),
    batch(3, "F", "Part 1.11"),
    batch(1, "F", "Part 11.1"),
    batch(3, "F", "!!!"),
    batch(1, "F", "???"),
  ]

  stdout = worded_alike([
    ("season1 episode2", "Season 1 Episode 2", "1 and 3", "13"),
    ("Spock / Kirk", "Kirk/Spock", "1 and 3", "7"),
  ])

  with_tool(() => {
    expect run_on(batches, options: "--wordings") == CommandResult { stdout }
  })
}

test "no look-alike joins a rejected pair or closes a loop" with scenarios {
  batches = [
    batch(5, "F", "Enemies to Lovers"),
    batch(3, "F", "Lovers to Enemies"),
    batch(1, "F", "lovers-to-enemies"),
    batch(1, "F", "Enemies-to-Lovers"),
    batch(3, "F", "Sick Fic"),
    batch(1, "F", "Sickfic"),
  ]

  rows = """
    rejected,Lovers to Enemies,synonym,Enemies to Lovers
    approved,Sickfic,narrower,Illness
    approved,Illness,narrower,Sick Fic
    """
  stdout = worded_alike([
    ("Enemies-to-Lovers", "Enemies to Lovers", "1 and 5", "10"),
    ("lovers-to-enemies", "Lovers to Enemies", "1 and 3", "9"),
  ])

  stderr = "story-tags: sheet: line 3: warning: no story has the tag \"Illness\"\n"
  with_tool(() => {
    expect run_on(batches, rows, "--wordings") == CommandResult { stdout, stderr }
  })
}

test "look-alikes follow the counted suggestions, each wording by itself" with scenarios {
  batches = [
    batch(3, "F", "Coffee, Alternate Universe"),
    batch(4, "F", "Coffee, AU"),
    batch(3, "F", "AU"),
    batch(1, "F", "alternate-universe"),
    batch(14, "F", ""),
  ]

  rows = "approved,AU,synonym,Alternate Universe\n"
  stdout = """
    1. "Coffee" may be narrower than "AU"
       together: 7 of 7 uses of "Coffee", and 7 of 10 of "AU"
       different authors: 7
       corrected chance: 2.5e-4
       stories with both: 1; 2; 3
       counterexamples with only "Coffee": none
       "AU" includes: "Alternate Universe"

    2. "alternate-universe" may be a synonym of "Alternate Universe"
       worded alike; authors of each: 1 and 3
       stories with only "alternate-universe": 11

    """
  with_tool(() => {
    expect run_on(batches, rows, "--wordings") == CommandResult { stdout }
    expect run_on(batches, rows, "--wordings --csv").stdout.lines()[1..] == [
      `"","Coffee","narrower","AU","7","7","10","7","2.5e-4","1; 2; 3","none","","",`
        + `"Alternate Universe"`,
      `"","alternate-universe","synonym","Alternate Universe","","1","3","","","","11","","",""`,
    ]
  })
}

test "a look-alike's stories have its own wording, and lack just the other's" with scenarios {
  batches = [
    batch(4, "F", "Sick Fic"),
    batch(1, "F", "Sickfic, Sick Fic"),
    batch(1, "F", "Illness"),
    batch(1, "F", "Sickfic, Unwell"),
  ]

  rows = "approved,Illness,synonym,Sickfic\napproved,Unwell,synonym,Sick Fic\n"
  stdout = worded_alike([("Sickfic", "Sick Fic", "2 and 5", "7")])
  with_tool(() => {
    expect run_on(batches, rows, "--wordings") == CommandResult { stdout }
  })
}
