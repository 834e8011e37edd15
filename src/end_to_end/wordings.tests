// Approved synonyms are the wordings of one tag.
import csv
import server/scenarios { CommandResult, write_file }
import ../main { filled_in, nothing, run_on, with_tool }
import ../samples { Batch, batch }

const split_link: List<Batch> = [
  batch(4, "F", "Coffee, Alternate Universe"),
  batch(4, "F", "Coffee, AU"),
  batch(3, "F", "AU"),
  batch(1, "F", "Alternate Universe"),
  batch(1, "F", "A.U."),
  batch(17, "F", ""),
]

const au_synonyms = "approved,AU,synonym,Alternate Universe\napproved,A.U.,synonym,AU\n"

test "approved synonyms count as one tag, under its commonest wording" with scenarios {
  stdout = """
    1. "Coffee" may be narrower than "AU"
       together: 8 of 8 uses of "Coffee", and 8 of 13 of "AU"
       different authors: 8
       corrected chance: 2.2e-4
       stories with both: 1; 2; 3
       counterexamples with only "Coffee": none
       "AU" includes: "Alternate Universe"; "A.U."

    """
  with_tool(() => {
    expect run_on(split_link).stdout.starts_with(`1. "Alternate Universe" may be narrower`)
    expect run_on(split_link, au_synonyms) == CommandResult { stdout }
  })
}

test "a sheet lists a tag's other wordings without quotes, and still reads back" with scenarios {
  with_tool(() => {
    printed = run_on(split_link, au_synonyms, "--csv").stdout
    expect csv.rows(printed, ',')[1][12..] == ["", "Alternate Universe; A.U."]
    write_file("filled", filled_in(printed, "rejected"))
    expect run_on(split_link, au_synonyms, "-d filled") == nothing
  })
}

test "another wording can't run as a formula" with scenarios {
  batches = [batch(4, "F", "a, b"), batch(1, "F", "=1+1, =2+2, b"), batch(9, "F", "")]
  with_tool(() => {
    printed = run_on(batches, "approved,a,synonym,=1+1\napproved,a,synonym,=2+2\n", "--csv").stdout
    expect csv.rows(printed, ',')[1][12..] == ["'=1+1; =2+2", ""]
  })
}

test "an author's one story is their first with any wording, through any chain" with scenarios {
  batches = [
    batch(1, "F", "Cafe, Alt Universe", author: 1),
    batch(1, "F", "Coffee, Cafe, AU"),
    batch(1, "F", "Barista", author: 3),
    batch(1, "G", "Coffee, AU", author: 3),
    batch(2, "F", "Coffee, AU"),
    batch(1, "F", "Cafe, AU"),
    batch(1, "F", "Coffee, Modern AU"),
    batch(1, "F", "Cafe", author: 1),
    batch(2, "F", "AU"),
    batch(1, "F", "Alt Universe"),
    batch(14, "F", ""),
  ]

  rows = """
    approved,Coffee,synonym,Coffee Shop
    approved,Coffee Shop,synonym,Cafe
    approved,Barista,synonym,Cafe
    approved,AU,synonym,Alt Universe
    approved,Modern AU,synonym,AU
    """
  stdout = """
    1. "Coffee" may be narrower than "AU"
       together: 6 of 7 uses of "Coffee", and 6 of 9 of "AU"
       different authors: 6
       corrected chance: 3.7e-3
       stories with both: 1
       counterexamples with only "Coffee": 3
       "Coffee" includes: "Cafe"
       "AU" includes: "Alt Universe"

    """
  stderr = "story-tags: sheet: line 2: warning: no story has the tag \"Coffee Shop\"\n"
  with_tool(() => {
    expect run_on(batches, rows, "--examples 1") == CommandResult { stdout, stderr }
  })
}

test "a rejection of any wordings covers the tags that they're counted as" with scenarios {
  batches = [
    batch(3, "F", "Coffee, Alternate Universe"),
    batch(4, "F", "Cafe, AU"),
    batch(3, "F", "AU"),
    batch(3, "F", "Slow Burn"),
    batch(1, "F", "Slowburn"),
    batch(14, "F", ""),
  ]

  approved = "approved,AU,synonym,Alternate Universe\napproved,Cafe,synonym,Coffee\n"
  with_tool(() => {
    expect run_on(batches, approved).stdout.starts_with(`1. "Cafe" may be narrower than "AU"`)
    expect run_on(batches, approved + "rejected,Coffee,narrower,Alternate Universe\n") == nothing
  })
}

test "ties fall as if every author had typed the commonest wording" with scenarios {
  rest: List<Batch> = [batch(4, "F", "c, d"), batch(3, "F", "a, b"), batch(20, "F", "")]
  with_tool(() => {
    same = run_on([batch(1, "F", "a, b")] + rest)
    expect same.stdout.starts_with(`1. "a" may be a synonym of "b"`)
    expect run_on([batch(1, "F", "x, b")] + rest, "approved,a,synonym,x\n").stdout
      == same.stdout.replace("\n\n", "\n   \"a\" includes: \"x\"\n\n")
  })
}
