// These tests run the real main on a simulated machine. So do those in end_to_end/, which has a
// file for each subject, and shares the helpers here.
import csv
import server/scenarios { CommandResult, run_command, write_file }
import ./samples { Batch, batch, decisions_csv, stories_csv }

const sample: Str = embed "../sample/stories.csv"

// Its chances were checked by hand. Among 28 pairs, the first is 28 * 4/1140 * 1/153, and the
// second is 28/2 * (10/1140 * 135/3060 + 150/1140 * 5/3060).
pub const sample_queue: Str = embed "../sample/queue.txt"

// The sample's two suggestions, each as it reads at the top of a queue.
const hurt_comfort_first = `1. "H/C" may be a synonym of "Hurt/Comfort"`
pub const coffee_shop_first = `1. "Coffee Shop AU" may be narrower than "Alternate Universe"`

// With no decisions, these stories give `coffee_queue`.
pub const coffee_and_modern: List<Batch> = [
  batch(6, "F", "Coffee, AU"),
  batch(3, "F", "AU"),
  batch(1, "F", "Modern"),
  batch(10, "F", ""),
]

pub const coffee_queue = """
  1. "Coffee" may be narrower than "AU"
     together: 6 of 6 uses of "Coffee", and 6 of 9 of "AU"
     different authors: 6
     corrected chance: 2.2e-3
     stories with both: 1; 2; 3
     counterexamples with only "Coffee": none

  """

pub const nothing = CommandResult { stdout: "There's nothing to review.\n" }

// Runs the scene on a machine that has the sample in a file named stories.
pub fn with_tool(scene: fn()) {
  scenarios.run(main, autostart: false, files: [("stories", sample)], scene)
}

pub fn write_sheet(name: Str, rows: Str) { write_file(name, decisions_csv(rows)) }

// Runs the tool on these stories, and a sheet with these rows.
pub fn run_on(batches: [Batch], rows: Str = "", options: Str = "") -> CommandResult {
  write_sheet("sheet", rows)
  run_command("- -d sheet {options}", input: stories_csv(batches))
}

// Returns the printed sheet with this decision on every row.
pub fn filled_in(printed: Str, decision: Str) -> Text {
  printed.replace("\n\"\",", "\n{decision},")
}

// Expects a run with no warnings, and returns the first line of each suggestion.
pub fn headlines(ran: CommandResult) -> List<Text> {
  expect ran.exit_code == 0 and ran.stderr == ""
  ran.stdout.lines().filter(line => line.contains(" may be ")).map(line => "{line}")
}

pub fn refusal(exit_code: u8, message: Str) -> CommandResult {
  CommandResult { exit_code, stderr: "story-tags: {message}\n" }
}

test "the sample's queue, whatever the order of its rows" with scenarios {
  lines = sample.lines()
  backwards = "{lines[0]}\n{lines[1..].reversed().join("\n")}"
  with_tool(() => {
    expect run_command("stories") == CommandResult { stdout: sample_queue }
    expect run_command("-", input: backwards) == CommandResult { stdout: sample_queue }
  })
}

test "each option takes effect" with scenarios {
  with_tool(() => {
    expect headlines(run_command("stories --min-authors 6")) == [coffee_shop_first]
    expect headlines(run_command("stories --false-discovery-rate 0.001")) == [hurt_comfort_first]
    expect headlines(run_command("stories --min-overlap 90"))
      == [`1. "H/C" may be narrower than "Hurt/Comfort"`]
    expect run_command("stories --examples 1").stdout.contains("stories with both: 101\n")
    expect run_command("- --tag-separator +", input: sample.replace(", ", "+")).stdout
      == sample_queue
  })
}

test "a sheet's decisions apply when two volunteers have each added a column of notes"
    with scenarios {
  with_tool(() => {
    write_file("sheet", "decision,tag,relation,other,Notes,Notes\nrejected,H/C,,Hurt/Comfort,a,b\n")
    expect headlines(run_command("stories -d sheet")) == [coffee_shop_first]
  })
}

test "the sample's queue as a sheet, which decides nothing until it's filled in" with scenarios {
  with_tool(() => {
    printed = run_command("stories --csv").stdout
    expect printed.starts_with("\u{feff}")
    expect printed.lines() == [
      "decision,tag,relation,other,together,tag_uses,other_uses,authors,corrected_chance,"
        + "stories_with_both,only_tag,only_other,tag_includes,other_includes",
      `"","H/C","synonym","Hurt/Comfort","5","5","6","5","6.4e-4",`
        + `"101; 113; 137","none","140","",""`,
      `"","Coffee Shop AU","narrower","Alternate Universe","6","7","10","6","8.4e-3",`
        + `"103; 119; 121","112","","",""`,
    ]

    write_file("sheet", printed)
    expect run_command("stories -d sheet").stdout == sample_queue
  })
}

// The pieces of a tag that CSV or a spreadsheet treats specially.
const awkward: List<Text> = ["'", "=", "+", "-", "@", ",", ";", "\"", " ", "\n", "007", "É", "true"]

test "a pair that's rejected on the sheet stays out, however it's spelled" (pieces: List<u8>)
    with scenarios {
  tag = pieces.map(piece => awkward[Int(piece) % awkward.size]).join("") + "1"
  stories = stories_csv([batch(5, "F", "plain|{tag.replace("\"", "\"\"")}"), batch(9, "F", "")])
  with_tool(() => {
    printed = run_command("- --tag-separator '|' --csv", input: stories).stdout
    expect printed.lines().size == 2
    write_file("sheet", filled_in(printed, "rejected"))
    expect run_command("- --tag-separator '|' -d sheet", input: stories) == nothing
  })
}

test "a rejection that's written by hand holds for a tag that looks marked for a spreadsheet"
    with scenarios {
  tag = each("a;'=b", "a,'-b", `a,""'@b`, "a\t'+b")
  stories = stories_csv([batch(5, "F", "plain|{tag}"), batch(9, "F", "")])
  with_tool(() => {
    write_sheet("sheet", "rejected,plain,,\"{tag}\"\n")
    expect run_command("- --tag-separator '|'", input: stories).stdout.starts_with("1. ")
    expect run_command("- --tag-separator '|' -d sheet", input: stories) == nothing
  })
}

test "a rejection holds for a tag that a spreadsheet could take for a date or a time"
    with scenarios {
  // A spreadsheet saves such a cell in its own format, unless it starts with an apostrophe.
  (tag, converted) = each(("October 31", "31-Oct"), ("March 2020", "Mar-20"), ("3 AM", "3:00 AM"))
  stories = stories_csv([batch(5, "F", each("plain,{tag}", "{tag},plain")), batch(9, "F", "")])
  with_tool(() => {
    row = csv.rows(run_command("- --csv", input: stories).stdout, ',')[1]
    saved = row[1..4].map(cell => if cell == tag { converted } else { cell[..] })
    write_sheet("sheet", "rejected,{saved.join(",")}\n")
    expect run_command("- -d sheet", input: stories) == nothing
  })
}

test "a tag can't run as a formula" with scenarios {
  stories = stories_csv([batch(5, "F", "=1+1,b"), batch(9, "F", "")])
  with_tool(() => {
    expect run_command("- --csv", input: stories).stdout.contains("'=1+1")
  })
}

test "a row of empty cells among the stories is skipped, but still counts as a line"
    with scenarios {
  stories = stories_csv([batch(5, "F", "A, B"), batch(20, "F", "Other")])
  stdout = """
    1. "A" may be a synonym of "B"
       together: 5 of 5 uses of "A", and 5 of 5 of "B"
       different authors: 5
       corrected chance: 5.6e-5
       stories with both: 1; 2; 3
       counterexamples with only "A": none
       counterexamples with only "B": none

    """
  with_tool(() => {
    write_file("gaps", stories.replace("\n3,", "\n,,,\n3,") + " ,, ,\n,,,\n")
    expect run_command("gaps") == CommandResult { stdout }
    write_file("gaps", "story,fandom,author,tags\n1,F,1,A\n,,,\n,,,B\n")
    expect run_command("gaps")
      == refusal(1, "gaps: line 4: author: is empty, but must be a whole number, 0 or more")
  })
}

test "a missing column is reported on the line that the headings are on" with scenarios {
  with_tool(() => {
    write_file("late", "\n\nstory,fandom,tags\n1,F,Fluff\n")
    expect run_command("late") == refusal(1, "late: line 3: there's no column named author")
  })
}

test "bad input is refused, and no queue is printed" with scenarios {
  with_tool(() => {
    write_file("latin", concat(["caf", [0xe9]]))
    expect run_command("x") == refusal(1, "x: no such file or folder")
    expect run_command("stories -d x") == refusal(1, "x: no such file or folder")
    expect run_command("latin") == refusal(1, "latin: the file isn't UTF-8")
    expect run_command("stories -d stories")
      == refusal(1, "stories: line 1: there's no column named decision")
    expect run_command("stories --min-overlap 0")
      == refusal(2, "--min-overlap must be 1 to 100 (see --help)")
    expect run_command("stories --false-discovery-rate 0")
      == refusal(2, "--false-discovery-rate: must be above 0 and at most 1 (see --help)")
  })
}

test "a spreadsheet's export is read, with its own columns, order and separator" with scenarios {
  var input = "Tags,Title,AUTHOR,Fandom,Story\r\n"
  for author in reverse 1..21 {
    tags = if author <= 5 { "Oh, No|Angst" } else if author <= 8 { "Angst" } else { "" }
    input.add("\"{tags}\",Title {author},{author},Trek,{author + 7}\r\n")
  }

  stdout = """
    1. "Oh, No" may be narrower than "Angst"
       together: 5 of 5 uses of "Oh, No", and 5 of 8 of "Angst"
       different authors: 5
       corrected chance: 3.6e-3
       stories with both: 8; 9; 10
       counterexamples with only "Oh, No": none

    """
  with_tool(() => {
    expect run_command("- --tag-separator '|'", input: input) == CommandResult { stdout }
  })
}

test "looser options let a weak link through" with scenarios {
  batches = [
    batch(2, "F", "Coffee, AU"),
    batch(1, "F", "Coffee"),
    batch(3, "F", "AU"),
    batch(14, "F", ""),
  ]
  options = "--min-authors 2 --min-overlap 60 --false-discovery-rate 0.2"
  stdout = """
    1. "Coffee" may be narrower than "AU"
       together: 2 of 3 uses of "Coffee", and 2 of 5 of "AU"
       different authors: 2
       corrected chance: 1.4e-1
       stories with both: 1; 2
       counterexamples with only "Coffee": 3

    """
  with_tool(() => {
    expect run_on(batches, options: options) == CommandResult { stdout }
  })
}

test "a sheet marks both a date and a formula with an apostrophe" with scenarios {
  batches = [batch(5, "F", "October 31, =Spooky="), batch(9, "F", "")]
  stdout = "\u{feff}decision,tag,relation,other,together,tag_uses,other_uses,authors,"
    + "corrected_chance,stories_with_both,only_tag,only_other,tag_includes,other_includes\r\n"
    + `"","'October 31","synonym","'=Spooky=","5","5","5","5","5.0e-4",`
    + `"1; 2; 3","none","none","",""`
    + "\r\n"
  with_tool(() => {
    expect run_on(batches, options: "--csv") == CommandResult { stdout }
  })
}
