// The sheet that --csv prints is safe in a spreadsheet, and reads back with the same tags.
import csv
import server/scenarios { CommandResult, run_command, write_file }
import ../main { filled_in, nothing, run_on, sample_queue, with_tool, write_sheet }
import ../samples { batch, stories_csv }

// The pieces of a tag that CSV or a spreadsheet treats specially.
const awkward: List<Text> = ["'", "=", "+", "-", "@", ",", ";", "\"", " ", "\n", "007", "É", "true"]

test "the sample's queue as a sheet, which decides nothing until it's filled in" with scenarios {
  with_tool(() => {
    printed = run_command("stories --csv").stdout
    expect printed.starts_with("\u{feff}")
    expect printed.lines() == [
      "decision,tag,relation,other,together,tag_uses,other_uses,authors,corrected_chance,"
        + "stories_with_both,only_tag,only_other,tag_includes,other_includes",
      `"","H/C","synonym","Hurt/Comfort","5","5","6","5","6.4e-4",`
        + `"101; 113; 137","none","140","",""`,
      `"","Coffee Shop AU","narrower","Alternate Universe","6","7","10","6","8.4e-3",`
        + `"103; 119; 121","112","","",""`,
    ]

    write_file("sheet", printed)
    expect run_command("stories -d sheet").stdout == sample_queue
  })
}

test "a sheet marks both a date and a formula with an apostrophe" with scenarios {
  batches = [batch(5, "F", "October 31, =Spooky="), batch(9, "F", "")]
  stdout = "\u{feff}decision,tag,relation,other,together,tag_uses,other_uses,authors,"
    + "corrected_chance,stories_with_both,only_tag,only_other,tag_includes,other_includes\r\n"
    + `"","'October 31","synonym","'=Spooky=","5","5","5","5","5.0e-4",`
    + `"1; 2; 3","none","none","",""`
    + "\r\n"
  with_tool(() => {
    expect run_on(batches, options: "--csv") == CommandResult { stdout }
  })
}

test "a tag can't run as a formula" with scenarios {
  stories = stories_csv([batch(5, "F", "=1+1,b"), batch(9, "F", "")])
  with_tool(() => {
    expect run_command("- --csv", input: stories).stdout.contains("'=1+1")
  })
}

test "a pair that's rejected on the sheet stays out, however it's spelled" (pieces: List<u8>)
    with scenarios {
  tag = pieces.map(piece => awkward[Int(piece) % awkward.size]).join("") + "1"
  stories = stories_csv([batch(5, "F", "plain|{tag.replace("\"", "\"\"")}"), batch(9, "F", "")])
  with_tool(() => {
    printed = run_command("- --tag-separator '|' --csv", input: stories).stdout
    expect printed.lines().size == 2
    write_file("sheet", filled_in(printed, "rejected"))
    expect run_command("- --tag-separator '|' -d sheet", input: stories) == nothing
  })
}

test "a rejection that's written by hand holds for a tag that looks marked for a spreadsheet"
    with scenarios {
  tag = each("a;'=b", "a,'-b", `a,""'@b`, "a\t'+b")
  stories = stories_csv([batch(5, "F", "plain|{tag}"), batch(9, "F", "")])
  with_tool(() => {
    write_sheet("sheet", "rejected,plain,,\"{tag}\"\n")
    expect run_command("- --tag-separator '|'", input: stories).stdout.starts_with("1. ")
    expect run_command("- --tag-separator '|' -d sheet", input: stories) == nothing
  })
}

test "a rejection holds for a tag that a spreadsheet could take for a date or a time"
    with scenarios {
  // A spreadsheet saves such a cell in its own format, unless it starts with an apostrophe.
  (tag, converted) = each(("October 31", "31-Oct"), ("March 2020", "Mar-20"), ("3 AM", "3:00 AM"))
  stories = stories_csv([batch(5, "F", each("plain,{tag}", "{tag},plain")), batch(9, "F", "")])
  with_tool(() => {
    row = csv.rows(run_command("- --csv", input: stories).stdout, ',')[1]
    saved = row[1..4].map(cell => if cell == tag { converted } else { cell[..] })
    write_sheet("sheet", "rejected,{saved.join(",")}\n")
    expect run_command("- -d sheet", input: stories) == nothing
  })
}
