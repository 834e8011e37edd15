// Which files are accepted, and the messages for the rest.
import server/scenarios { CommandResult, run_command, write_file }
import ../main { coffee_shop_first, headlines, refusal, with_tool }
import ../samples { batch, stories_csv }

test "a spreadsheet's export is read, with its own columns, order and separator" with scenarios {
  var input = "Tags,Title,AUTHOR,Fandom,Story\r\n"
  for author in reverse 1..21 {
    tags = if author <= 5 { "Oh, No|Angst" } else if author <= 8 { "Angst" } else { "" }
    input.add("\"{tags}\",Title {author},{author},Trek,{author + 7}\r\n")
  }

  stdout = """
    1. "Oh, No" may be narrower than "Angst"
       together: 5 of 5 uses of "Oh, No", and 5 of 8 of "Angst"
       different authors: 5
       corrected chance: 3.6e-3
       stories with both: 8; 9; 10
       counterexamples with only "Oh, No": none

    """
  with_tool(() => {
    expect run_command("- --tag-separator '|'", input: input) == CommandResult { stdout }
  })
}

test "a sheet's decisions apply when two volunteers have each added a column of notes"
    with scenarios {
  with_tool(() => {
    write_file("sheet", "decision,tag,relation,other,Notes,Notes\nrejected,H/C,,Hurt/Comfort,a,b\n")
    expect headlines(run_command("stories -d sheet")) == [coffee_shop_first]
  })
}

test "a row of empty cells among the stories is skipped, but still counts as a line"
    with scenarios {
  stories = stories_csv([batch(5, "F", "A, B"), batch(20, "F", "Other")])
  stdout = """
    1. "A" may be a synonym of "B"
       together: 5 of 5 uses of "A", and 5 of 5 of "B"
       different authors: 5
       corrected chance: 5.6e-5
       stories with both: 1; 2; 3
       counterexamples with only "A": none
       counterexamples with only "B": none

    """
  with_tool(() => {
    write_file("gaps", stories.replace("\n3,", "\n,,,\n3,") + " ,, ,\n,,,\n")
    expect run_command("gaps") == CommandResult { stdout }
    write_file("gaps", "story,fandom,author,tags\n1,F,1,A\n,,,\n,,,B\n")
    expect run_command("gaps")
      == refusal(1, "gaps: line 4: author: is empty, but must be a whole number, 0 or more")
  })
}

test "a missing column is reported on the line that the headings are on" with scenarios {
  with_tool(() => {
    write_file("late", "\n\nstory,fandom,tags\n1,F,Fluff\n")
    expect run_command("late") == refusal(1, "late: line 3: there's no column named author")
  })
}

test "bad input is refused, and no queue is printed" with scenarios {
  with_tool(() => {
    write_file("latin", concat(["caf", [0xe9]]))
    expect run_command("x") == refusal(1, "x: no such file or folder")
    expect run_command("stories -d x") == refusal(1, "x: no such file or folder")
    expect run_command("latin") == refusal(1, "latin: the file isn't UTF-8")
    expect run_command("stories -d stories")
      == refusal(1, "stories: line 1: there's no column named decision")
    expect run_command("stories --min-overlap 0")
      == refusal(2, "--min-overlap must be 1 to 100 (see --help)")
    expect run_command("stories --false-discovery-rate 0")
      == refusal(2, "--false-discovery-rate: must be above 0 and at most 1 (see --help)")
  })
}
