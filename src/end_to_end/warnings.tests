// The warnings about tags that no story has, and about approvals that still stand.
import server/scenarios { CommandResult }
import ../main { coffee_and_modern, coffee_queue, nothing, refusal, run_on, with_tool, write_sheet }
import ../samples { batch }

test "a typo in a decision gets a warning, and the queue is still printed" with scenarios {
  batches = [batch(6, "F", "Coffee, AU"), batch(3, "F", "AU"), batch(11, "F", "")]
  with_tool(() => {
    expect run_on(batches, "rejected,Cofee,narrower,AU\n") == CommandResult {
      stdout: coffee_queue,
      stderr: "story-tags: sheet: line 2: warning: no story has the tag \"Cofee\"\n",
    }
  })
}

test "rejecting what an earlier sheet approved gets a warning, and changes nothing" with scenarios {
  batches = [batch(5, "F", "A, C"), batch(5, "F", "B, C"), batch(20, "F", "Other")]
  stdout = """
    1. "A" may be a synonym of "C"
       together: 10 of 10 uses of "A", and 10 of 10 of "C"
       different authors: 10
       corrected chance: 1.0e-7
       stories with both: 1; 2; 3
       counterexamples with only "A": none
       counterexamples with only "C": none
       "A" includes: "B"

    """
  stderr = "story-tags: february: line 2: warning: an approval still stands for \"B\" and \"A\"\n"
  with_tool(() => {
    write_sheet("february", "rejected,B,synonym,A\n")
    expect run_on(batches, "approved,A,synonym,B\n", "-d february")
      == CommandResult { stdout, stderr }
  })
}

test "a rejected row only gets a warning if its own link is approved, even later on"
    with scenarios {
  rows = """
    Rejected,c,Broader,a
    rejected,A,narrower,C
    rejected,A,broader,C
    rejected,A,synonym,C
    rejected,A,narrower,B
    rejected,A,synonym,a
    rejected,A,,B
    approved,A,synonym,B
    approved,B,narrower,X
    approved,C,broader,X
    """
  stderr = """
    story-tags: sheet: line 10: warning: no story has the tag "X"
    story-tags: sheet: line 2: warning: an approval still stands for "C" and "A"
    story-tags: sheet: line 3: warning: an approval still stands for "A" and "C"

    """
  with_tool(() => {
    expect run_on([batch(1, "F", "A, B, C")], rows) == CommandResult { ..nothing, stderr }
  })
}

test "a rejection with a blank or misspelled relation holds, and gets no warning" with scenarios {
  rejection = "rejected,AU,{each("", "braoder")},Coffee\n"
  with_tool(() => {
    expect run_on(coffee_and_modern, rejection) == nothing
    expect run_on(coffee_and_modern, "approved,AU,broader,Coffee\n{rejection}") == nothing
  })
}

test "a run that stops for a mistake gives no warnings" with scenarios {
  with_tool(() => {
    expect run_on([], "rejected,Cofee,,AU\nmaybe,Tea,,AU\n")
      == refusal(1, "sheet: line 3: decision: must be approved, rejected or blank")
  })
}
