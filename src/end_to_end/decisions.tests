// What approvals and rejections leave out of the queue, and which are refused.
import server/scenarios { CommandResult, run_command }
import ../main {
  coffee_and_modern, coffee_queue, coffee_shop_first, headlines, nothing, refusal, run_on,
  sample_queue, with_tool, write_sheet,
}
import ../samples { batch }

test "decisions from several files all apply" with scenarios {
  with_tool(() => {
    write_sheet("one", "rejected,hurt/comfort,narrower,h/c\n")
    write_sheet(
      "two",
      """
        approved,Alternate Universe,narrower,Unused
        approved,Coffee Shop AU,broader,Unused
        """,
    )
    expect headlines(run_command("stories -d one")) == [coffee_shop_first]
    stderr = "story-tags: two: line 2: warning: no story has the tag \"Unused\"\n"
    stdout = sample_queue.cut_text("\n2. ").0
    expect run_command("stories -d two") == CommandResult { stdout, stderr }
    expect run_command("stories -d one -d two") == CommandResult { ..nothing, stderr }
  })
}

test "the two tags of a rejected pair aren't both proposed as synonyms of a third" with scenarios {
  batches = [
    batch(8, "F", "H/C, Whump, Hurt/Comfort"),
    batch(1, "F", "H/C, Hurt/Comfort"),
    batch(1, "F", "Hurt/Comfort"),
    batch(14, "F", ""),
  ]

  stdout = """
    1. "H/C" may be a synonym of "Hurt/Comfort"
       together: 9 of 9 uses of "H/C", and 9 of 10 of "Hurt/Comfort"
       different authors: 9
       corrected chance: 1.8e-5
       stories with both: 1; 2; 3
       counterexamples with only "H/C": none
       counterexamples with only "Hurt/Comfort": 10

    """
  with_tool(() => {
    expect run_on(batches, "rejected,H/C,synonym,Whump\n") == CommandResult { stdout }
  })
}

test "a link that would close a loop with approved ones is left out" with scenarios {
  rows = "approved,AU,narrower,Modern\napproved,Coffee,broader,Modern\n"
  with_tool(() => {
    expect run_on(coffee_and_modern) == CommandResult { stdout: coffee_queue }
    expect run_on(coffee_and_modern, rows) == nothing
  })
}

test "a tag that's approved as narrower than itself, in any spelling, is a loop" with scenarios {
  batches = [batch(5, "F", "Kirk/Spock, Spirk"), batch(9, "F", "")]
  spelling = each("Kirk / Spock", "Kirk/Spock", "KIRK/SPOCK")
  rows = ",Kirk/Spock,synonym,Spirk\napproved,{spelling},narrower,Kirk/Spock\n"
  with_tool(() => {
    expect run_on(batches, rows)
      == refusal(1, "sheet: line 3: this link makes a loop with those approved before it")
  })
}
