// A pairing goes under its members, and never becomes a synonym of one.
import server/scenarios { CommandResult, write_file }
import ../main { filled_in, headlines, nothing, run_on, with_tool }
import ../samples { Batch, batch }

// Returns stories in which these tags always come together. They tie, so they go by first use.
fn always_together(tags: Str) -> List<Batch> { [batch(8, "F", tags), batch(12, "F", "")] }

test "a pairing goes under its member, even if it has more authors" with scenarios {
  batches = [
    batch(8, "F", "Kirk/Spock, Spock"),
    batch(2, "F", "Kirk/Spock"),
    batch(1, "F", "Spock"),
    batch(13, "F", ""),
  ]
  stdout = """
    1. "Kirk/Spock" may be narrower than "Spock"
       together: 8 of 10 uses of "Kirk/Spock", and 8 of 9 of "Spock"
       different authors: 8
       corrected chance: 4.9e-4
       stories with both: 1; 2; 3
       counterexamples with only "Kirk/Spock": 9; 10

    """
  with_tool(() => { expect run_on(batches) == CommandResult { stdout } })
}

test "a pairing goes under its member on a sheet, and any decision there settles it"
    with scenarios {
  batches = [
    batch(8, "F", "Spock, Kirk & SPOCK & McCoy"),
    batch(2, "F", "Kirk & SPOCK & McCoy"),
    batch(1, "F", "Spock"),
    batch(10, "F", ""),
  ]
  with_tool(() => {
    printed = run_on(batches, options: "--csv").stdout
    expect printed.lines()[1..] == [
      `"","Kirk & SPOCK & McCoy","narrower","Spock","8","10","9","8","1.7e-3",`
        + `"1; 2; 3","9; 10","","",""`,
    ]

    filled = filled_in(printed, each("approved", "rejected"))
    write_file("filled", filled.replace("narrower", each("narrower", "broader", "synonym")))
    expect run_on(batches, options: "-d filled") == nothing
  })
}

test "a pairing keeps its place in the queue, and other synonyms stay" with scenarios {
  batches = [
    batch(8, "F", "H/C, Hurt/Comfort"),
    batch(6, "F", "Uhura, Uhura / Scotty"),
    batch(1, "F", "Uhura"),
    batch(4, "F", "Kirk/Spock Prime, Spock"),
    batch(11, "F", ""),
  ]
  stdout = """
    1. "H/C" may be a synonym of "Hurt/Comfort"
       together: 8 of 8 uses of "H/C", and 8 of 8 of "Hurt/Comfort"
       different authors: 8
       corrected chance: 2.6e-6
       stories with both: 1; 2; 3
       counterexamples with only "H/C": none
       counterexamples with only "Hurt/Comfort": none

    2. "Uhura / Scotty" may be narrower than "Uhura"
       together: 6 of 6 uses of "Uhura / Scotty", and 6 of 7 of "Uhura"
       different authors: 6
       corrected chance: 8.8e-5
       stories with both: 9; 10; 11
       counterexamples with only "Uhura / Scotty": none

    3. "Kirk/Spock Prime" may be a synonym of "Spock"
       together: 4 of 4 uses of "Kirk/Spock Prime", and 4 of 4 of "Spock"
       different authors: 4
       corrected chance: 1.8e-4
       stories with both: 16; 17; 18
       counterexamples with only "Kirk/Spock Prime": none
       counterexamples with only "Spock": none

    """
  with_tool(() => { expect run_on(batches) == CommandResult { stdout } })
}

test "a member may still be narrower than its pairing" with scenarios {
  batches = [batch(6, "F", "Kirk/Spock, Spock"), batch(3, "F", "Kirk/Spock"), batch(11, "F", "")]
  stdout = """
    1. "Spock" may be narrower than "Kirk/Spock"
       together: 6 of 6 uses of "Spock", and 6 of 9 of "Kirk/Spock"
       different authors: 6
       corrected chance: 2.2e-3
       stories with both: 1; 2; 3
       counterexamples with only "Spock": none

    """
  with_tool(() => { expect run_on(batches) == CommandResult { stdout } })
}

test "a pairing's other wordings come before its member's" with scenarios {
  batches = [
    batch(5, "F", "Spock, Kirk/Spock"),
    batch(3, "F", "Mr. Spock, Spirk"),
    batch(1, "F", "Spirk"),
    batch(11, "F", ""),
  ]
  rows = "approved,Spirk,synonym,Kirk/Spock\napproved,Mr. Spock,synonym,Spock\n"
  stdout = """
    1. "Kirk/Spock" may be narrower than "Spock"
       together: 8 of 9 uses of "Kirk/Spock", and 8 of 8 of "Spock"
       different authors: 8
       corrected chance: 7.1e-5
       stories with both: 1; 2; 3
       counterexamples with only "Kirk/Spock": 9
       "Kirk/Spock" includes: "Spirk"
       "Spock" includes: "Mr. Spock"

    """
  with_tool(() => { expect run_on(batches, rows) == CommandResult { stdout } })
}

test "only the wording that a tag is shown under can make it a pairing" with scenarios {
  batches = [
    batch(3, "F", "Spock, Kirk/Spock"),
    batch(5, "F", "Spock, Spirk"),
    batch(1, "F", "Spirk"),
    batch(11, "F", ""),
  ]
  rows = "approved,Spirk,synonym,Kirk/Spock\n"
  stdout = """
    1. "Spock" may be a synonym of "Spirk"
       together: 8 of 8 uses of "Spock", and 8 of 9 of "Spirk"
       different authors: 8
       corrected chance: 7.1e-5
       stories with both: 1; 2; 3
       counterexamples with only "Spock": none
       counterexamples with only "Spirk": 9
       "Spirk" includes: "Kirk/Spock"

    """
  with_tool(() => { expect run_on(batches, rows) == CommandResult { stdout } })
}

test "blank parts neither make a pairing nor spoil one" with scenarios {
  batches = [batch(6, "F", "Spock, Spock/"), batch(5, "F", "Kirk, Kirk//McCoy"), batch(9, "F", "")]
  stdout = """
    1. "Spock" may be a synonym of "Spock/"
       together: 6 of 6 uses of "Spock", and 6 of 6 of "Spock/"
       different authors: 6
       corrected chance: 1.5e-4
       stories with both: 1; 2; 3
       counterexamples with only "Spock": none
       counterexamples with only "Spock/": none

    2. "Kirk//McCoy" may be narrower than "Kirk"
       together: 5 of 5 uses of "Kirk//McCoy", and 5 of 5 of "Kirk"
       different authors: 5
       corrected chance: 1.9e-4
       stories with both: 7; 8; 9
       counterexamples with only "Kirk//McCoy": none

    """
  with_tool(() => { expect run_on(batches) == CommandResult { stdout } })
}

test "a pairing goes under its member, wherever a synonym of both comes in the queue"
    with scenarios {
  with_tool(() => {
    expect headlines(run_on(always_together("Spock, Kirk/Spock, Spirk")))
      == [`1. "Kirk/Spock" may be narrower than "Spock"`, `2. "Spock" may be a synonym of "Spirk"`]

    expect headlines(run_on(always_together("Spirk, Spock, Kirk/Spock")))
      == [`1. "Spirk" may be a synonym of "Spock"`, `2. "Kirk/Spock" may be narrower than "Spock"`]
  })
}

test "a third tag isn't offered as a synonym of both a pairing and its member" with scenarios {
  batches = [batch(5, "F", "Spirk, Kirk/Spock, Spock"), batch(20, "F", "Other")]
  stdout = """
    1. "Spirk" may be a synonym of "Kirk/Spock"
       together: 5 of 5 uses of "Spirk", and 5 of 5 of "Kirk/Spock"
       different authors: 5
       corrected chance: 3.8e-5
       stories with both: 1; 2; 3
       counterexamples with only "Spirk": none
       counterexamples with only "Kirk/Spock": none

    2. "Kirk/Spock" may be narrower than "Spock"
       together: 5 of 5 uses of "Kirk/Spock", and 5 of 5 of "Spock"
       different authors: 5
       corrected chance: 3.8e-5
       stories with both: 1; 2; 3
       counterexamples with only "Kirk/Spock": none

    """
  with_tool(() => { expect run_on(batches) == CommandResult { stdout } })
}

test "no look-alike joins a pairing to its member, even if they never come together"
    with scenarios {
  batches = [
    batch(5, "F", "Mr Spock, Kirk/Mr. Spock"),
    batch(1, "F", "Mr. Spock"),
    batch(20, "F", "Other"),
  ]
  stdout = """
    1. "Mr Spock" may be a synonym of "Kirk/Mr. Spock"
       together: 5 of 5 uses of "Mr Spock", and 5 of 5 of "Kirk/Mr. Spock"
       different authors: 5
       corrected chance: 4.6e-5
       stories with both: 1; 2; 3
       counterexamples with only "Mr Spock": none
       counterexamples with only "Kirk/Mr. Spock": none

    """
  with_tool(() => {
    expect run_on(batches, options: "--wordings") == CommandResult { stdout }
  })
}

test "a pairing can go under both tags of a rejected pair" with scenarios {
  with_tool(() => {
    rows = "rejected,Kirk,synonym,Spock\n"
    expect headlines(run_on(always_together("Kirk, Spock, Kirk/Spock"), rows)) == [
      `1. "Kirk/Spock" may be narrower than "Kirk"`,
      `2. "Kirk/Spock" may be narrower than "Spock"`,
    ]
  })
}

test "a pairing and its member count as one tag if they're approved as synonyms" with scenarios {
  with_tool(() => {
    rows = "approved,Kirk/Spock,synonym,Spock\n"
    expect headlines(run_on(always_together("Spock, Kirk/Spock, Vulcan"), rows))
      == [`1. "Spock" may be a synonym of "Vulcan"`]
  })
}

test "a pairing is only kept from a member that a story's tag is shown under" with scenarios {
  with_tool(() => {
    rows = "approved,Mr Spock,synonym,Spock\n"
    batches = [
      batch(8, "F", "Mr Spock, Kirk/Spock"),
      batch(each(0, 1), "F", "Spock"),
      batch(12, "F", ""),
    ]
    expect run_on(batches, rows).stdout.contains("may be a synonym of")
  })
}
