// Spellings that count as the same are one tag, in the stories and on the sheets.
import server/scenarios { CommandResult }
import ../main { coffee_queue, nothing, run_on, with_tool }
import ../samples { batch }

test "invisible characters don't split a tag, or make one by themselves" with scenarios {
  batches = [
    batch(3, "F", "Coffee, AU"),
    batch(3, "F", "Cof\u{ad}fee \u{200e}, AU, \u{200b}"),
    batch(3, "F", "AU"),
    batch(11, "F", ""),
  ]

  with_tool(() => {
    expect run_on(batches) == CommandResult { stdout: coffee_queue }
  })
}

test "such spellings count as one tag, which is shown as its first story has it" with scenarios {
  batches = [
    batch(2, "F", "Sam & Dean’s Car, Impala"),
    batch(2, "F", "Sam&Dean's Car, Impala"),
    batch(2, "F", "sam& dean’s car, Impala"),
    batch(1, "F", "Impala"),
    batch(20, "F", "Other"),
  ]
  rows = "approved,Sam&Dean's Car,synonym,Sam & Dean’s Car\n"
  stdout = """
    1. "Sam & Dean’s Car" may be a synonym of "Impala"
       together: 6 of 6 uses of "Sam & Dean’s Car", and 6 of 7 of "Impala"
       different authors: 6
       corrected chance: 7.1e-5
       stories with both: 1; 2; 3
       counterexamples with only "Sam & Dean’s Car": none
       counterexamples with only "Impala": 7

    """
  with_tool(() => {
    expect run_on(batches, rows, "--wordings") == CommandResult { stdout }
  })
}

test "invisible characters don't bring a rejected pair back" with scenarios {
  tags = "Cof\u{200b}fee ☕\u{fe0f}, AU"
  batches = [batch(6, "F", tags), batch(3, "F", "AU"), batch(11, "F", "")]
  with_tool(() => {
    expect run_on(batches, "rejected,Coffee ☕,narrower,AU\n") == nothing
  })
}

test "spaces at a slash, or a curly apostrophe, don't bring a rejected pair back" with scenarios {
  batches = [
    batch(5, "F", "Kirk / Spock, Spirk"),
    batch(1, "F", "Kirk/Spock"),
    batch(5, "F", "Valentine’s Day, Roses"),
    batch(1, "F", "Valentine's Day"),
    batch(20, "F", "Other"),
  ]
  rows = "rejected,Kirk/Spock,synonym,Spirk\nrejected,Valentine's Day,synonym,Roses\n"
  with_tool(() => { expect run_on(batches, rows, "--wordings") == nothing })
}
