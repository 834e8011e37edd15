// Fandoms and prolific authors are discounted, and ties go by first use.
import server/scenarios { CommandResult }
import ../main { nothing, run_on, with_tool }
import ../samples { Batch, batch }

test "two tags that a whole fandom shares aren't suggested" with scenarios {
  batches = [batch(12, "Trek", "Space, Starship"), batch(30, "Regency", "")]
  with_tool(() => { expect run_on(batches) == nothing })
}

test "an author of many fandoms can't outvote everyone else" with scenarios {
  fandoms = List.filled_by(12, n => "F{n}")
  var batches = List<Batch>()
  for fandom in fandoms {
    batches.extend([batch(1, fandom, "Tea, Rain", author: 1), batch(2, fandom, "")])
  }

  batches.extend([batch(2, "F0", "Tea, Rain"), batch(3, "F1", "Tea"), batch(3, "F2", "Rain")])
  with_tool(() => { expect run_on(batches) == nothing })
}

test "an author of many fandoms can't hide a link that others agree on" with scenarios {
  batches = [
    batch(6, "F", "Coffee, AU"),
    batch(3, "F", "AU"),
    batch(11, "F", ""),
    batch(1, "G0", "Coffee", author: 1),
    batch(1, "G1", "Coffee", author: 1),
    batch(1, "G2", "Coffee", author: 1),
  ]

  stdout = """
    1. "Coffee" may be narrower than "AU"
       together: 6 of 7 uses of "Coffee", and 6 of 9 of "AU"
       different authors: 6
       corrected chance: 2.2e-3
       stories with both: 1; 2; 3
       counterexamples with only "Coffee": 21

    """
  with_tool(() => { expect run_on(batches) == CommandResult { stdout } })
}

test "an author only adds to a fandom's size if one of their stories remains there" with scenarios {
  batches = [
    batch(1, "G", "", author: 22),
    batch(1, "F", "Coffee, AU", author: 20),
    batch(1, "F", "AU", author: 21),
    batch(1, "F", "AU", author: 22),
    batch(1, "F", ""),
    batch(1, "G", "Coffee, AU", author: 20),
    batch(1, "G", "", author: 21),
    batch(1, "G", "Coffee, AU", author: 22),
    batch(3, "G", "Coffee, AU"),
    batch(7, "G", ""),
  ]

  stdout = """
    1. "Coffee" may be narrower than "AU"
       together: 4 of 4 uses of "Coffee", and 4 of 6 of "AU"
       different authors: 4
       corrected chance: 4.5e-3
       stories with both: 2; 8; 9
       counterexamples with only "Coffee": none

    """
  with_tool(() => { expect run_on(batches) == CommandResult { stdout } })
}

test "equal chances go by first use, even if their counts differ" with scenarios {
  stdout = """
    1. "A" may be a synonym of "B"
       together: 4 of 4 uses of "A", and 4 of 4 of "B"
       different authors: 4
       corrected chance: 6.2e-4
       stories with both: 1; 2; 3
       counterexamples with only "A": none
       counterexamples with only "B": none

    2. "C" may be a synonym of "D"
       together: 16 of 16 uses of "C", and 16 of 16 of "D"
       different authors: 16
       corrected chance: 6.2e-4
       stories with both: 5; 6; 7
       counterexamples with only "C": none
       counterexamples with only "D": none

    """
  with_tool(() => {
    expect run_on([batch(4, "F", "A, B"), batch(16, "F", "C, D")]) == CommandResult { stdout }
  })
}
