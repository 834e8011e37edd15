// These tests run the real main on a simulated machine. So do those in end_to_end/, which has a
// file for each subject, and shares the helpers here.
import server/scenarios { CommandResult, run_command, write_file }
import ./samples { Batch, batch, decisions_csv, stories_csv }

const sample: Str = embed "../sample/stories.csv"

// Its chances were checked by hand. Among 28 pairs, the first is 28 * 4/1140 * 1/153, and the
// second is 28/2 * (10/1140 * 135/3060 + 150/1140 * 5/3060).
pub const sample_queue: Str = embed "../sample/queue.txt"

// The sample's two suggestions, each as it reads at the top of a queue.
const hurt_comfort_first = `1. "H/C" may be a synonym of "Hurt/Comfort"`
pub const coffee_shop_first = `1. "Coffee Shop AU" may be narrower than "Alternate Universe"`

// With no decisions, these stories give `coffee_queue`.
pub const coffee_and_modern: List<Batch> = [
  batch(6, "F", "Coffee, AU"),
  batch(3, "F", "AU"),
  batch(1, "F", "Modern"),
  batch(10, "F", ""),
]

pub const coffee_queue = """
  1. "Coffee" may be narrower than "AU"
     together: 6 of 6 uses of "Coffee", and 6 of 9 of "AU"
     different authors: 6
     corrected chance: 2.2e-3
     stories with both: 1; 2; 3
     counterexamples with only "Coffee": none

  """

pub const nothing = CommandResult { stdout: "There's nothing to review.\n" }

// Runs the scene on a machine that has the sample in a file named stories.
pub fn with_tool(scene: fn()) {
  scenarios.run(main, autostart: false, files: [("stories", sample)], scene)
}

pub fn write_sheet(name: Str, rows: Str) { write_file(name, decisions_csv(rows)) }

// Runs the tool on these stories, and a sheet with these rows.
pub fn run_on(batches: [Batch], rows: Str = "", options: Str = "") -> CommandResult {
  write_sheet("sheet", rows)
  run_command("- -d sheet {options}", input: stories_csv(batches))
}

// Returns the printed sheet with this decision on every row.
pub fn filled_in(printed: Str, decision: Str) -> Text {
  printed.replace("\n\"\",", "\n{decision},")
}

// Expects a run with no warnings, and returns the first line of each suggestion.
pub fn headlines(ran: CommandResult) -> List<Text> {
  expect ran.exit_code == 0 and ran.stderr == ""
  ran.stdout.lines().filter(line => line.contains(" may be ")).map(line => "{line}")
}

pub fn refusal(exit_code: u8, message: Str) -> CommandResult {
  CommandResult { exit_code, stderr: "story-tags: {message}\n" }
}

test "the sample's queue, whatever the order of its rows" with scenarios {
  lines = sample.lines()
  backwards = "{lines[0]}\n{lines[1..].reversed().join("\n")}"
  with_tool(() => {
    expect run_command("stories") == CommandResult { stdout: sample_queue }
    expect run_command("-", input: backwards) == CommandResult { stdout: sample_queue }
  })
}

test "each option takes effect" with scenarios {
  with_tool(() => {
    expect headlines(run_command("stories --min-authors 6")) == [coffee_shop_first]
    expect headlines(run_command("stories --false-discovery-rate 0.001")) == [hurt_comfort_first]
    expect headlines(run_command("stories --min-overlap 90"))
      == [`1. "H/C" may be narrower than "Hurt/Comfort"`]
    expect run_command("stories --examples 1").stdout.contains("stories with both: 101\n")
    expect run_command("- --tag-separator +", input: sample.replace(", ", "+")).stdout
      == sample_queue
  })
}

test "looser options let a weak link through" with scenarios {
  batches = [
    batch(2, "F", "Coffee, AU"),
    batch(1, "F", "Coffee"),
    batch(3, "F", "AU"),
    batch(14, "F", ""),
  ]
  options = "--min-authors 2 --min-overlap 60 --false-discovery-rate 0.2"
  stdout = """
    1. "Coffee" may be narrower than "AU"
       together: 2 of 3 uses of "Coffee", and 2 of 5 of "AU"
       different authors: 2
       corrected chance: 1.4e-1
       stories with both: 1; 2
       counterexamples with only "Coffee": 3

    """
  with_tool(() => {
    expect run_on(batches, options: options) == CommandResult { stdout }
  })
}
