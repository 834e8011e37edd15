// story-tags [OPTIONS] STORIES
//
// Reads the stories and any earlier decisions, and prints the review queue.
import cli
import io
import system
import ./archive { Archive }
import ./decisions { Decisions, Row, Warning }
import ./entries { Sources }
import ./findings { Thresholds }
import ./report
import ./sheet { BadInput }
import ./suggestions
import ./survey { Survey }

type ExampleCount = Int where it >= 1
type Separator = Text where not it.is_empty(), "can't be empty"

// Suggests synonyms and parents for story tags, from how they occur together.
data Options {
  stories: cli.FileOrDash,  // CSV with the columns story, fandom, author and tags
  decisions: List<cli.File>,  // CSV with the columns decision, tag, relation and other
  csv: Bool,  // print a sheet that can be filled in and passed to --decisions
  wordings: Bool,  // also suggest tags that are spelled alike as synonyms
  min_authors: findings.AuthorCount = 3,  // how many different authors must use a pair
  min_overlap: findings.Percent = 80,  // how often a tag must come with its parent or synonym
  false_discovery_rate: findings.Rate = 0.05,  // the highest corrected chance to accept
  examples: ExampleCount = 3,  // how many stories of each kind to show
  tag_separator: Separator = ",",  // what comes between a story's tags
}

Options is cli.Cli {
  stories as "STORIES",
  decisions as "-d --decisions FILE",
  min_overlap as "--min-overlap PERCENT",
  false_discovery_rate as "--false-discovery-rate RATE"
}

// All that the files say.
data Inputs { typed: Archive, decided: Decisions }

fn read_text(name: Str, path: Path?) -> Text {
  bytes = io.reader_or_stdin(path).read_all() catch e { fail BadInput { message: e.unquoted() } }
  bytes.into_text() else fail BadInput { message: "{name}: the file isn't UTF-8" }
}

fn read_stories(file: cli.FileOrDash, tag_separator: Str) -> Archive {
  text = read_text(file.text(), file.path())
  archive.read(text, tag_separator) catch e { fail e.in_file(file.text()) }
}

fn read_sheet(file: cli.File) -> List<Row> {
  claim if succeeds {
    any read_text(name, _) returned text {
      name == file.text()
        and any decisions.read_rows(_, parsed) returned rows { parsed == text and result == rows }
    }
  }

  text = read_text(file.text(), file.path())
  decisions.read_rows(file.text(), text) catch e { fail e.in_file(file.text()) }
}

// Returns all the rows of all the sheets.
fn read_sheets(files: [cli.File]) -> List<Row> {
  claim if succeeds {
    every file in files {
      any read_sheet(named) returned rows {
        named.text() == file.text() and every row in rows { result.has(row) }
      }
    }
  }

  // No row is made up.
  claim if succeeds {
    every row in result {
      any read_sheet(named) returned rows {
        rows.has(row) and any file in files { named.text() == file.text() }
      }
    }
  }

  var rows = List<Row>()
  for file in files { rows.append(read_sheet(file)) }
  rows
}

fn read_inputs(options: Options) -> Inputs {
  // The stories are as they were read, though the sheets may add tags.
  claim if succeeds {
    any read_stories returned given {
      identical(given.stories, result.typed.stories)
        and given.tags.spellings.is_prefix_of(result.typed.tags.spellings)
    }
  }

  // The decisions are those on all the sheets that were passed.
  claim if succeeds {
    any read_sheets(files) returned rows {
      identical(files, options.decisions) and result.decided.are_from(rows, result.typed.tags)
    }
  }

  var typed = read_stories(options.stories, options.tag_separator)
  rows = read_sheets(options.decisions)
  decided = Decisions(rows, edit typed.tags)
  Inputs { typed, decided }
}

fn warn(warning: Warning) {
  message = "{warning.file}: line {warning.line}: warning: {warning.message}"
  Log.line("story-tags: {system.unquoted_line(message)}")
}

fn build_report(take typed: Archive, decided: Decisions, options: Options) -> Text {
  // The survey is of these stories and approvals, with the options that were asked for.
  claim before Survey.new(surveyed, groups, thresholds, wants_look_alikes) {
    identical(surveyed, old typed)
      and groups.links == decided.approved.links
      and thresholds.min_authors == options.min_authors
      and thresholds.min_overlap == options.min_overlap
      and identical(thresholds.false_discovery_rate, options.false_discovery_rate)
      and wants_look_alikes == options.wordings
  }

  // The queue is chosen from that survey, and checked against these decisions.
  claim before suggestions.choose(used, checked) {
    identical(checked, decided) and any Survey.new returned made { identical(used, made) }
  }

  // The entries are that queue's, with names and stories from the same survey.
  claim before Sources.entries(given, shown, limit) {
    limit == options.examples and any suggestions.choose(used, _) returned chosen {
      identical(given.survey, used) and identical(shown, chosen)
    }
  }

  // The report is written from those entries.
  claim any Sources.entries returned all {
    (any report.as_csv(shown) returned text { identical(shown, all) and text == result })
      or (any report.as_text(shown) returned text { identical(shown, all) and text == result })
  }

  thresholds = Thresholds {
    min_authors: options.min_authors,
    min_overlap: options.min_overlap,
    false_discovery_rate: options.false_discovery_rate,
  }

  survey = Survey(typed, decided.groups, thresholds, options.wordings)
  queue = suggestions.choose(survey, decided)
  sources = Sources(survey)
  entries = sources.entries(queue, options.examples)
  if options.csv { report.as_csv(entries) } else { report.as_text(entries) }
}

fn main() -> u8 {
  // A run that succeeds prints the report and nothing else, unless it's just asked for help.
  claim if result == 0 {
    cli.read failed _ or any build_report returned output { io.printed() == output }
  }

  // The report is on the files that the options name.
  claim before build_report(typed, decided, asked) {
    any read_inputs(used) returned inputs {
      identical(used, asked)
        and identical(typed, inputs.typed)
        and identical(decided, inputs.decided)
    }
  }

  options = cli.read<Options>("story-tags") catch e { return cli.report(e) }
  Inputs { typed, decided } = read_inputs(options) catch e {
    return io.report(1, "story-tags: {system.unquoted_line(e.message)}")
  }

  // All the files have been read, so no mistake can stop the run now.
  for warning in decided.warnings { warn(warning) }

  output = build_report(typed, decided, options)
  io.with_stdout(add => add(output)) catch e {
    return io.report(3, "story-tags: the output is incomplete: {e}")
  }

  0
}
