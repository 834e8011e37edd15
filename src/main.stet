// story-tags [OPTIONS] STORIES
//
// Reads the stories and any earlier decisions, and prints the review queue.
import cli
import io
import system
import ./archive { Archive }
import ./counting
import ./decisions { Decisions, Row }
import ./entries
import ./evidence { Catalog }
import ./findings { Thresholds }
import ./look_alikes { LookAlikes }
import ./names { Names }
import ./report
import ./sheet { BadInput }
import ./usage { Usage }
import ./wordings { Wordings, is_counted_as_itself }

type ExampleCount = Int where it >= 1
type Separator = Text where not it.is_empty(), "can't be empty"

// Suggests synonyms and parents for story tags, from how they occur together.
data Options {
  stories: cli.FileOrDash,  // CSV with the columns story, fandom, author and tags
  decisions: List<cli.File>,  // CSV with the columns decision, tag, relation and other
  csv: Bool,  // print a sheet that can be filled in and passed to --decisions
  wordings: Bool,  // also suggest tags that are spelled alike as synonyms
  min_authors: findings.AuthorCount = 3,  // how many different authors must use a pair
  min_overlap: findings.Percent = 80,  // how often a tag must come with its parent or synonym
  false_discovery_rate: findings.Rate = 0.05,  // the highest corrected chance to accept
  examples: ExampleCount = 3,  // how many stories of each kind to show
  tag_separator: Separator = ",",  // what comes between a story's tags
}

Options is cli.Cli {
  stories as "STORIES",
  decisions as "-d --decisions FILE",
  min_overlap as "--min-overlap PERCENT",
  false_discovery_rate as "--false-discovery-rate RATE"
}

fn read_text(name: Str, path: Path?) -> Text {
  bytes = io.reader_or_stdin(path).read_all() catch e { fail BadInput { message: e.unquoted() } }
  bytes.into_text() else fail BadInput { message: "{name}: the file isn't UTF-8" }
}

fn read_stories(file: cli.FileOrDash, tag_separator: Str) -> Archive {
  text = read_text(file.text(), file.path())
  archive.read(text, tag_separator) catch e { fail e.in_file(file.text()) }
}

fn read_sheet(file: cli.File) -> List<Row> {
  claim if succeeds {
    any read_text(name, _) returned text {
      name == file.text()
        and any decisions.read_rows(_, parsed) returned rows { parsed == text and result == rows }
    }
  }

  text = read_text(file.text(), file.path())
  decisions.read_rows(file.text(), text) catch e { fail e.in_file(file.text()) }
}

// Returns all the rows of all the sheets.
fn read_sheets(files: [cli.File]) -> List<Row> {
  claim if succeeds {
    every file in files {
      any read_sheet(named) returned rows {
        named.text() == file.text() and every row in rows { result.has(row) }
      }
    }
  }

  // No row is made up.
  claim if succeeds {
    every row in result {
      any read_sheet(named) returned rows {
        rows.has(row) and any file in files { named.text() == file.text() }
      }
    }
  }

  var rows = List<Row>()
  for file in files { rows.append(read_sheet(file)) }
  rows
}

fn warn_about(decided: Decisions, rows: [Row], tags: Names) {
  for tag in decided.unknown_tags {
    warn(tag.file, tag.line, "no story has the tag \"{tag.spelling}\"")
  }

  for row in decided.overruled(rows, tags) {
    warn(row.file, row.line, "an approval still stands for \"{row.tag}\" and \"{row.other}\"")
  }
}

fn warn(file: Str, line: Int, warning: Str) {
  message = "{file}: line {line}: warning: {warning}"
  Log.line("story-tags: {system.unquoted_line(message)}")
}

fn build_report(options: Options) -> Text {
  // The queue is checked against the rows of all the sheets that were passed.
  claim before entries.build(decided: decided, tags: tags) {
    any read_sheets(files) returned rows {
      identical(files, options.decisions) and decided.are_from(rows, tags)
    }
  }

  // Its names and examples come from the stories that were read, with approved synonyms as one tag.
  claim before entries.build(tags: tags, merged: examples, wordings: wordings) {
    any read_stories returned given {
      wordings.are_merged(given.stories, examples.stories)
        and given.tags.spellings.is_prefix_of(tags.spellings)
    }
  }

  // Those synonyms are the ones on the sheets, and their authors are counted as they were typed.
  claim before entries.build(decided: decided, wordings: wordings) {
    wordings.approved == decided.approved.links
      and any read_stories returned given { wordings.usage.is_of(given.stories) }
  }

  // Look-alikes have to be asked for, and their examples are as they were typed too.
  claim before entries.build(alike: alike, typed: examples) {
    (options.wordings or alike.places.is_empty())
      and examples.stories == alike.stories
      and any read_stories returned given { alike.are_from(given.stories) }
  }

  // All of those stories are searched.
  claim before findings.find(searched, _) {
    any read_stories returned given {
      (any Wordings.new returned wordings { wordings.are_merged(given.stories, searched.stories) })
        and given.tags.spellings.is_prefix_of(searched.tags.spellings)
    }
  }

  // The limits are those that were asked for.
  claim before findings.find(_, thresholds) {
    thresholds.min_authors == options.min_authors
      and thresholds.min_overlap == options.min_overlap
      and identical(thresholds.false_discovery_rate, options.false_discovery_rate)
  }

  claim before entries.build(limit: limit) { limit == options.examples }

  // The queue is built from all that was found.
  claim before entries.build(found: checked) {
    any findings.find returned all { identical(checked, all) }
  }

  // Every suggestion counts each of those stories' authors once.
  claim before entries.build(found: checked, merged: examples, wordings: wordings) {
    every finding in checked {
      finding.counts_authors_once(examples.stories)
        and wordings.as_counted(finding.link) == finding.link
    }
  }

  // The report is written from that queue.
  claim if succeeds {
    any entries.build returned queue {
      (any report.as_csv(shown) returned text { identical(shown, queue) and text == result })
        or (any report.as_text(shown) returned text { identical(shown, queue) and text == result })
    }
  }

  var supplied = read_stories(options.stories, options.tag_separator)
  sheet_rows = read_sheets(options.decisions)
  decided = Decisions(sheet_rows, edit supplied.tags)

  // All the files have been read, so no mistake can stop the run now.
  warn_about(decided, sheet_rows, supplied.tags)

  tag_count = supplied.tags.spellings.size
  wordings = Wordings(decided.approved.links, Usage(supplied.stories, tag_count))
  alike = if options.wordings {
    look_alikes.find(supplied, wordings.usage, options.min_authors)
  } else {
    LookAlikes {}
  }

  spec as_typed = supplied.stories
  wordings.merge(edit supplied.stories)
  found = findings.find(supplied, Thresholds {
    min_authors: options.min_authors,
    min_overlap: options.min_overlap,
    false_discovery_rate: options.false_discovery_rate,
  })

  prove every finding in found { wordings.as_counted(finding.link) == finding.link } by {
    counting.has_a_story(supplied.stories, finding.link.tag, finding.link.other)
    is_counted_as_itself(wordings, as_typed, supplied.stories, finding.link)
  }

  merged = Catalog(supplied.stories, tag_count)
  typed = Catalog(alike.stories, tag_count)
  queue =
    entries.build(found, alike, decided, supplied.tags, wordings, merged, typed, options.examples)
  if options.csv { report.as_csv(queue) } else { report.as_text(queue) }
}

fn main() -> u8 {
  // A run that succeeds prints the report and nothing else, unless it's just asked for help.
  claim if result == 0 {
    cli.read failed _ or any build_report returned output { io.printed() == output }
  }

  options = cli.read<Options>("story-tags") catch e { return cli.report(e) }
  output = build_report(options) catch e {
    return io.report(1, "story-tags: {system.unquoted_line(e.message)}")
  }

  io.with_stdout(add => add(output)) catch e {
    return io.report(3, "story-tags: the output is incomplete: {e}")
  }

  0
}
