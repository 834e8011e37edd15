// Writes the review queue.
import csv
import ./archive { Story }
import ./evidence { Evidence }
import ./links { Link, Relation }
import ./observations { Overlap }

// `tag` and `other` are the names of the link's tags.
pub data Entry { tag: Str, other: Str, link: Link, grounds: Grounds }

pub type Grounds = counted(Counted) | worded_alike(WordedAlike)

pub data Counted {
  overlap: Overlap,
  log_chance: F64,
  evidence: Evidence,
  tag_includes: List<Str>,  // Its other wordings.
  other_includes: List<Str>,
}

pub data WordedAlike { tag_authors: Size, other_authors: Size, only_tag: List<read Story> }

pub fn as_text(entries: [Entry]) -> Text {
  // There's a numbered paragraph for each entry, and nothing else.
  claim entries.is_empty()
    or result == range_list(0, entries.size).map(at => entries[at].paragraph(at + 1)).join("\n")

  if entries.is_empty() { return "There's nothing to review.\n" }
  List.filled_by(entries.size, at => entries[at].paragraph(at + 1)).join("\n")
}

fn Entry.paragraph(self, number: Int) -> Text {
  claim result.starts_with("{number}. {@headline()}\n")

  "{number}. {@headline()}\n   {@details().join("\n   ")}\n"
}

fn Entry.headline(self) -> Text {
  claim result == match @link.relation {
    :synonym => "\"{@tag}\" may be a synonym of \"{@other}\""
    :narrower => "\"{@tag}\" may be narrower than \"{@other}\""
  }

  "\"{@tag}\" may be {@link.relation.phrase} \"{@other}\""
}

fn Entry.details(self) -> List<Text> {
  tag = "\"{@tag}\""
  other = "\"{@other}\""
  match @grounds {
    :counted(counted) => counted.details(tag, @link.relation, other)
    :worded_alike(alike) => [
      "worded alike; authors of each: {alike.tag_authors} and {alike.other_authors}",
      "stories with only {tag}: {ids(alike.only_tag)}",
    ]
  }
}

fn Counted.details(self, tag: Str, relation: Relation, other: Str) -> List<Text> {
  var lines: List<Text> = [
    "together: {@overlap.both} of {@overlap.with_first()} uses of {tag}, "
      + "and {@overlap.both} of {@overlap.with_second()} of {other}",
    "different authors: {@overlap.both}",
    "corrected chance: {scientific(@log_chance)}",
    "stories with both: {ids(@evidence.supporting)}",
    "counterexamples with only {tag}: {ids(@evidence.only_tag)}",
  ]

  if relation is :synonym {
    lines.push("counterexamples with only {other}: {ids(@evidence.only_other)}")
  }

  for (name, wordings) in [(tag, @tag_includes[..]), (other, @other_includes[..])] {
    if not wordings.is_empty() { lines.push("{name} includes: \"{wordings.join("\"; \"")}\"") }
  }

  lines
}

// The first four columns are those of a file of decisions, so the sheet can be filled in and
// passed back.
data Row {
  decision: Text = "",
  tag: Text,
  relation: Text,
  other: Text,
  together: Int? = none,
  tag_uses: Int? = none,
  other_uses: Int? = none,
  authors: Int? = none,
  corrected_chance: Text = "",
  stories_with_both: Text = "",
  only_tag: Text = "",
  only_other: Text = "",
  tag_includes: Text = "",
  other_includes: Text = "",
}

Row is csv.Csv

pub fn as_csv(entries: [Entry]) -> Text {
  // There's an undecided row for each entry, with its names and relation.
  claim csv.Writer.write_record.calls.size == entries.size
  claim before csv.Writer.write_record<Row>(_, row) {
    entries.get(csv.Writer.write_record.calls.size) is some(entry)
      and row.decision == ""
      and row.tag == entry.tag
      and row.relation == entry.link.relation.name
      and row.other == entry.other
  }

  var writer = csv.Writer.for_people(',', csv.column_names<Row>().map(name => format_of(name)))
  writer.write_header<Row>()
  header = writer.take_text()
  for entry in entries {
    writer.write_record(entry.row()) catch _ { panic("a Row fits its own header") }
  }

  // Excel needs the byte-order mark to recognize UTF-8.
  "\u{feff}{header}{all_quoted(writer.take_text())}"
}

// The writer only quotes a row's cells if one of them calls for it, and our sheets quote them all.
fn all_quoted(written: Str) -> Text {
  rows = csv.rows(written, ',') catch _ { panic("what the writer wrote reads back") }
  rows.map(row => row.map(cell => "\"{cell.replace("\"", "\"\"")}\"").join(",") + "\r\n").join("")
}

table format_of(column: Str) -> csv.ColumnFormat {
  "tag" or "other"   => :codes    // These are read back, so "May 4" mustn't turn into a date.
  "corrected_chance" => :general  // This is left for the spreadsheet to read as a number.
  else               => :words
}

fn Entry.row(self) -> Row {
  named = Row { tag: @tag, relation: @link.relation.name, other: @other }
  match @grounds {
    :counted(Counted { overlap, log_chance, evidence, tag_includes, other_includes }) => Row {
      ..named,
      together: overlap.both,
      tag_uses: overlap.with_first(),
      other_uses: overlap.with_second(),
      authors: overlap.both,
      corrected_chance: scientific(log_chance),
      stories_with_both: ids(evidence.supporting),
      only_tag: ids(evidence.only_tag),
      only_other: if @link.relation is :synonym { ids(evidence.only_other) } else { "" },
      tag_includes: tag_includes.join("; "),
      other_includes: other_includes.join("; "),
    }
    :worded_alike(alike) => Row {
      ..named,
      tag_uses: alike.tag_authors,
      other_uses: alike.other_authors,
      only_tag: ids(alike.only_tag),
    }
  }
}

// With commas between them, a spreadsheet could take the ids for one number.
fn ids(stories: [read Story]) -> Text {
  if stories.is_empty() { "none" } else { stories.map(story => story.id).join("; ") }
}

// Writes a number, given its log, since the number itself may be too small for an F64.
fn scientific(log: F64) -> Text {
  power = log / F64.ln(10.0)
  exponent = power.floor().to_int() else panic("the log of a chance is finite")
  digits = F64.pow(10.0, power - power.floor()).to_fixed(1)
  if digits == "10.0" { "1.0e{exponent + 1}" } else { "{digits}e{exponent}" }
}

expect all_quoted(",a,\"b,\"\"c\"\r\n") == "\"\",\"a\",\"b,\"\"c\"\r\n"

expect scientific(0.0) == "1.0e0"
expect scientific(F64.ln(0.0432)) == "4.3e-2"
expect scientific(F64.ln(0.00999)) == "1.0e-2"
expect scientific(-1000.0) == "5.1e-435"
