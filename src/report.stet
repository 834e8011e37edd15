// Writes the review queue.
import csv
import ./archive { Story }
import ./evidence { Evidence }
import ./findings { Finding }

// `tag` and `other` are the names of the finding's tags, and each includes some other wordings.
pub data Entry {
  tag: Str,
  other: Str,
  finding: Finding,
  evidence: Evidence,
  tag_includes: List<Str>,
  other_includes: List<Str>,
}

pub fn as_text(entries: [Entry]) -> Text {
  // There's a numbered paragraph for each entry, and nothing else.
  claim entries.is_empty()
    or result == range_list(0, entries.size).map(at => entries[at].paragraph(at + 1)).join("\n")

  if entries.is_empty() { return "There's nothing to review.\n" }
  List.filled_by(entries.size, at => entries[at].paragraph(at + 1)).join("\n")
}

fn Entry.paragraph(self, number: Int) -> Text {
  claim result.starts_with("{number}. {@headline()}\n")

  "{number}. {@headline()}\n   {@details().join("\n   ")}\n"
}

fn Entry.headline(self) -> Text {
  claim result == match @finding.link.relation {
    :synonym => "\"{@tag}\" may be a synonym of \"{@other}\""
    :narrower => "\"{@tag}\" may be narrower than \"{@other}\""
  }

  "\"{@tag}\" may be {@finding.link.relation.phrase} \"{@other}\""
}

fn Entry.details(self) -> List<Text> {
  overlap = @finding.overlap
  tag = "\"{@tag}\""
  other = "\"{@other}\""
  var lines: List<Text> = [
    "together: {overlap.both} of {overlap.with_first()} uses of {tag}, "
      + "and {overlap.both} of {overlap.with_second()} of {other}",
    "different authors: {overlap.both}",
    "corrected chance: {scientific(@finding.log_chance)}",
    "stories with both: {ids(@evidence.supporting)}",
    "counterexamples with only {tag}: {ids(@evidence.only_tag)}",
  ]

  if @finding.link.relation is :synonym {
    lines.push("counterexamples with only {other}: {ids(@evidence.only_other)}")
  }

  for (name, wordings) in [(tag[..], @tag_includes[..]), (other[..], @other_includes[..])] {
    if not wordings.is_empty() { lines.push("{name} includes: \"{wordings.join("\"; \"")}\"") }
  }

  lines
}

// The first four columns are those of a file of decisions, so the sheet can be filled in and
// passed back.
data Row {
  decision: Text = "",
  tag: Text,
  relation: Text,
  other: Text,
  together: Int,
  tag_uses: Int,
  other_uses: Int,
  authors: Int,
  corrected_chance: Text,
  stories_with_both: Text,
  only_tag: Text,
  only_other: Text,
  tag_includes: Text,
  other_includes: Text,
}

Row is csv.Csv

pub fn as_csv(entries: [Entry]) -> Text {
  // There's an undecided row for each entry, with its names and relation.
  claim csv.Writer.write_record.calls.size == entries.size
  claim before csv.Writer.write_record<Row>(_, row) {
    entries.get(csv.Writer.write_record.calls.size) is some(entry)
      and row.decision == ""
      and row.tag == entry.tag
      and row.relation == entry.finding.link.relation.name
      and row.other == entry.other
  }

  var writer = csv.Writer.for_people(',', csv.column_names<Row>().map(name => format_of(name)))
  writer.write_header<Row>()
  for entry in entries {
    writer.write_record(entry.row()) catch _ { panic("a Row fits its own header") }
  }

  "\u{feff}{writer.take_text()}"  // Excel needs the byte-order mark to recognize UTF-8.
}

table format_of(column: Str) -> csv.ColumnFormat {
  "tag" or "other"   => :codes    // These are read back, so "May 4" mustn't turn into a date.
  "corrected_chance" => :general  // This is left for the spreadsheet to read as a number.
  else               => :words
}

fn Entry.row(self) -> Row {
  Row {
    tag: @tag,
    relation: @finding.link.relation.name,
    other: @other,
    together: @finding.overlap.both,
    tag_uses: @finding.overlap.with_first(),
    other_uses: @finding.overlap.with_second(),
    authors: @finding.overlap.both,
    corrected_chance: scientific(@finding.log_chance),
    stories_with_both: ids(@evidence.supporting),
    only_tag: ids(@evidence.only_tag),
    only_other: if @finding.link.relation is :synonym { ids(@evidence.only_other) } else { "" },
    tag_includes: @tag_includes.join("; "),
    other_includes: @other_includes.join("; "),
  }
}

// With commas between them, a spreadsheet could take the ids for one number.
fn ids(stories: [read Story]) -> Text {
  if stories.is_empty() { "none" } else { stories.map(story => story.id).join("; ") }
}

// Writes a number, given its log, since the number itself may be too small for an F64.
fn scientific(log: F64) -> Text {
  power = log / F64.ln(10.0)
  exponent = power.floor().to_int() else panic("the log of a chance is finite")
  digits = F64.pow(10.0, power - power.floor()).to_fixed(1)
  if digits == "10.0" { "1.0e{exponent + 1}" } else { "{digits}e{exponent}" }
}

expect scientific(0.0) == "1.0e0"
expect scientific(F64.ln(0.0432)) == "4.3e-2"
expect scientific(F64.ln(0.00999)) == "1.0e-2"
expect scientific(-1000.0) == "5.1e-435"
