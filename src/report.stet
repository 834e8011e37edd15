// Writes the review queue.
import ./archive { Story }
import ./evidence { Evidence }
import ./findings { Finding }

// `tag` and `other` are the names of the finding's tags.
pub data Entry { tag: Text, other: Text, finding: Finding, evidence: Evidence }

pub fn as_text(entries: [Entry]) -> Text {
  if entries.is_empty() { return "There's nothing to review.\n" }
  List.filled_by(entries.size, at => "{at + 1}. {entries[at].paragraph()}").join("\n")
}

fn Entry.paragraph(self) -> Text {
  overlap = @finding.overlap
  tag = "\"{@tag}\""
  other = "\"{@other}\""
  var lines: List<Text> = [
    "{tag} may be {@finding.link.relation.phrase} {other}",
    "together: {overlap.both} of {overlap.with_first()} uses of {tag}, "
      + "and {overlap.both} of {overlap.with_second()} of {other}",
    "different authors: {@finding.supporters}",
    "corrected chance: {scientific(@finding.log_chance)}",
    "stories with both: {ids(@evidence.supporting)}",
    "counterexamples with only {tag}: {ids(@evidence.only_tag)}",
  ]

  if @finding.link.relation is :synonym {
    lines.push("counterexamples with only {other}: {ids(@evidence.only_other)}")
  }

  lines.join("\n   ") + "\n"
}

fn ids(stories: [Story]) -> Text {
  if stories.is_empty() { "none" } else { stories.map(story => story.id).join(", ") }
}

// Writes a number, given its log, since the number itself may be too small for an F64.
fn scientific(log: F64) -> Text {
  power = log / F64.ln(10.0)
  exponent = power.floor().to_int() else panic("the log of a chance is finite")
  digits = F64.pow(10.0, power - power.floor()).to_fixed(1)
  if digits == "10.0" { "1.0e{exponent + 1}" } else { "{digits}e{exponent}" }
}

expect scientific(0.0) == "1.0e0"
expect scientific(F64.ln(0.0432)) == "4.3e-2"
expect scientific(F64.ln(0.00999)) == "1.0e-2"
expect scientific(-1000.0) == "5.1e-435"
