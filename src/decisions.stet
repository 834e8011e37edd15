// What volunteers have already approved and rejected.
import csv
import ./archive { Tag }
import ./hierarchy { Hierarchy }
import ./links { Link }
import ./names { Names }
import ./sheet { Mistake }

pub data Decisions { approved: Hierarchy = Hierarchy(), rejected: List<(Tag, Tag)> = [] }

data Row { decision: Text, tag: Text, relation: Text, other: Text }
Row is csv.Csv

// Adds a file's decisions. Its tags are added to `tags` even if no story has them, since a loop
// could still run through them.
pub fn Decisions.read(edit self, text: Str, edit tags: Names) {
  sheet.each_row<Row>(text, (row, line) => {
    if row.decision.is_empty() { return }

    tag = tags.number(row.tag) else fail sheet.blank(line, "tag")
    other = tags.number(row.other) else fail sheet.blank(line, "other")
    match row.decision.lower_ascii() {
      "rejected" => @rejected.push((tag, other))
      "approved" => {
        link = parse_link(tag, row.relation, other)
          else fail Mistake { line, message: "relation: must be synonym, narrower or broader" }
        if not @approved.add(link) {
          fail Mistake { line, message: "this link makes a loop with those approved before it" }
        }
      }
      else => fail Mistake { line, message: "decision: must be approved, rejected or blank" }
    }
  })
}

fn parse_link(tag: Tag, relation: Str, other: Tag) -> Link? {
  match relation.lower_ascii() {
    "synonym" => Link { tag, relation: :synonym, other }
    "narrower" => Link { tag, relation: :narrower, other }
    "broader" => Link { tag: other, relation: :narrower, other: tag }
    else => none
  }
}
