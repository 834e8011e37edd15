// What volunteers have already approved and rejected.
import csv
import ./archive { Tag }
import ./hierarchy { Hierarchy }
import ./links { Link }
import ./names { Names }
import ./sheet { Mistake }
import ./synonyms { Synonyms }

pub data Decisions {
  approved: Hierarchy = Hierarchy(),
  rejected: List<(Tag, Tag)> = [],
  unknown_tags: List<UnknownTag> = [],
}

// A tag that no story has, and the first approved or rejected row that names it.
pub data UnknownTag { spelling: Text, file: Text, line: Int }

pub data Cells { decision: Text, tag: Text, relation: Text, other: Text }
Cells is csv.Csv

// A row of a sheet, and where to find it.
pub data Row { cells: Cells, file: Text, line: Int }

pub spec fn approvals(rows: [Row]) -> List<Row> {
  rows.filter(row => row.cells.decision.lower_ascii() == "approved")
}

pub spec fn rejections(rows: [Row]) -> List<Row> {
  rows.filter(row => row.cells.decision.lower_ascii() == "rejected")
}

pub spec fn Cells.name(self, tag: Tag, other: Tag, tags: Names) -> Bool {
  tags.means(@tag, tag) and tags.means(@other, other)
}

spec fn Cells.describe(self, link: Link, tags: Names) -> Bool {
  relation = @relation.lower_ascii()
  match link.relation {
    :synonym => relation == "synonym" and @name(link.tag, link.other, tags)
    :narrower => relation == "narrower" and @name(link.tag, link.other, tags)
      or relation == "broader" and @name(link.other, link.tag, tags)
  }
}

// Whether there's a link for each approved row, a pair for each rejected one, and nothing else.
pub spec fn Decisions.are_from(self, rows: [Row], tags: Names) -> Bool {
  @approved.links.size == approvals(rows).size
    and @rejected.size == rejections(rows).size
    and (every at, row in approvals(rows) { row.cells.describe(@approved.links[at], tags) })
    and (every at, row in rejections(rows) {
      row.cells.name(@rejected[at].0, @rejected[at].1, tags)
    })
}

pub fn read_rows(file: Str, text: Str) -> List<Row> {
  // The reader gets to the end, and every row that it decodes is kept.
  claim if succeeds { last csv.Reader.next returned false }
  claim if succeeds {
    every csv.Reader.decode<Cells>(_, _) returned cells {
      any row in result { row.cells == cells }
    }
  }

  // No row is made up.
  claim if succeeds {
    every row in result {
      any csv.Reader.decode<Cells>(_, _) returned cells { row.cells == cells }
    }
  }

  var rows = List<Row>()
  options = csv.RecordOptions { trim_cells: true }
  sheet.each_row<Cells>(text, options, (cells, line) => rows.push(Row { cells, file, line }))
  rows
}

// `tags` starts with just the stories' tags. The rows' tags are added even if no story has them,
// since a loop could still run through them.
pub fn Decisions.new(rows: [Row], edit tags: Names) -> Decisions {
  claim if succeeds { result.are_from(rows, tags) }

  // A row whose decision is misspelled is never passed over.
  claim if succeeds {
    every row in rows {
      row.cells.decision.lower_ascii() is "" | "approved" | "rejected"
    }
  }

  claim (old tags).spellings.is_prefix_of(tags.spellings)

  var decided = Decisions {}
  for at, row in rows {
    invariant decided.are_from(rows[..at], tags)

    known = tags.spellings.size
    decided.add(row.cells, row.line, edit tags) catch e { fail e.in_file(row.file) }
    for spelling in tags.spellings[known..] {
      decided.unknown_tags.push(UnknownTag { spelling, file: row.file, line: row.line })
    }
  }

  decided
}

fn Decisions.add(edit self, row: Cells, line: Int, edit tags: Names) {
  if row.decision.is_empty() { return }

  tag = tags.number(row.tag) else fail sheet.blank(line, "tag")
  other = tags.number(row.other) else fail sheet.blank(line, "other")
  match row.decision.lower_ascii() {
    "rejected" => @rejected.push((tag, other))
    "approved" => {
      link = parse_link(tag, row.relation, other)
        else fail Mistake { line, message: "relation: must be synonym, narrower or broader" }
      if not @approved.add(link) {
        fail Mistake { line, message: "this link makes a loop with those approved before it" }
      }
    }
    else => fail Mistake { line, message: "decision: must be approved, rejected or blank" }
  }
}

// A rejected row whose own link the approved ones give.
pub data Overruled { tag: Text, other: Text, file: Text, line: Int }

// The rows and tags are those that the decisions were made from.
pub fn Decisions.overruled(self, rows: [Row], tags: Names) -> List<Overruled> {
  if @rejected.is_empty() { return [] }

  // Synonyms are one tag here, or each row could go through thousands of them.
  meanings = Synonyms(@approved.links, []).labels(tags.spellings.size)
  var parents = Hierarchy()
  for link in @approved.links {
    if link.relation is :narrower {
      _ = parents.add(Link { ..link, tag: meanings[link.tag], other: meanings[link.other] })
    }
  }

  var found = List<Overruled>()
  for Row { cells, file, line } in rows {
    if cells.decision.lower_ascii() != "rejected" { continue }

    tag = tags.find(cells.tag) else panic("a rejected row's tags were numbered")
    other = tags.find(cells.other) else panic("a rejected row's tags were numbered")
    link = parse_link(meanings[tag], cells.relation, meanings[other]) else continue
    is_given = match link.relation {
      :synonym => tag != other and link.tag == link.other
      :narrower => link.tag != link.other and parents.leads(link.tag, link.other)
    }

    if is_given {
      found.push(Overruled { tag: tags.spellings[tag], other: tags.spellings[other], file, line })
    }
  }

  found
}

fn parse_link(tag: Tag, relation: Str, other: Tag) -> Link? {
  match relation.lower_ascii() {
    "synonym" => Link { tag, relation: :synonym, other }
    "narrower" => Link { tag, relation: :narrower, other }
    "broader" => Link { tag: other, relation: :narrower, other: tag }
    else => none
  }
}
