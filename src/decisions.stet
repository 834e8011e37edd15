// What volunteers have already approved and rejected.
import csv
import ./archive { Tag }
import ./hierarchy { Hierarchy }
import ./links { Link }
import ./names { Names }
import ./sheet { Mistake }
import ./synonyms { SynonymGroups }

pub type Decisions {
  pub readonly approved: Hierarchy,
  pub readonly rejected: List<(Tag, Tag)>,
  pub readonly groups: SynonymGroups,
  pub readonly warnings: List<Warning>,  // In the order that they're printed.
}
  claim @groups.links == @approved.links

pub data Warning { file: Text, line: Int, message: Text }

pub data Cells { decision: Text, tag: Text, relation: Text, other: Text }
Cells is csv.Csv

// A row of a sheet, and where to find it.
pub data Row { cells: Cells, file: Text, line: Int }

fn Row.mistake(self, message: Str) -> Mistake { Mistake { line: @line, message } }

fn Row.warning(self, take message: Text) -> Warning {
  Warning { file: @file, line: @line, message }
}

// What a row says, with its tags as numbers.
type Verdict = undecided | approved(Link) | rejected(Rejection)

// It has no link if its relation is blank or misspelled, but it still rejects the pair.
data Rejection { pair: (Tag, Tag), link: Link?, row: read Row }

pub spec fn approvals(rows: [Row]) -> List<Row> {
  rows.filter(row => row.cells.decision.lower_ascii() == "approved")
}

pub spec fn rejections(rows: [Row]) -> List<Row> {
  rows.filter(row => row.cells.decision.lower_ascii() == "rejected")
}

pub spec fn Cells.name(self, tag: Tag, other: Tag, tags: Names) -> Bool {
  tags.means(@tag, tag) and tags.means(@other, other)
}

spec fn Cells.describe(self, link: Link, tags: Names) -> Bool {
  relation = @relation.lower_ascii()
  match link.relation {
    :synonym => relation == "synonym" and @name(link.tag, link.other, tags)
    :narrower => relation == "narrower" and @name(link.tag, link.other, tags)
      or relation == "broader" and @name(link.other, link.tag, tags)
  }
}

// Whether there's a link for each approved row, a pair for each rejected one, and nothing else.
pub spec fn Decisions.are_from(self, rows: [Row], tags: Names) -> Bool {
  are_links_of(@approved.links, approvals(rows), tags)
    and are_pairs_of(@rejected, rejections(rows), tags)
}

spec fn are_links_of(links: [Link], rows: [Row], tags: Names) -> Bool {
  links.size == rows.size and every at, row in rows { row.cells.describe(links[at], tags) }
}

spec fn are_pairs_of(pairs: [(Tag, Tag)], rows: [Row], tags: Names) -> Bool {
  pairs.size == rows.size
    and every at, row in rows { row.cells.name(pairs[at].0, pairs[at].1, tags) }
}

pub fn read_rows(file: Str, text: Str) -> List<Row> {
  // The reader gets to the end, and every row that it decodes is kept.
  claim if succeeds { last csv.Reader.next returned false }
  claim if succeeds {
    every csv.Reader.decode<Cells>(_, _) returned cells {
      any row in result { row.cells == cells }
    }
  }

  // No row is made up.
  claim if succeeds {
    every row in result {
      any csv.Reader.decode<Cells>(_, _) returned cells { row.cells == cells }
    }
  }

  var rows = List<Row>()
  options = csv.RecordOptions { trim_cells: true }
  sheet.each_row<Cells>(text, options, (cells, line) => rows.push(Row { cells, file, line }))
  rows
}

// `tags` starts with just the stories' tags. The rows' tags are added even if no story has them,
// since a loop could still run through them.
pub fn Decisions.new(rows: [Row], edit tags: Names) -> Decisions {
  claim if succeeds { result.are_from(rows, tags) }

  // A row whose decision is misspelled is never passed over.
  claim if succeeds {
    every row in rows {
      row.cells.decision.lower_ascii() is "" | "approved" | "rejected"
    }
  }

  claim (old tags).spellings.is_prefix_of(tags.spellings)

  var approved = Hierarchy(), rejected = List<Rejection>(), warnings = List<Warning>()
  for at, row in rows {
    invariant are_links_of(approved.links, approvals(rows[..at]), tags)
    invariant are_pairs_of(rejected.map(each => each.pair), rejections(rows[..at]), tags)

    known = tags.spellings.size
    verdict = row.verdict(edit tags) catch e { fail e.in_file(row.file) }
    match verdict {
      :undecided => {}
      :approved(link) => if not approved.add(link) {
        fail row.mistake("this link makes a loop with those approved before it").in_file(row.file)
      }
      :rejected(rejection) => rejected.push(rejection)
    }

    warnings.append(unknown_tag_warnings(row, tags.spellings[known..]))
  }

  groups = SynonymGroups(approved.links, tags.spellings.size)
  warnings.append(overruled_warnings(rejected, approved.links, groups, tags.spellings))
  Decisions { approved, rejected: rejected.map(each => each.pair), groups, warnings }
}

fn Row.verdict(self, edit tags: Names) -> Verdict {
  if @cells.decision.is_empty() { return :undecided }

  tag = tags.number(@cells.tag) else fail sheet.blank(@line, "tag")
  other = tags.number(@cells.other) else fail sheet.blank(@line, "other")
  link = parse_link(tag, @cells.relation, other)
  match @cells.decision.lower_ascii() {
    "approved" =>
      :approved(link else fail @mistake("relation: must be synonym, narrower or broader"))
    "rejected" => :rejected(Rejection { pair: (tag, other), link, row: self })
    else => fail @mistake("decision: must be approved, rejected or blank")
  }
}

fn parse_link(tag: Tag, relation: Str, other: Tag) -> Link? {
  match relation.lower_ascii() {
    "synonym" => Link { tag, relation: :synonym, other }
    "narrower" => Link { tag, relation: :narrower, other }
    "broader" => Link { tag: other, relation: :narrower, other: tag }
    else => none
  }
}

// Returns a warning for each tag that no story or earlier row has.
fn unknown_tag_warnings(row: Row, new_spellings: [Text]) -> List<Warning> {
  new_spellings.map(spelling => row.warning("no story has the tag \"{spelling}\""))
}

// Returns a warning for each rejection whose own link the approved ones give.
fn overruled_warnings(
  rejected: [Rejection],
  approved: [Link],
  groups: SynonymGroups,
  spellings: [Text],
) -> List<Warning> {
  if rejected.is_empty() { return [] }

  parents = parents_of_groups(approved, groups)
  overruled = rejected.filter(each => each.link is some(link) and is_given(link, groups, parents))
  overruled.map(each => {
    (tag, other) = each.pair
    each.row.warning("an approval still stands for \"{spellings[tag]}\" and \"{spellings[other]}\"")
  })
}

// Synonyms are one tag here, or each rejection could go through thousands of them.
fn parents_of_groups(approved: [Link], groups: SynonymGroups) -> Hierarchy {
  var parents = Hierarchy()
  for link in approved {
    if link.relation is :narrower and not parents.add(groups.between(link)) {
      panic("approved links have no loop, even through synonyms")
    }
  }

  parents
}

// Whether the approvals give this very relation and direction, between two different tags.
fn is_given(link: Link, groups: SynonymGroups, parents: Hierarchy) -> Bool {
  grouped = groups.between(link)
  match link.relation {
    :synonym => link.tag != link.other and grouped.tag == grouped.other
    :narrower => grouped.tag != grouped.other and parents.leads(grouped.tag, grouped.other)
  }
}
