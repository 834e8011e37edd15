import ./samples { decisions_csv }

// Makes decisions without a sheet, for other modules' tests.
pub fn decisions_of(
  take approved: Hierarchy,
  take rejected: List<(Tag, Tag)>,
  tag_count: Size,
) -> Decisions {
  groups = SynonymGroups(approved.links, tag_count)
  Decisions { approved, rejected, groups, warnings: [] }
}

fn decide(rows: [Str]) -> Decisions {
  var tags = Names()
  text = decisions_csv(rows.join("\n"))
  Decisions(read_rows("sheet", text) catch e { fail e.in_file("sheet") }, edit tags)
}

test "decisions are read, and rows that have none are skipped" {
  decisions = decide([
    "approved,a,narrower,b",
    " Approved ,c,Broader,B",
    ",x,synonym,y",
    "approved,d,synonym,a",
    "REJECTED,e,,A",
  ])

  expect decisions.rejected == [(4, 0)]
  expect decisions.approved.links == [
    Link { tag: 0, relation: :narrower, other: 1 },
    Link { tag: 1, relation: :narrower, other: 2 },
    Link { tag: 3, relation: :synonym, other: 0 },
  ]
}

fn mistake_in(rows: [Str]) -> Text {
  _ = decide(rows) catch e { return e.message.trim_prefix("sheet: line ") }
  "none"
}

expect mistake_in(["no,a,synonym,b"]) == "2: decision: must be approved, rejected or blank"
expect mistake_in(["approved,a,,b"]) == "2: relation: must be synonym, narrower or broader"
expect mistake_in(["rejected,,,b"]) == "2: tag: can't be blank"
expect mistake_in(["rejected,\u{200b} \u{ad},,b"]) == "2: tag: can't be blank"
expect mistake_in(["rejected,a,,"]) == "2: other: can't be blank"
expect mistake_in(["approved,a,narrower,b", "approved,a,narrower,b", "rejected,a,,b"]) == "none"

expect mistake_in(["approved,a,narrower,b", "approved,a,broader,b"])
  == "3: this link makes a loop with those approved before it"
