import ./links { Relation }
import ./samples { batch, stories_csv }

fn shown(relation: Relation, limit: Int) -> Text {
  stories = archive.read(stories_csv([
    batch(2, "F", "a,b", author: 1),
    batch(2, "F", "a,b"),
    batch(2, "F", "a", author: 1),
    batch(2, "G", "b"),
  ])).stories

  found = Catalog(stories, 2).evidence(Link { tag: 0, relation, other: 1 }, limit)
  [found.supporting, found.only_tag, found.only_other]
    .map(kind => kind.map(story => story.id).join(" "))
    .join("|")
}

expect shown(:synonym, 9) == "1 3 4|5|7 8"
expect shown(:narrower, 9) == "1 3 4|5|"
expect shown(:synonym, 1) == "1|5|7"
