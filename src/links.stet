// The ways in which two tags can be related.
import ./archive { Tag }

pub table Relation | phrase: Str {
  synonym          | "a synonym of"
  narrower         | "narrower than"
}

// In a narrower link, `other` is the broader tag, or parent.
pub data Link { tag: Tag, relation: Relation, other: Tag }

pub spec fn Link.joins(self, a: Tag, b: Tag) -> Bool {
  @tag == a and @other == b or @tag == b and @other == a
}
