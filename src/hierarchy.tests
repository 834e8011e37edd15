import ./links { Relation }

fn below(tag: Tag, other: Tag) -> Link { Link { tag, relation: :narrower, other } }
fn same(tag: Tag, other: Tag) -> Link { Link { tag, relation: :synonym, other } }

fn accepted(offered: [Link]) -> List<Bool> {
  var hierarchy = Hierarchy()
  offered.map(link => hierarchy.add(link))
}

expect accepted([below(0, 0), same(0, 0)]) == [false, true]
expect accepted([below(0, 1), below(1, 2), below(2, 0), below(0, 2)]) == [true, true, false, true]
expect accepted([same(0, 1), below(1, 2), below(2, 0), same(2, 0)]) == [true, true, false, false]
expect accepted([same(0, 1), same(1, 2), same(2, 0), below(0, 2)]) == [true, true, true, false]

type Few = Int where 0 <= it < 6

// The model works out every path, by Warshall's algorithm.
fn model_has_loop(links: [Link]) -> Bool {
  var leads = List.filled_by(6, from => List.filled_by(6, to => from == to))
  for link in links {
    leads[link.tag][link.other] = true
    if link.relation is :synonym { leads[link.other][link.tag] = true }
  }

  for via in 0..6 {
    for from in 0..6 {
      for to in 0..6 {
        if leads[from][via] and leads[via][to] { leads[from][to] = true }
      }
    }
  }

  links.any(link => link.relation is :narrower and leads[link.other][link.tag])
}

test "a link is refused exactly when it would close a loop" (offered: List<(Few, Relation, Few)>) {
  var hierarchy = Hierarchy(), kept = List<Link>()
  for (tag, relation, other) in offered {
    link = Link { tag, relation, other }
    is_safe = not model_has_loop(kept + [link])
    if is_safe { kept.push(link) }
    expect hierarchy.add(link) == is_safe
  }
}
