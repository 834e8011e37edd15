// Why remembering each tag's latest author is enough to count the different ones.
part of usage

import ../archive { Story, Tag }
import ../counting { Author }
import ../lists

spec fn uses(stories: [Story], at: Int, tag: Tag) -> Bool {
  stories.get(at) is some(story) and story.tags.has(tag)
}

// The authors of those of the stories that have the tag, without repeating one straight away.
spec fn users(order: [(u64, Int)], stories: [Story], tag: Tag) -> List<u64> {
  claim every author: u64 {
    result.has(author) == any work in order { work.0 == author and uses(stories, work.1, tag) }
  }

  (author, at) = order.last() else return []
  before = users(order[..order.size - 1], stories, tag)
  if uses(stories, at, tag) and before.last() != author { before + [author] } else { before }
}

proof fn users_rise(order: [(u64, Int)], stories: [Story], tag: Tag) {
  require lists.is_in_order(order, (a, b) => a.0 <= b.0)
  claim lists.is_in_order(users(order, stories, tag), (a, b) => a < b)

  if order.size > 0 { users_rise(order[..order.size - 1], stories, tag) }
}

proof fn users_are_authors(order: [(u64, Int)], stories: [Story], tag: Tag) {
  require lists.is_in_order(order, (a, b) => a.0 <= b.0)
  require every work in order {
    0 <= work.1 < stories.size and stories[work.1].author == work.0
  }

  require every at, story in stories { order.has((story.author, at)) }
  claim users(order, stories, tag).size == authors_of(stories, tag)

  users_rise(order, stories, tag)
  all = counting.authors(stories)
  with_tag = all.filter(author => author.first_use(stories, tag) is not none)
  prove every number in users(order, stories, tag) {
    any author in with_tag { author.number == number }
  } by {
    prove with_tag.has(Author { number })
  }

  lists.pair_off(with_tag, author => author.number, users(order, stories, tag))
}
