// How many authors use each wording of a tag, as they typed it, and so which is commoner.
part proofs/usage

import ./archive { Story, Tag }
import ./counting

pub type Usage {
  pub readonly authors: List<Size>,         // How many different authors use each.
  pub readonly commonest_first: List<Tag>,  // Just those that are in the stories.
}
  claim every tag: Tag {
    @commonest_first.has(tag) == (tag < @authors.size and @authors[tag] > 0)
  }
  claim every at, tag in @commonest_first {
    every earlier in 0..at { is_commoner(@authors, @commonest_first[earlier], tag) }
  }

// Ties go to the first used, which has the lower number.
pub spec fn is_commoner(authors: [Size], tag: Tag, other: Tag) -> Bool {
  authors.get(tag) is some(more)
    and authors.get(other) is some(fewer)
    and (more > fewer or more == fewer and tag < other)
}

spec fn authors_of(stories: [Story], tag: Tag) -> Int {
  counting.authors(stories).count(author => author.first_use(stories, tag) is not none)
}

pub spec fn Usage.is_of(self, stories: [Story]) -> Bool {
  every tag, count in @authors { count == authors_of(stories, tag) }
}

pub fn Usage.new(stories: [Story], tag_count: Size) -> Usage {
  claim result.is_of(stories) and result.authors.size == tag_count

  authors = author_counts(stories, tag_count)
  var used = List<Tag>.filled_by(tag_count, tag => tag).filter(tag => authors[tag] > 0)
  used.sort_by(tag => rank(authors, tag))
  Usage { authors, commonest_first: used }
}

// A commoner wording has a lower rank.
pub fn rank(authors: [Size], tag: Tag) -> (Int, Tag) { (-authors[tag], tag) }

fn author_counts(stories: [Story], tag_count: Size) -> List<Size> {
  claim result.size == tag_count
  claim every tag, count in result { count == authors_of(stories, tag) }

  // With each author's stories together, a tag only has to remember its latest author.
  var order = List.filled_by(stories.size, at => (stories[at].author, at))
  order.sort()
  var counts = List<Size>.filled(tag_count, 0), latest = List<u64?>.filled(tag_count, none)
  for done, (author, at) in order {
    invariant every tag, count in counts {
      count == users(order[..done], stories, tag).size
        and latest[tag] == users(order[..done], stories, tag).last()
    }

    spec counted = counts
    spec before = latest
    tags = stories[at].tags
    for next, tag in tags {
      invariant every each, count in counts {
        if tags[..next].has(each) and before[each] != author {
          count == counted[each] + 1 and latest[each] == author
        } else {
          count == counted[each] and latest[each] == before[each]
        }
      }

      if latest[tag] == author { continue }
      latest[tag] = author
      counts[tag] += 1
    }
  }

  prove every tag, count in counts { count == authors_of(stories, tag) } by {
    users_are_authors(order, stories, tag)
  }

  counts
}
