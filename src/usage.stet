// How many authors use each wording of a tag, as they typed it, and so which is commoner.
import ./archive { Story, Tag }

pub data Usage {
  authors: List<Size>,         // How many different authors use each.
  commonest_first: List<Tag>,  // Just those that are in the stories.
}

pub fn Usage.new(stories: [Story], tag_count: Size) -> Usage {
  var usage = Usage { authors: author_counts(stories, tag_count), commonest_first: [] }
  used = List<Tag>.filled_by(tag_count, tag => tag).filter(tag => usage.authors[tag] > 0)
  usage.commonest_first = used.sorted_by(tag => usage.rank(tag))
  usage
}

// A commoner wording has a lower rank. Ties go to the first used, which has the lower number.
pub fn Usage.rank(self, tag: Tag) -> (Int, Tag) { (-@authors[tag], tag) }

fn author_counts(stories: [Story], tag_count: Size) -> List<Size> {
  // With each author's stories together, a tag only has to remember its latest author.
  var order = List.filled_by(stories.size, at => (stories[at].author, at))
  order.sort()
  var counts = List<Size>.filled(tag_count, 0), latest = List<u64?>.filled(tag_count, none)
  for (author, at) in order {
    for tag in stories[at].tags {
      if latest[tag] == author { continue }
      latest[tag] = author
      counts[tag] += 1
    }
  }

  counts
}
