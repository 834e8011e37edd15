// Builds files of stories and of decisions for the tests.

// Stories that share a fandom and tags. Each has an author of its own, unless one is given.
pub data Batch { count: Size, fandom: Str, tags: Str, author: Int? }

pub fn batch(count: Size, fandom: Str, tags: Str, author: Int? = none) -> Batch {
  Batch { count, fandom, tags, author }
}

// The stories are numbered from 1.
pub fn stories_csv(batches: [Batch]) -> Text {
  var text = "story,fandom,author,tags\n", id = 0
  for next in batches {
    for _ in 0..next.count {
      id += 1
      text.add("{id},{next.fandom},{next.author else (1000 + id)},\"{next.tags}\"\n")
    }
  }

  text
}

pub fn decisions_csv(rows: Str) -> Text { "decision,tag,relation,other\n{rows}" }
