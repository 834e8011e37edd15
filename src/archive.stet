// The stories that volunteers supply.
import csv
import ./names { Names }
import ./sheet { Mistake }

// A tag's number in `Archive.tags`.
pub type Tag = Size

// No tag is listed twice.
pub data Story { id: Text, fandom: Size, author: u64, tags: List<Tag> }

// The stories are in order of their ids, so the order of the file's rows never matters.
pub data Archive { stories: List<Story>, tags: Names }

data Row { story: Text, fandom: Text, author: u64, tags: Text }
Row is csv.Csv

pub fn read(text: Str, tag_separator: Str = ",") -> Archive {
  var stories = List<Story>(), tag_names = Names(), fandoms = Names()
  for (row, line) in sorted_rows(text) {
    if stories.last() is some(last) and last.id == row.story {
      fail Mistake { line, message: "story {row.story} is listed twice" }
    }

    fandom = fandoms.number(row.fandom) else fail sheet.blank(line, "fandom")
    var tags = row.tags.split_text(tag_separator).filter_map(typed => tag_names.number(typed))
    tags.sort()
    tags.dedup()
    stories.push(Story { id: row.story, fandom, author: row.author, tags })
  }

  Archive { stories, tags: tag_names }
}

// Returns each row and its line number. Shorter ids come first, which puts numbers in order.
fn sorted_rows(text: Str) -> List<(Row, Int)> {
  var rows = List<(Row, Int)>()

  // Trimming the cells could cut into a separator at either end of the tags.
  sheet.each_row<Row>(text, csv.RecordOptions { trim_cells: false }, (row, line) => {
    story = names.tidy(row.story)
    if story.is_empty() { fail sheet.blank(line, "story") }
    rows.push((Row { ..row, story }, line))
  })

  rows.sort_by(((row, _)) => (row.story.size, row.story[..]))
  rows
}
