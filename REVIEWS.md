# Reviews

## 2027-01-08, at ff6461c
Two bugs, neither serious. Unless an example says otherwise, its stories are in one fandom, in the order given, and each by a different author.

### Bugs, worst first
**1. One story with a wall of tags takes minutes.** It needs `--min-authors 1`, or three authors who share the tags.

    { echo story,fandom,author,tags
      echo "0,F,0,\"$(seq -s, -f 't%g' 2000)\""
      seq 100 | sed 's/.*/&,F,&,Other/'; } > wall.csv
    tmp/main wall.csv --min-authors 1 | grep -c 'may be'

- Right: seconds. The file is 12 KB, nothing limits a story's tags, and README.md warns of minutes only for a low `--min-overlap`. The queue is huge, but working out all its chances takes under 6 s, as `--false-discovery-rate 0.001` shows.
- Seen: 179 s and 1.7 GB for the 1,999,000 suggestions. 500 tags take 4 s and 1,000 take 29 s, so the time grows faster than the queue. With the default options, three authors who share 1,200 tags, among 2,000 who don't, take 41 s.

**2. Suggestions with exactly equal chances can come in the wrong order.**
- Input: stories 1 to 4 have "A, B", and 5 to 20 have "C, D".
- Right: "A" with "B" comes first. Both chances are exactly 1 in 4,845, and NOTES.md says that equal chances go by when the tags were first used.
- Seen: "C" with "D" comes first. With 5 and 15 stories, "A" with "B" does. It also happens to two pairs that have the same counts, in three fandoms each. test/reference.py accepts either order.

### For the owner to decide
These follow the rules as they're written, but could hurt. The worst is first.
1. **Approving the queue can still merge a pairing with its member.** Five stories have "Spirk, Kirk/Spock, Spock", and 20 have "Other". The queue has "Spirk" as a synonym of each, and silently leaves out that "Kirk/Spock" is narrower than "Spock". Once both are approved, adding that link by hand is refused as a loop. Any third tag does this, such as "McCoy". Here it depends on that tag being typed first. This is NOTES.md's open question. Should one of the synonyms be left out instead?
2. **One or two stories can undo the discount for a fandom.** If all 50 of a fandom's stories have "Kirk, Enterprise", nothing is suggested. Add two stories with no tags, and they may be synonyms, with a chance of 7.5e-4. Or add one story with both to a fandom where 200 have "Magic": the chance is 1.5e-2, with "different authors: 51", though it all rests on that one author. Should untagged stories count, and should `--min-authors` count authors who add no evidence?
3. **A later rejection doesn't undo an approval, and nothing says so.** Approve "A" and "B" as synonyms on one sheet, and reject them on the next. They still count as one tag. Should there be a warning?
4. **A link is missed if every author in the fandom uses it sooner or later.** 30 authors write 30 stories each. Three of each author's have "A, B", and the rest "Other". There's nothing to review, though the two tags are never apart.
5. **Parent links can imply a rejected one.** With "A" rejected as narrower than "C", the queue offers "A" under "B" and "B" under "C", with no hint.
6. **A rejected pair can come back in another spelling.** Rejecting "Işık" with "B" doesn't cover its Turkish capitals, "IŞIK". Nor does "Valentine's Day" cover "Valentine’s Day".
7. **Two stray quotes on a handwritten sheet lose the decisions between them.** If two rows each have a lone `"` as a ditto mark in a last column of notes, that's valid CSV for one row. The second row's rejected pair comes back, with no warning.

An author's later stories can also contradict the counts: "5 of 5 uses" is shown despite 500 counterexamples. You've already chosen that, and README.md warns of it.

### What else was tried, with no fault found
- Files that are empty, cut short, doubled, ragged or UTF-16, odd line endings and authors' numbers, a sheet in place of the stories, and extreme options.
- 120,000 random tags of quotes, formula signs, and invisible and combining characters. Each printed sheet was passed back all rejected, and then all approved. No pair came back, and no tag was unknown.
- test/reference.py with 500 new seeds.
- A million stories, with 2,000 fandoms, prolific authors and pairings: 9 to 12 s and under 700 MB, even with all 51,000 suggestions approved or rejected, and 20 s with `--min-authors 1`.

### What's called proved
In a scratch copy, all 204 claims were still proved after these two slips, so README.md shouldn't call either rule proved:
- `as_suggested` made every finding a narrower link, and the queue said that "Spock" may be narrower than "Kirk/Spock".
- `sorted_rows` put longer ids first, which changes which story is an author's first.

## 2027-01-08, at c697cfa
A second review, of what the first didn't try. It found no new bug. The code hasn't changed, so the two above still stand. The examples are set out in the same way.

### For the owner to decide
These follow the method that's described, but could hurt. The worst is first.
1. **Strong pairs let in coincidences elsewhere, even after they're rejected.** Three stories have "A, B" and five have "Other". That's 3 pairs to test, and nothing is suggested, since the corrected chance is 5.4e-2. Add another fandom, where three stories have "t1" to "t10" and 20 have "Other". Now there are 78 pairs, but "A" may be a synonym of "B", at 3.0e-2.
   - Reject all 45 pairs of "t1" to "t10", and it's still suggested. Approve them instead, and it leaves the queue undecided.
   - Five archives of 900 stories with unrelated tags had no suggestions. Once three authors in another fandom shared 300 tags, each had 2 to 7 among the unrelated ones.
   - That's how README.md's step 4 works, but NOTES.md's rule 3 says that more pairs always need stronger evidence. Which is wanted, and should rejected pairs still help the others?
2. **A rejected pair comes back with spaces round its slash.** Five stories have "Kirk / Spock, Spirk", one has "Kirk/Spock", and 20 have "Other". Reject "Kirk/Spock" with "Spirk", and "Kirk / Spock" with "Spirk" is still proposed. `--wordings` then leaves out the look-alike that would join the two spellings, though it offers it before the rejection. README.md and NOTES.md both say that tags are the same if they differ only in "spacing", but that's true only of repeated spaces and those at the ends. Should the look-alike win?
3. **Authors who use many tags look like a link.** 1,000 stories have "Fluff" and 10 tags drawn at random from 100. Another 1,000 have just one of the 100. Then 99 of them may be narrower than "Fluff". Should the chance allow for how many tags a story has?
4. **A pairing's members can be merged with each other.** Five stories have "Kirk/Spock, Kirk, Spock", and 20 have "Other". The queue puts the pairing under each, and then says that "Kirk" may be a synonym of "Spock". The ticket leaves other suggestions alone, but is this one ever right? Also, "Kirk／Spock" with a full-width slash isn't a pairing, so it's still offered as a synonym of "Spock".
5. **The wrong separator looks like a finished review.** Five stories have "A; B", and 20 have "Other". Without `--tag-separator`, it prints "There's nothing to review." and no warning. So it does for line breaks or full-width commas between the tags. Should it warn when no story has two tags?
6. **Leading zeros change which story is an author's first.** Five authors each write one of stories 1 to 5 with "A, B", and one of 10 to 14 with "A", and 20 others have "Other". "A" may be a synonym of "B". Write the first five ids as 001 to 005, and there's nothing to review. Shorter ids come first, as NOTES.md says, but here that isn't the numeric order that it promises. Nor are 7 and 007 refused as one story listed twice. Should ids that are all digits be compared as numbers?

### What else was tried, with no fault found
- The chances of 696 pairs against exact arithmetic, with up to 250 fandoms or 20,000 authors in one, and down to 1e-1159.
- 450 archives whose tags are unrelated within each fandom, with popular tags, prolific authors and authors' habits. None had a suggestion.
- 25,000 look-alikes with digits, accents, every listed mark and many rejections, against a new model. Every Unicode character in a tag, against Python's matching.
- The released program through links, from another folder, with no environment, with closed streams or a full disk, piped into itself, and 60 runs at once.
- The C library's process paused, killed or missing. It gave the whole queue, or an error and no queue. The exit codes are 101 if it's killed and 2 if it's missing, which README.md doesn't say.
- Sheets that are joined, passed twice, saved with semicolons or given extra columns, and 200,000 warnings to a slow reader.
- A 4.5 GB file, 9 million authors in one fandom, 300,000 fandoms, 500,000 approved parents, 20,000 synonyms of one tag, and 40 tags that 50,000 authors all use together. Each took under 15 s.
