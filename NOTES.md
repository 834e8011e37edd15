# Notes

## Open questions
- A look-alike can name a wording that its tag isn't shown under. Such a wording doesn't count as a pairing or a member in rule 10. So if "Kirk/Spock" is shown under "Spirk", the queue can still join it to "Spock". Is that what's wanted?
- An earlier sheet may approve "Kirk / Spock" as narrower than "Kirk/Spock". Those are one tag, so by rule 4 the row is refused as a loop, and has to be removed. Should it only get a warning?
- A rejected row whose relation is blank or misspelled still rejects its pair, but has no link of its own, so it's never warned that an approval still stands. Should it be?

## Rules that must always hold
1. However much an author writes, in however many fandoms, at most one of their stories is a use of any pair.
2. Two tags aren't suggested just because both are common in the same fandom.
3. The more pairs there are to test, the stronger the evidence that a suggestion needs, other things being equal.
4. We can approve everything in the queue, look-alikes included, and no tag ends up as its own ancestor, even through synonyms or the links that we approved before.
5. A pair that we've rejected is never proposed again, in any spelling that counts as the same, and a finding is left out only for a reason that README.md gives.
6. We can approve the whole queue, look-alikes included, and no rejected pair becomes synonyms that weren't already.
7. A story that's shown as support has both tags, and a counterexample has one and lacks the other. In a counted suggestion, any of a tag's wordings will do. In a look-alike, each wording stands alone.
8. With approved synonyms, the counts, chances and example stories of counted suggestions are just as if every author had typed the same wording.
9. `--wordings` only adds to the end of the queue.
10. No suggestion names a pairing and one of its members as synonyms. We can approve the whole queue, look-alikes included, and no pairing becomes a synonym of its member, going by the wordings that they're shown under in that run.
11. A suggestion that's changed to put a pairing under its member has the same counts, chance and supporting stories as before.
12. Whatever is printed on a sheet reads back as the same tag.

## Other rules
- For each pair, the story of an author's that counts is their first with either tag, even if their later ones contradict it.
- A rejection covers the pair in every relation and direction, and under any approved synonym of either tag.
- A story has one fandom, so one that's listed twice is refused. Give a crossover a fandom of its own.
- Stories are in order of their ids, shorter ones first, so numbers without leading zeros are in numeric order. The order of the rows makes no difference.
- In matching tags or fandoms, neither `'` nor `’` counts at the start or straight after a comma, semicolon or double quote, which is where a sheet has apostrophes to stop formulas. Control characters count as spaces.
- In matching tags or fandoms, U+00AD, U+200B, U+200E, U+200F, U+2060, U+FE0E, U+FE0F and U+FEFF count as never typed, and a name with only those and spaces is blank. The joiners U+200C and U+200D do count. This doesn't apply to stories' ids, headings or the tag separator.
- A tag is shown with those characters, except for the direction marks U+200E and U+200F, which aren't safe to print.
- On a printed sheet, a tag gets an apostrophe in front if a spreadsheet could run or change it. That includes any tag with a digit, except a plain whole number, so "October 31" doesn't come back as a date.
- A story with no tags still makes its author part of the fandom, unless it's set aside for the pair.
- Whether a tag has enough authors to count in the correction goes by all of the stories, and all of its wordings together.
- Which wording is commoner goes by all of the stories too.
- Counted suggestions with equal chances go by when their tags were first used, in any wording. To allow for rounding, chances within a millionth of each other's size may count as equal. A counted synonym names the tag with fewer authors first, or if they have as many, the one that was used first.
- Each part of a pairing is read as if it were a tag by itself. So a part with only spaces and invisible characters is blank, and an apostrophe at its start doesn't count in matching it. The parts needn't differ, so "Spock/Spock" is a pairing.
- The queue's checks go by the link that puts a pairing under its member, and not the synonym that it replaces. So if "Kirk" and "Spock" are a rejected pair, "Kirk/Spock" can be suggested under each.
- Look-alikes are compared without case and the rest that matching ignores. Only the listed marks split words, so "C++" isn't like "C". Runs of digits end at a mark too, so "1,000" isn't like "1000".
- A look-alike's story with only the rarer wording may have an approved synonym of the commoner.
- Every cell below a printed sheet's headings is in double quotes.
- The sheet's `tag_includes` and `other_includes` aren't read back, so like its lists of stories, they only get an apostrophe if a spreadsheet could run them or take them for a number.
- Columns can be in any order and case, and extra ones are ignored. Only the extra ones may share a name.
- In any file, a row whose cells are all empty or spaces is skipped, though it counts in line numbers. That takes in the extra columns, and tabs and no-break spaces are spaces. A row with the wrong number of cells is refused, even if they're empty.
- A corrected chance that's exactly at the limit is accepted. To allow for rounding, so is one that's above it by up to a millionth of the limit.
- Example stories come from all of the stories, and not just the counted ones. Each list has the first few by different authors.
- Approved links that make a loop by themselves are refused, with the line that closes it.
- Decisions may name tags that no story has, and loops through those still count. Their warnings come before the queue, in the order read, with a row's `tag` before its `other`.
- If a pair is both approved and rejected, perhaps in different relations, the approved link stands and the pair isn't proposed.
- Warnings that an approval still stands come in the order read, after those about unknown tags, and name the row's `tag` and then its `other`. A row only gets one if approvals give its own relation and direction, and never if it names one tag twice.
- A missing column is reported on the line where the headings start, or on line 1 if there are none.
- The first mistake that's found in any file stops the run, and no queue is printed.
