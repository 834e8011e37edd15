# Notes
README.md explains the terms that are used here.

## Rules that must always hold
1. However much an author writes, in however many fandoms, at most one of their stories is a use of any pair.
2. Two tags aren't suggested just because both are common in the same fandom.
3. The more pairs there are to test, the stronger the evidence that a suggestion needs, other things being equal.
4. We can approve the whole queue, look-alikes included. Even through synonyms and the links that we approved before, no tag then ends up as its own ancestor. Nor do a rejected pair, or a pairing and its member, become synonyms if they weren't already. Pairings and members go by the wordings that tags are shown under in that run.
5. A pair that we've rejected is never proposed again, in any spelling that counts as the same.
6. No suggestion names a pairing and one of its members as synonyms.
7. A finding is left out only for a reason that README.md gives, and `--wordings` only adds to the end of the queue.
8. A story that's shown as support has both tags, and a counterexample has one and lacks the other. In a counted suggestion, any of a tag's wordings will do. In a look-alike, each wording stands alone, so a story with only the rarer may have an approved synonym of the commoner.
9. With approved synonyms, the counts, chances and example stories of counted suggestions are just as if every author had typed the same wording.
10. Whatever is printed on a sheet reads back as the same tag.

## Other rules

### Reading files
- Columns can be in any order and case, and extra ones are ignored. Only the extra ones may share a name. A missing column is reported on the line where the headings start, or on line 1 if there are none.
- In any file, a row whose cells are all empty or spaces is skipped, though it counts in line numbers. That takes in the extra columns, and tabs and no-break spaces are spaces. A row with the wrong number of cells is refused, even if they're empty.
- A story has one fandom, so one that's listed twice is refused. Give a crossover a fandom of its own.
- Stories are in order of their ids, shorter ones first, so numbers without leading zeros are in numeric order. The order of the rows makes no difference.
- The first mistake that's found in any file stops the run, and no queue or warning is printed.

### Spelling
- In matching tags or fandoms, neither `'` nor `’` counts at the start or straight after a comma, semicolon or double quote, which is where a sheet has apostrophes to stop formulas. Control characters count as spaces.
- The invisible characters are U+00AD, U+200B, U+200E, U+200F, U+2060, U+FE0E, U+FE0F and U+FEFF, and not the joiners U+200C and U+200D. A tag or fandom with only those and spaces is blank. They do count in stories' ids, headings and the tag separator. A tag is shown with them, except for the direction marks U+200E and U+200F, which aren't safe to print.
- Each part of a pairing is read as if it were a tag by itself. So a part with only spaces and invisible characters is blank, and an apostrophe at its start doesn't count in matching it. The parts needn't differ, so "Spock/Spock" is a pairing.
- Look-alikes are compared without case and the rest that matching ignores. Only the marks that README.md lists split words, so "C++" isn't like "C". Runs of digits end at a mark too, so "1,000" isn't like "1000".

### Counting and order
- A story with no tags still makes its author part of the fandom, unless it's set aside for the pair.
- No story is set aside in telling which wording is commoner, or whether a tag has enough authors to count in the correction. For the correction, a tag's wordings count together.
- To allow for rounding, chances within a millionth of each other's size may count as equal. So a corrected chance is accepted if it's at the limit, or above it by up to a millionth of the limit.
- Counted suggestions with equal chances go by when their tags were first used, in any wording.
- A counted synonym names the tag with fewer authors first, or if they have as many, the one that was used first.

### Decisions and warnings
- Loops count even if they run through tags that no story has.
- If a pair is both approved and rejected, perhaps in different relations, the approved link stands and the pair isn't proposed.
- Warnings come before the queue: first those about tags that no story has, and then those that an approval still stands. Each kind is in the order read, with a row's `tag` before its `other`.
- A rejected row that names one tag twice gets no warning that an approval still stands.

### Printed sheets
- Every cell below the headings is in double quotes.
- A tag gets an apostrophe in front if a spreadsheet could run or change it. That includes any tag with a digit, except a plain whole number, so "October 31" doesn't come back as a date. The lists of stories and of other wordings aren't read back, so they only get one if a spreadsheet could run them or take them for a number.
