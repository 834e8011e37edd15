# story-tags
Suggests synonyms and parents for a fiction archive's tags, from how they occur together. It discounts coincidences that come from popular fandoms and prolific authors, and prints a queue for volunteers to review.

## Running it
It needs a C compiler and the GNU C library. Build it, and keep the whole out/ folder together:

    stet release -o out/story-tags
    out/story-tags sample/stories.csv

The stories are a UTF-8 CSV file, or `-` for standard input. Each has an id, a fandom, an author's number and its tags:

    story,fandom,author,tags
    103,Starfall,12,"Coffee Shop AU, Alternate Universe"

Tags are the same, and so are fandoms, if they differ only in:
- case, or invisible characters such as a zero-width space
- spaces at either end, or next to a `/` or an `&`
- how many spaces come in a row. Tabs, line breaks and no-break spaces count as spaces
- `’` in place of `'`, or the apostrophes that a sheet adds to stop formulas
- whether an accented letter is typed as one character or two

Any other spelling is a different tag, as with "Slow Burn" and "Slowburn", or "Işık" and "IŞIK". A tag is shown as its first story spells it. NOTES.md has the details.

The queue starts with the strongest evidence. This is one of the sample's suggestions:

    2. "Coffee Shop AU" may be narrower than "Alternate Universe"
       together: 6 of 7 uses of "Coffee Shop AU", and 6 of 10 of "Alternate Universe"
       different authors: 6
       corrected chance: 8.4e-3
       stories with both: 103; 119; 121
       counterexamples with only "Coffee Shop AU": 112

The counts take just one story from each author, their first with either tag. **An author's later stories can contradict the counts, and show only among the examples.** So read the counterexamples even if a pair has "5 of 5 uses".

To record decisions, print the queue as a sheet, write `approved` or `rejected` in its first column, and pass it back. The command remembers nothing, so **pass every earlier sheet on each run**, with a `--decisions` for each.

    out/story-tags sample/stories.csv --csv > january.csv
    out/story-tags sample/stories.csv --decisions january.csv

You can write such a file by hand too. The relation says what `tag` is to `other`: `synonym`, `narrower` or `broader`.

    decision,tag,relation,other
    approved,Alternate Universe,broader,Coffee Shop AU
    rejected,H/C,synonym,Hurt/Comfort

Approved links that make a loop are refused, with the line that closes it. That includes a row that approves a tag as narrower than itself, in any spelling that counts as the same, such as "Kirk / Spock" under "Kirk/Spock".

If an approved or rejected row names a tag that no story has, you get a warning on standard error, with the file and line of the first such row. The decision still counts, but check it for a typo.

**A rejection doesn't undo an approval.** To change your mind, edit the row that approved it. If approved links give a rejected row's own relation and direction, through any chain and on any sheet, that row gets a warning:

    story-tags: february.csv: line 2: warning: an approval still stands for "B" and "A"

A rejected row with a blank or misspelled relation still rejects its pair, and gets no such warning.

**Approved synonyms count as one tag** in every run, through any chain of approvals. They're its wordings, and it's shown under the commonest. One wording is commoner than another if more different authors use it, and ties go to the first used. A counted suggestion ends with up to `--examples` of each tag's other wordings, which a sheet has in `tag_includes` and `other_includes`:

       "AU" includes: "Alternate Universe"; "A.U."

**A pairing goes under its members.** Split a tag at each `/` and `&`. If at least two of the parts aren't blank, it's a *pairing*, and a tag that's the same as one whole part is a *member*. A wording that a tag isn't shown under is neither a pairing nor a member. Where the two would be suggested as synonyms, the pairing is suggested as narrower, whichever has more authors:

    1. "Kirk/Spock" may be narrower than "Spock"

**This goes by spelling alone,** so "Hurt/Comfort" counts as a pairing of "Hurt" and "Comfort". You can still approve such a synonym by hand.

**`--wordings` also suggests tags that look alike** as synonyms, at the end of the queue and with the rarer first:

    2. "Coffeeshop AU" may be a synonym of "Coffee Shop AU"
       worded alike; authors of each: 1 and 7
       stories with only "Coffeeshop AU": 12

**These rest on spelling alone,** so "Lovers to Enemies" looks like "Enemies to Lovers". They have no chance figure. On a sheet, their authors are in `tag_uses` and `other_uses`, and their stories in `only_tag`.

`--help` lists the options. The exit code is 1 for a bad or unreadable file, 2 for a wrong option, and 3 if output was lost.

A million stories with 50,000 tags take about 6 seconds and 700 MB, even with `--wordings` and thousands of approved synonyms. A very low `--min-overlap` can take minutes.

## How it decides
1. **Each author counts once in the whole archive.** For each pair, the story that counts is their first that has either tag, in any wording. Their later stories are set aside, in every fandom, and they only add to a fandom's size if one of their stories remains there. The queue's "uses" are the stories that count, so a tag's count varies from pair to pair, and "different authors" always equals "together".
2. **A tag is narrower** than one that comes with it 80% of the time (`--min-overlap`). If that's mutual, they're synonyms, except that a pairing is then narrower than its member. At least 3 different authors have to use the two together (`--min-authors`).
3. **The chance** of so much overlap by accident comes from Fisher's exact test, with tags shuffled only within each fandom. It uses the C library's `lgamma` and `log1p`, in a sandbox.
4. **The correction** is Benjamini and Hochberg's, over every pair of tags that have enough authors, whether or not they overlap. Pairs that fail step 2 count as having a chance of 1. A corrected chance has to be at most 0.05 (`--false-discovery-rate`).
5. **Look-alikes** follow, with `--wordings`. Here each wording stands alone, with its own authors and stories. Both must be in the stories, and the commoner needs `--min-authors` authors. They don't affect the correction.
   - A tag's words are split at spaces and at these marks, which are dropped: `- _ . , : ; ! ? ' " ( ) ’ – —`. Each `/` and `&` is a word by itself. A tag with no words is like no other.
   - Two tags are alike in *spacing* if their words, run together, are the same. Otherwise they're alike in *order* if they have the same words, each as often. Either way, their runs of the digits 0 to 9 must match, in order.
   - Those alike in spacing come first. Each kind goes by the commoner tag and then by the rarer, commonest first.
6. **The queue leaves out** only these:
   - a rejected pair, in any relation, and under any approved synonym of either tag
   - a link that approved ones already imply
   - a link that would close a loop with approved links and those above it in the queue
   - a synonym that, with the approved synonyms and those above it in the queue, would make the two tags of a rejected pair synonyms, unless approved synonyms already join them
   - a synonym that, in the same way, would join a pairing to one of its members. That covers all the stories' tags, even two that never come together
   - a look-alike whose tags are already joined by approved synonyms and those above it in the queue

## Limits
- It can't find synonyms that authors only ever use in place of each other, unless they look alike.
- Strong pairs, even rejected ones, let weaker ones pass. The correction asks less of a pair the more pairs rank above it.
- Heavily tagged stories can look like a link, since the chance doesn't allow for how many tags a story has.
- One or two stories can undo the discount for tags that a whole fandom shares. If 50 stories all have two tags, then two more with neither are enough to suggest a link.
- A thousand tags that always come together are slow, since they make half a million suggestions.
- The wrong tag separator can give an empty queue, with no warning. If your tags aren't separated by commas, use `--tag-separator`.

## What's proved
The proofs start from the stories and the sheets' rows as they were read, and cover any run that prints a queue. They don't show that a run always gets that far. They take the stories' order as given, so that "first" means the lowest id is only tested.

A *finding* is a pair that steps 1 to 4 pick. Unless step 6 leaves it out, it becomes a *counted suggestion*, which is any suggestion but a look-alike.

**Approved synonyms count as one tag** (src/wordings.stet, src/usage.stet, src/entries.stet and src/main.stet).
- For the findings and their examples, a story has a tag if it has any of its wordings, through any chain of approved synonyms. Nothing else in the stories is changed.
- A counted suggestion shows each tag under the wording that the most different authors typed.

**Each author counts once** (src/counting.stet and src/findings.stet).
- A finding's counts come from at most one story by each author in the whole archive: their first that has either tag.
- So do the counts for each fandom, which its chance is worked out from. A fandom's size is its number of authors with a story that isn't set aside.
- Every finding has as many different authors and as much overlap as your options ask for.
- Every pair that has enough of both is a finding, unless its corrected chance is judged too high. That judgment is only tested.

**A pairing and its member are never suggested as synonyms** (src/pairings.stet and src/entries.stet).
- That's proved for counted suggestions. Each look-alike is checked as the queue is built.
- A suggestion that's changed for this reason keeps its counts, its chance, its supporting stories and its place, though step 6 can still leave it out.
- You can approve the whole queue, look-alikes included, and no pairing becomes a synonym of its member. That goes by the wordings that the stories' tags are shown under in that run.

**Decisions hold** (src/decisions.stet, src/review.stet and src/entries.stet).
- The queue is checked against every approved or rejected row that's read from your sheets, and no other decision. A misspelled decision stops the run.
- You can approve the whole queue, look-alikes included, and no tag becomes its own ancestor, even through synonyms and earlier approvals.
- No rejected pair is in the queue, in any relation or direction, or under any chain of approved synonyms.
- You can approve the whole queue, look-alikes included, and no rejected pair becomes synonyms. But a rejection doesn't undo an approval, so tags that are already synonyms stay so.
- A finding is left out only if it's rejected, approved links already imply it, or it would close a loop, make a rejected pair synonyms or join a pairing to its member. The rest stay in their order.
- Look-alikes come only with `--wordings`, and after all the counted suggestions. Each is a synonym whose tags aren't already joined by approved synonyms and those above it.

**Names and examples match what was checked** (src/entries.stet, src/evidence.stet, src/report.stet and src/main.stet).
- Each suggestion is printed with the tags and the relation that were checked against your decisions. With `--csv`, turning its row into text is only tested.
- Each story that's picked as support has both tags, and each counterexample has one and lacks the other. Each list is exactly the first such stories by different authors, up to `--examples`, so it's empty only if there are none. A look-alike's stories are picked in the same way, by its two wordings alone.

## What's only tested
- That a counted suggestion has the right relation and direction, as with a pairing under its member. Step 2's rules are each proved, but not that their answer reaches the queue unchanged.
- The chances, their correction, the cut at `--false-discovery-rate`, that the strongest evidence comes first, the order of ties, and that no pair is listed twice. The C library's answers are trusted.
- Which tags look alike, their order, and that none is left out except for step 6's reasons.
- That a pairing never looks like its member, so that the check above never stops a run.
- The lists of a tag's other wordings, and that a tie between wordings goes to the first used.
- That `--wordings` changes nothing that's printed above the look-alikes.
- Reading the options and the files, and splitting a story's tags.
- Which spellings count as the same tag or fandom, or as blank. The proofs take that rule as given, and show that a decision's tags and a pairing's parts are matched by it. They also take as given which marks split a pairing.
- Printing a suggestion's counts, its chance and its stories' ids, and that a printed sheet reads back with the same tags. No test uses a real spreadsheet.
- The warnings about tags that no story has, and about approvals that still stand.
- That valid input is accepted, and the messages and exit codes for the rest.

test/reference.py compares all that's printed with a slow version that uses exact fractions, through rounds of review with random options and decisions. test/large.py tries 100,000 stories with planted links and coincidences, and then with 5,000 approved synonyms and 3,000 look-alikes. To check everything, run `stet prove --thorough` and `stet test --thorough --scripts`, which needs Python 3.
