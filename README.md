# story-tags
This command helps the volunteers at a fiction archive sort out thousands of freely invented tags. It looks at which tags come together on stories, and prints a queue of suggestions to review: that two tags are synonyms, or that one is narrower than another, its parent. It discounts coincidences that come from popular fandoms and prolific authors.

## A first round of review
You need Stet, a C compiler and the GNU C library. Run these commands in this folder. The first builds the program, and if you move that later, keep the whole out/ folder together.

    stet release -o out/story-tags

**Print the queue** for the sample's stories:

    out/story-tags sample/stories.csv

It has two suggestions, with the strongest evidence first:

    1. "H/C" may be a synonym of "Hurt/Comfort"
       together: 5 of 5 uses of "H/C", and 5 of 6 of "Hurt/Comfort"
       different authors: 5
       corrected chance: 6.4e-4
       stories with both: 101; 113; 137
       counterexamples with only "H/C": none
       counterexamples with only "Hurt/Comfort": 140

    2. "Coffee Shop AU" may be narrower than "Alternate Universe"
       together: 6 of 7 uses of "Coffee Shop AU", and 6 of 10 of "Alternate Universe"
       different authors: 6
       corrected chance: 8.4e-3
       stories with both: 103; 119; 121
       counterexamples with only "Coffee Shop AU": 112

The smaller the corrected chance, the harder it is to put the overlap down to accident, and 8.4e-3 means 0.0084. The last lines give the ids of stories to look at. The counts take just one story from each author, their first with either tag, but the examples come from all of the stories. **An author's later stories can contradict the counts,** so read the counterexamples even if a pair has "5 of 5 uses".

**Record a decision** in a *sheet*, which is a CSV file. This one rejects the first suggestion:

    echo 'decision,tag,relation,other' > january.csv
    echo 'rejected,H/C,synonym,Hurt/Comfort' >> january.csv

**Run it again** with that sheet:

    out/story-tags sample/stories.csv --decisions january.csv

Only the other suggestion is left:

    1. "Coffee Shop AU" may be narrower than "Alternate Universe"
       together: 6 of 7 uses of "Coffee Shop AU", and 6 of 10 of "Alternate Universe"
       different authors: 6
       corrected chance: 8.4e-3
       stories with both: 103; 119; 121
       counterexamples with only "Coffee Shop AU": 112

The command remembers nothing, so **pass every earlier sheet on each run**, with a `--decisions` for each.

## Your own stories
Give the stories as a UTF-8 CSV file, or write `-` to read them from standard input. Each has an id, a fandom, an author's number and its tags:

    story,fandom,author,tags
    103,Harbor Lights,12,"Coffee Shop AU, Alternate Universe"

`--help` lists the options. The exit code is 1 for a bad or unreadable file, 2 for a wrong option, and 3 if output was lost.

## Decisions
For a long queue, `--csv` prints a sheet with a row for each suggestion. Write `approved` or `rejected` in its first column, or leave that blank to decide later, and pass it back.

    out/story-tags sample/stories.csv --decisions january.csv --csv > february.csv

A row's relation says what `tag` is to `other`: `synonym`, `narrower` or `broader`. Two tags and their relation make a *link*.

**A rejection covers the pair** in every relation and direction.

**Approved links can't make a loop,** in which a tag is its own ancestor. The run is refused, with the line that closes the loop. That includes a row that approves a tag as narrower than itself, in any spelling that counts as the same, such as "Kirk / Spock" under "Kirk/Spock".

**A tag that no story has gets a warning** on standard error, with the file and line of the first approved or rejected row that names it. The decision still counts, but check it for a typo.

**A rejection doesn't undo an approval.** To change your mind, edit the row that approved it. If approved links give a rejected row's own relation and direction, through any chain and on any sheet, that row gets a warning:

    story-tags: february.csv: line 2: warning: an approval still stands for "B" and "A"

A rejected row with a blank or misspelled relation still rejects its pair, and gets no such warning.

## Wordings
Approved synonyms count as one tag, through any chain of approvals. Each of them is a *wording* of that tag, and the tag is shown under the commonest. One wording is commoner than another if more different authors use it, and ties go to the first used. A tag with no approved synonyms has just one wording.

A *counted suggestion* is one that rests on counts, as the sample's two do. It ends with up to `--examples` of each tag's other wordings, which a sheet has in `tag_includes` and `other_includes`:

       "AU" includes: "Alternate Universe"; "A.U."

## Look-alikes
A *look-alike* is a suggestion that two wordings are synonyms because they have the same words, but for their spacing, punctuation or order. `--wordings` adds these to the end of the queue, and each names the rarer wording first:

    2. "Coffeeshop AU" may be a synonym of "Coffee Shop AU"
       worded alike; authors of each: 1 and 7
       stories with only "Coffeeshop AU": 12

**These rest on spelling alone,** so "Lovers to Enemies" looks like "Enemies to Lovers". They have no chance figure. On a sheet, their authors are in `tag_uses` and `other_uses`, and their stories are in `only_tag`.

## Pairings
Split a tag at each `/` and `&`. If at least two of the parts aren't blank, it's a *pairing*, and a tag that's the same as one whole part is a *member*. A wording that a tag isn't shown under is neither a pairing nor a member. Where a pairing and its member would be suggested as synonyms, the pairing is suggested as narrower, whichever has more authors:

    1. "Kirk/Spock" may be narrower than "Spock"

That link is what's checked against your decisions, and not the synonym that it replaces. So if "Kirk" and "Spock" are a rejected pair, "Kirk/Spock" can be suggested under each.

**This goes by spelling alone,** so "Hurt/Comfort" counts as a pairing of "Hurt" and "Comfort". You can still approve such a synonym by hand.

## Spellings that count as the same
Tags are the same, and so are fandoms, if they differ only in:
- case, or invisible characters such as a zero-width space
- spaces at either end, or next to a `/` or an `&`
- how many spaces come in a row. Tabs, line breaks and no-break spaces count as spaces
- `’` in place of `'`, or the apostrophes that a sheet adds to stop formulas
- whether an accented letter is typed as one character or two

Any other spelling is a different tag, as with "Slow Burn" and "Slowburn", or "Işık" and "IŞIK". A tag is shown as its first story spells it. NOTES.md has the details.

## How it decides
A *finding* is a pair of tags that steps 1 to 4 pick. It becomes a counted suggestion unless step 6 leaves it out.

1. **Each author counts once in the whole archive.** For each pair, the story that counts is their first that has either tag, in any wording. Their later stories are set aside, in every fandom, and they only add to a fandom's size if one of their stories remains there. The queue's "uses" are the stories that count, so a tag's count varies from pair to pair, and "different authors" always equals "together".
2. **A tag is narrower** than one that comes with it 80% of the time (`--min-overlap`). If that's mutual, they're synonyms, except that a pairing is then narrower than its member. At least 3 different authors have to use the two together (`--min-authors`).
3. **The chance** of so much overlap by accident comes from Fisher's exact test, with tags shuffled only within each fandom. It uses the C library's `lgamma` and `log1p`, in a sandbox.
4. **The correction** is Benjamini and Hochberg's, over every pair of tags that have enough authors, whether or not they overlap. Pairs that fail step 2 count as having a chance of 1. A corrected chance has to be at most 0.05 (`--false-discovery-rate`).
5. **Look-alikes** follow, with `--wordings`. Here each wording stands alone, with its own authors and stories. Both must be in the stories, and the commoner needs `--min-authors` authors. They don't affect the correction.
   - A tag's words are split at spaces and at these marks, which are dropped: `- _ . , : ; ! ? ' " ( ) ’ – —`. Each `/` and `&` is a word by itself. A tag with no words is like no other.
   - Two tags are alike in *spacing* if their words, run together, are the same. Otherwise they're alike in *order* if they have the same words, each as often. Either way, their runs of the digits 0 to 9 must match, in order.
   - Those alike in spacing come first. Each kind goes by the commoner tag and then by the rarer, commonest first.
6. **The queue leaves out** only these:
   - a rejected pair, in any relation, and under any approved synonym of either tag
   - a link that approved ones already imply
   - a link that would close a loop with approved links and those above it in the queue
   - a synonym that, with the approved synonyms and those above it in the queue, would make the two tags of a rejected pair synonyms, unless approved synonyms already join them
   - a synonym that, in the same way, would join a pairing to one of its members. That covers all the stories' tags, even two that never come together
   - a look-alike whose tags are already joined by approved synonyms and those above it in the queue

## Limits
- A million stories with 50,000 tags take about 6 seconds and 700 MB, even with `--wordings` and thousands of approved synonyms. A very low `--min-overlap` can take minutes.
- It can't find synonyms that authors only ever use in place of each other, unless they look alike.
- Strong pairs, even rejected ones, let weaker ones pass. The correction asks less of a pair the more pairs rank above it.
- Heavily tagged stories can look like a link, since the chance doesn't allow for how many tags a story has.
- One or two stories can undo the discount for tags that a whole fandom shares. If 50 stories all have two tags, then two more with neither are enough to suggest a link.
- A thousand tags that always come together are slow, since they make half a million suggestions.
- The wrong tag separator can give an empty queue, with no warning. If your tags aren't separated by commas, use `--tag-separator`.

## What's proved
The proofs start from the stories and the sheets' rows as they were read, and cover any run that prints a queue. They don't show that a run always gets that far. They take the stories' order as given, so that "first" means the lowest id is only tested.

**Approved synonyms count as one tag** (src/wordings.stet, src/usage.stet, src/survey.stet and src/suggestions.stet).
- For the findings and their examples, a story has a tag if it has any of its wordings, through any chain of approved synonyms. Nothing else in the stories is changed.
- A counted suggestion shows each tag under the wording that the most different authors typed.

**Each author counts once** (src/counting.stet and src/findings.stet).
- A finding's counts come from at most one story by each author in the whole archive: their first that has either tag.
- So do the counts for each fandom, which its chance is worked out from. A fandom's size is its number of authors with a story that isn't set aside.
- Every finding has as many different authors and as much overlap as your options ask for.
- Every pair that has enough of both is a finding, unless its corrected chance is judged too high. That judgment is only tested.

**A pairing and its member are never suggested as synonyms** (src/pairings.stet and src/suggestions.stet).
- That's proved for counted suggestions. Each look-alike is checked as the queue is built.
- A suggestion that's changed for this reason keeps its counts, its chance, its supporting stories and its place, though step 6 can still leave it out.
- You can approve the whole queue, look-alikes included, and no pairing becomes a synonym of its member, unless your approvals already make it one. That goes by the wordings that the stories' tags are shown under in that run.

**Decisions hold** (src/decisions.stet, src/review.stet, src/suggestions.stet and src/main.stet).
- The queue is checked against every approved or rejected row that's read from your sheets, and no other decision. A misspelled decision stops the run.
- You can approve the whole queue, look-alikes included, and no tag becomes its own ancestor, even through synonyms and earlier approvals.
- No rejected pair is in the queue, in any relation or direction, or under any chain of approved synonyms.
- You can approve the whole queue, look-alikes included, and no rejected pair becomes synonyms. But a rejection doesn't undo an approval, so tags that are already synonyms stay so.
- A finding is left out only if it's rejected, approved links already imply it, or it would close a loop, make a rejected pair synonyms or join a pairing to its member. The rest stay in their order.
- Look-alikes come only with `--wordings`, and after all the counted suggestions. Each is a synonym whose tags aren't already joined by approved synonyms and those above it.

**Names and examples match what was checked** (src/entries.stet, src/evidence.stet, src/report.stet and src/main.stet).
- Each suggestion is printed with the tags and the relation that were checked against your decisions. With `--csv`, turning its row into text is only tested.
- Each story that's picked as support has both tags, and each counterexample has one and lacks the other. Each list is exactly the first such stories by different authors, up to `--examples`, so it's empty only if there are none. A look-alike's stories are picked in the same way, by its two wordings alone.

## What's only tested
No proof covers these, so they rest on the tests.
- A counted suggestion has the right relation and direction, as with a pairing under its member. Step 2's rules are each proved, but not that their answer reaches the queue unchanged.
- The chances, their correction and the cut at `--false-discovery-rate` are right. The C library's answers are trusted.
- The strongest evidence comes first, ties are in the right order, and no pair is listed twice.
- The right tags look alike, in the right order, and none is left out except for step 6's reasons.
- A pairing never looks like its member, so the check above never stops a run.
- A tag's other wordings are listed correctly, and a tie between wordings goes to the first used.
- `--wordings` changes nothing that's printed above the look-alikes.
- The options and the files are read correctly, and a story's tags are split at the separator.
- The right spellings count as the same tag or fandom, or as blank. The proofs take that rule as given, and show that a decision's tags and a pairing's parts are matched by it. They also take as given which marks split a pairing.
- A suggestion's counts, its chance and its stories' ids are printed correctly, and a printed sheet reads back with the same tags. No test uses a real spreadsheet.
- The right rows get warnings, about tags that no story has and about approvals that still stand.
- Valid input is accepted, and the rest gets the right message and exit code.

## Working on the code
To check everything, run `stet prove --thorough` and `stet test --thorough --scripts`, which needs Python 3.

src/main.stet takes a run through these steps, and its claims tie each step to the one before:
1. src/archive.stet reads the stories. src/decisions.stet reads the sheets, and works out the groups of approved synonyms and the warnings.
2. src/survey.stet gathers the findings and the look-alikes. In the code, stories are *typed* as their authors wrote them, and *merged* once approved synonyms are one tag.
3. src/suggestions.stet chooses the queue, with the checks in src/review.stet.
4. src/entries.stet adds the names and example stories, and src/report.stet writes them out.

A module's own tests are beside it. src/end_to_end/ has tests of the whole command, in a file for each subject, and their helpers are in src/main.tests. Three scripts run the built program:
- test/run.sh goes through the first round of review above, and tries the exit codes.
- test/reference.py compares all that's printed with a slow version that uses exact fractions, through rounds of review with random options and decisions.
- test/large.py tries 100,000 stories with planted links and coincidences, then with 5,000 approved synonyms and 3,000 look-alikes, and then with 20,000 rejections that get warnings.
