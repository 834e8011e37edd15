#!/usr/bin/env python3
"""Compares all that the built program prints with a slow version that uses exact fractions."""
import csv
import os
import random
import re
import subprocess
from collections import Counter, namedtuple
from fractions import Fraction
from itertools import combinations, product
from math import comb

TAGS = sorted(["a b", "a-b", "ab", "b a", "b a!", "a/b", "b / a", "c", "a", "ab&&c", "c/"])
ALL_TAGS = TAGS + ["ba", "x"]  # Only decisions name the last two.
DEFAULTS = {"min-authors": 3, "min-overlap": 80, "false-discovery-rate": "0.05", "examples": 3}

# `starts` has those of the pair's tags that lead to the other: both, for synonyms.
Link = namedtuple("Link", "pair starts")
Finding = namedtuple("Finding", "link uses together chance")

# All that the model says of one run. `merged` has the stories with approved synonyms as one tag.
Expected = namedtuple("Expected", "warnings counted look_alikes merged wordings")

REASONS_TO_LEAVE_OUT = [
    "rejected",
    "rejected as a synonym",
    "implied",
    "loop with approvals",
    "loop with suggestions",
    "would join a rejected pair",
    "would join a pairing to its member",
]

# The random rounds have to try each of these at least 10 times.
REQUIRED_CASES = {
    "synonym",
    "narrower",
    "look-alike",
    "has other wordings",
    "refused",
    "warned",
    *product(["counted", "look-alike"], REASONS_TO_LEAVE_OUT),
    ("look-alike", "joined by those above"),
    ("pairing has more uses", True),
    ("pairing has more uses", False),
    *(
        ("rejected as", relation, "but approved as", given)
        for relation in ["synonym", "narrower", "broader", ""]
        for given in ["synonym", "narrower", "broader", "one tag"]
    ),
}
seen = Counter()


# The slow model


def observe(stories, a, b):
    """Returns the stories that count for a pair, and the chance of so much overlap."""
    chosen, remaining = {}, []
    for fandom, author, tags in stories:
        if author not in chosen:
            remaining.append((fandom, author, tags))
            if tags & {a, b}:
                chosen[author] = tags & {a, b}

    totals = {0: Fraction(1)}
    for fandom in {fandom for fandom, _, _ in remaining}:
        here = [(author, tags) for place, author, tags in remaining if place == fandom]
        n = len({author for author, _ in here})
        with_a, with_b = sum(a in tags for _, tags in here), sum(b in tags for _, tags in here)
        sums = Counter()
        for both in range(min(with_a, with_b) + 1):
            chance = Fraction(comb(with_a, both) * comb(n - with_a, with_b - both), comb(n, with_b))
            for total, before in totals.items():
                sums[total + both] += before * chance
        totals = sums

    together = sum(len(tags) == 2 for tags in chosen.values())
    return chosen, sum(chance for total, chance in totals.items() if total >= together)


def paths(links):
    """Returns each (a, b) for which b is a, or one of its synonyms or ancestors."""
    leads = {(tag, tag) for tag in ALL_TAGS}
    leads |= {(a, b) for pair, starts in links for a, b in (pair, pair[::-1]) if a in starts}
    for via in ALL_TAGS:
        leads |= {(a, d) for a, b in leads if b == via for c, d in leads if c == via}
    return leads


def has_loop(links):
    leads = paths(links)
    return any(len(starts) == 1 and {pair, pair[::-1]} <= leads for pair, starts in links)


def find(stories, options, used):
    """Returns the findings, strongest first. Ties go by where their tags first come in `used`."""
    least, share = options["min-authors"], Fraction(options["min-overlap"], 100)
    testable = [t for t in TAGS if len({author for _, author, tags in stories if t in tags}) >= least]
    candidates = []
    for pair in combinations(testable, 2):
        chosen, chance = observe(stories, *pair)
        supporters = [author for author, tags in chosen.items() if len(tags) == 2]
        uses = {tag: sum(tag in tags for tags in chosen.values()) for tag in pair}
        link = Link(pair, {tag for tag in pair if len(supporters) >= share * uses[tag]})
        if link.starts and len(supporters) >= least:
            candidates.append(Finding(link, uses, len(supporters), chance))

    authors = commonest_first(stories)

    def first_uses(link):
        named = sorted(link.pair, key=lambda t: (t not in link.starts, authors[t], used.index(t)))
        return [used.index(tag) for tag in named]

    def least_within_a_millionth(chance):
        return min(c.chance for c in candidates if chance - c.chance <= chance / 10**6)

    candidates = sorted(
        candidates, key=lambda c: (least_within_a_millionth(c.chance), first_uses(c.link))
    )
    scaled = [c.chance * comb(len(testable), 2) / rank for rank, c in enumerate(candidates, 1)]
    corrected = [c._replace(chance=min(scaled[at:] + [1])) for at, c in enumerate(candidates)]
    return [c for c in corrected if c.chance <= Fraction(options["false-discovery-rate"])]


def parts_of(tag):
    parts = [part.strip() for part in re.split("[/&]", tag) if part.strip()]
    return parts if len(parts) >= 2 else []


def put_under_member(finding):
    pair, starts = finding.link
    for pairing, member in (pair, pair[::-1]):
        if len(starts) == 2 and member in parts_of(pairing):
            seen["pairing has more uses", finding.uses[pairing] > finding.uses[member]] += 1
            return finding._replace(link=Link(pair, {pairing}))
    return finding


def synonyms(links):
    return paths([link for link in links if len(link.starts) == 2])


def commonest_first(stories):
    """Returns how many authors use each tag. Ties stay in the order of first use."""
    used = [tag for _, _, tags in stories for tag in sorted(tags)]
    authors = {tag: len({author for _, author, tags in stories if tag in tags}) for tag in used}
    return dict(sorted(authors.items(), key=lambda item: -item[1]))


def wordings_of(stories, approved):
    """Returns all the wordings of each tag that the stories have, commonest first."""
    same, ranked = synonyms(approved), commonest_first(stories)
    return {tag: [other for other in ranked if (tag, other) in same] for tag in ranked}


def find_look_alikes(stories, least):
    """Returns a finding with no chance for each pair that's worded alike, rarer tag first."""
    authors, kinds = commonest_first(stories), {"spacing": [], "order": []}
    for commoner, rarer in combinations(authors, 2):
        first, second = (re.findall(r"[/&]|[^-_.,:;!?'\"()’–— /&]+", t) for t in (commoner, rarer))
        link = Link((rarer, commoner), {rarer, commoner})
        if authors[commoner] < least:
            continue
        if "".join(first) == "".join(second):
            kinds["spacing"].append(Finding(link, authors, None, None))
        elif Counter(first) == Counter(second):
            kinds["order"].append(Finding(link, authors, None, None))
    return kinds["spacing"] + kinds["order"]


def expected_queue(found, approved, rejected, member_pairs):
    implied, same = paths(approved), synonyms(approved)
    queue = []
    for finding in found:
        pair, starts = finding.link
        directions = [pair, pair[::-1]]
        if_approved = approved + [earlier.link for earlier in queue] + [finding.link]
        kind = "look-alike" if finding.chance is None else "counted"
        if kind == "look-alike" and pair in synonyms(if_approved[:-1]) - same:
            seen[kind, "joined by those above"] += 1
        elif any(direction in rejected for direction in directions):
            seen[kind, "rejected"] += 1
        elif any({(a, c), (b, d)} <= same for a, b in directions for c, d in rejected):
            seen[kind, "rejected as a synonym"] += 1
        elif all((a, b) in implied for a, b in directions if a in starts):
            seen[kind, "implied"] += 1
        elif has_loop(approved + [finding.link]):
            seen[kind, "loop with approvals"] += 1
        elif has_loop(if_approved):
            seen[kind, "loop with suggestions"] += 1
        elif (synonyms(if_approved) - same) & set(rejected):
            seen[kind, "would join a rejected pair"] += 1
        elif synonyms(if_approved) & member_pairs:
            seen[kind, "would join a pairing to its member"] += 1
        else:
            queue.append(finding)
    return queue


def examples(stories, limit, present, absent=None):
    first_by_author = {}
    for at, (_, author, tags) in enumerate(stories):
        if present <= tags and absent not in tags:
            first_by_author.setdefault(author, str(at))
    return "; ".join(list(first_by_author.values())[:limit]) or "none"


def still_standing(review, known):
    """Yields a warning for each rejected row whose own link the approved ones give."""
    leads, same = paths(review.approved), synonyms(review.approved)
    for place, tag, relation, other in review.rejected_rows:
        if tag == other:
            given = "one tag"
        elif (tag, other) in same:
            given = "synonym"
        elif (tag, other) in leads:
            given = "narrower"
        elif (other, tag) in leads:
            given = "broader"
        else:
            continue
        seen["rejected as", relation, "but approved as", given] += 1
        if given == relation:
            a, b = (t if t in known else review.first_spellings[t] for t in (tag, other))
            yield f'story-tags: {place}: warning: an approval still stands for "{a}" and "{b}"\n'


def expected_warnings(stories, review):
    known = {tag for _, _, tags in stories for tag in tags}
    unknown = "".join(line for tag, line in review.warnings.items() if tag not in known)
    seen["warned"] += bool(unknown)
    return unknown + "".join(still_standing(review, known))


def model(stories, options, review):
    wordings = wordings_of(stories, review.approved)
    merged = [(fandom, author, {wordings[t][0] for t in tags}) for fandom, author, tags in stories]
    used = [wordings[tag][0] for _, _, tags in stories for tag in sorted(tags)]
    found = [put_under_member(finding) for finding in find(merged, options, used)]
    found += find_look_alikes(stories, options["min-authors"])
    shown = {each[0] for each in wordings.values()}
    member_pairs = {(tag, part) for tag in shown for part in parts_of(tag) if part in shown}
    queue = expected_queue(found, review.approved, review.rejected, member_pairs)
    return Expected(
        warnings=expected_warnings(stories, review),
        counted=[finding for finding in queue if finding.chance is not None],
        look_alikes=[finding for finding in queue if finding.chance is None],
        merged=merged,
        wordings=wordings,
    )


# Running the program


def make_runner(rng, stories, chosen_options, sheets):
    """Returns a function that runs the program with more flags, for its code, output and errors."""
    separator = rng.choice([",", "|", " // "])
    lines = [
        f'{at},{fandom},{author},"{separator.join(sorted(tags))}"\n'
        for at, (fandom, author, tags) in enumerate(stories)
    ]
    rng.shuffle(lines)
    text = "story,fandom,author,tags\n" + "".join(lines)
    command = [os.environ["PROGRAM"], "-", "--tag-separator", separator]
    command += [f"--{name}={value}" for name, value in chosen_options.items()]
    command += [f"--decisions={name}" for name in sheets]

    def run(*flags):
        ran = subprocess.run(command + list(flags), input=text.encode(), capture_output=True)
        return ran.returncode, ran.stdout.decode("utf-8-sig"), ran.stderr.decode()

    return run


# Comparing the two


def check_row(row, finding, stories, wordings, limit):
    tag, other = row["tag"], row["other"]
    is_synonym = len(finding.link.starts) == 2
    assert tag in finding.link.starts, row

    # A chance such as 0.125, which is halfway between two that can be printed, may go either way.
    roundings = {float(f"{float(finding.chance) * nudge:.1e}") for nudge in (1 - 1e-12, 1 + 1e-12)}
    assert float(row["corrected_chance"]) in roundings, (row, finding)
    assert row == {
        "decision": "",
        "tag": tag,
        "relation": "synonym" if is_synonym else "narrower",
        "other": other,
        "together": str(finding.together),
        "tag_uses": str(finding.uses[tag]),
        "other_uses": str(finding.uses[other]),
        "authors": str(finding.together),
        "corrected_chance": row["corrected_chance"],
        "stories_with_both": examples(stories, limit, {tag, other}),
        "only_tag": examples(stories, limit, {tag}, other),
        "only_other": examples(stories, limit, {other}, tag) if is_synonym else "",
        "tag_includes": "; ".join(wordings[tag][1:][:limit]),
        "other_includes": "; ".join(wordings[other][1:][:limit]),
    }, (row, finding)
    seen[row["relation"]] += 1


def check_look_alike(row, finding, stories, limit):
    tag, other = finding.link.pair
    assert row == dict.fromkeys(row, "") | {
        "tag": tag,
        "relation": "synonym",
        "other": other,
        "tag_uses": str(finding.uses[tag]),
        "other_uses": str(finding.uses[other]),
        "only_tag": examples(stories, limit, {tag}, other),
    }, (row, finding)
    seen["look-alike"] += 1


def as_text(rows):
    paragraphs = []
    for number, row in enumerate(rows, 1):
        lines = [
            '{number}. "{tag}" may be {phrase} "{other}"',
            'together: {together} of {tag_uses} uses of "{tag}", '
            'and {together} of {other_uses} of "{other}"',
            "different authors: {authors}",
            "corrected chance: {corrected_chance}",
            "stories with both: {stories_with_both}",
            'counterexamples with only "{tag}": {only_tag}',
        ]
        phrase = "narrower than"
        if row["relation"] == "synonym":
            phrase = "a synonym of"
            lines.append('counterexamples with only "{other}": {only_other}')
        if not row["corrected_chance"]:
            lines[1:] = [
                "worded alike; authors of each: {tag_uses} and {other_uses}",
                'stories with only "{tag}": {only_tag}',
            ]
        for side in ("tag", "other"):
            if included := row[f"{side}_includes"]:
                quoted = "; ".join(f'"{wording}"' for wording in included.split("; "))
                lines.append(f'"{row[side]}" includes: {quoted}')
        paragraphs.append("\n   ".join(lines).format(number=number, phrase=phrase, **row) + "\n")
    return "\n".join(paragraphs) or "There's nothing to review.\n"


def check_both_formats(run, warnings, *flags):
    """Checks the warnings, and that the text agrees with the sheet. Returns the sheet and its rows."""
    code, sheet, errors = run("--csv", *flags)
    assert (code, errors) == (0, warnings), (errors, warnings)
    rows = list(csv.DictReader(sheet.splitlines()))
    assert run(*flags) == (0, as_text(rows), warnings)
    return sheet, rows


def check_queues(run, expected, stories, limit):
    """Checks the queue without --wordings and then with it, and returns the second's rows."""
    sheet, rows = check_both_formats(run, expected.warnings)
    pairs = [tuple(sorted([row["tag"], row["other"]])) for row in rows]
    assert pairs == [finding.link.pair for finding in expected.counted], (pairs, expected.counted)
    for row, finding in zip(rows, expected.counted):
        check_row(row, finding, expected.merged, expected.wordings, limit)
        seen["has other wordings"] += any(expected.wordings[tag][1:] for tag in finding.link.pair)

    longer, all_rows = check_both_formats(run, expected.warnings, "--wordings")
    assert longer.startswith(sheet), longer
    added = all_rows[len(rows):]
    assert len(added) == len(expected.look_alikes), (added, expected.look_alikes)
    for row, finding in zip(added, expected.look_alikes):
        check_look_alike(row, finding, stories, limit)

    for tag, other in [(row["tag"], row["other"]) for row in all_rows if row["relation"] == "synonym"]:
        assert tag not in parts_of(other) and other not in parts_of(tag), (tag, other)
    return all_rows


def check_run(rng, stories, chosen_options, review):
    """Returns the rows that --wordings gives, or none if the sheets are refused."""
    run = make_runner(rng, stories, chosen_options, review.sheets)
    if review.refusal:
        assert run() == (1, "", review.refusal + " with those approved before it\n")
        seen["refused"] += 1
        return []

    options = DEFAULTS | chosen_options
    return check_queues(run, model(stories, options, review), stories, options["examples"])


# Random rounds of review


def make_stories(rng):
    """Returns (fandom, author, tags) for each story. Some tags tend to bring another."""
    brings = [rng.sample(TAGS, 2) for _ in range(3)]
    stories = []
    for _ in range(rng.randrange(40, 250)):
        tags = {tag for tag in TAGS if rng.random() < 0.1}
        for tag, other in brings + [brings[0][::-1]]:
            if tag in tags and rng.random() < 0.9:
                tags.add(other)
        stories.append((rng.choice("FFFGGH"), rng.randrange(rng.choice([5, 100])), tags))
    return stories


def make_options(rng):
    choices = {
        "min-authors": [1, 2, 5],
        "min-overlap": [1, 20, 30, 50, 100],
        "false-discovery-rate": ["0.001", "0.5", "1", "1"],
        "examples": [1, 2, 1000],
    }
    return {name: rng.choice(values) for name, values in choices.items() if rng.random() < 0.8}


def make_decision(rng):
    tag, other = rng.sample(ALL_TAGS, 2)
    decision = rng.choice(["approved", "approved", "rejected", ""])
    return decision, tag, rng.choice(["synonym", "narrower", "broader"]), other


def respaced(tag):
    """Takes the spaces from round each / and &, or adds them if there are none."""
    return " ".join(re.sub(" ?([/&]) ?", lambda m: f" {m[1]} " if m[0] == m[1] else m[1], tag).split())


class Review:
    """The sheets that volunteers have filled in so far, and what they say."""

    def __init__(self):
        self.sheets, self.approved, self.rejected, self.refusal = [], [], [], None
        self.warnings = {}  # What to say of each tag that's been decided on, if no story has it.
        self.first_spellings, self.rejected_rows = {}, []

    def add_sheet(self, rng, rows):
        name = f"sheet{len(self.sheets)}.csv"
        self.sheets.append(name)
        with open(name, "w", newline="") as file:
            writer = csv.writer(file)
            writer.writerow(["decision", "tag", "relation", "other"])
            for line, (decision, tag, relation, other) in enumerate(rows, 2):
                spell = rng.choice([str, str.upper, " {} ".format, "'{}".format, "’{}".format, respaced])
                writer.writerow([decision, spell(tag), relation, spell(other)])
                starts = {"synonym": {tag, other}, "narrower": {tag}, "broader": {other}}.get(relation)
                for named in (tag, other) if decision else ():
                    warning = f'warning: no story has the tag "{spell(named).strip()}"'
                    self.warnings.setdefault(named, f"story-tags: {name}: line {line}: {warning}\n")
                    self.first_spellings.setdefault(named, spell(named).strip())
                if decision == "rejected":
                    self.rejected.append((tag, other))
                    self.rejected_rows.append((f"{name}: line {line}", tag, relation, other))
                elif decision == "approved":
                    self.approved.append(Link((tag, other), starts))
                    if not self.refusal and has_loop(self.approved):
                        self.refusal = f"story-tags: {name}: line {line}: this link makes a loop"


def check_rounds(rng):
    stories, review = make_stories(rng), Review()
    check_run(rng, stories, {}, review)

    # Each round adds a handwritten sheet, and then decides some of what's proposed.
    options = make_options(rng)
    for _ in range(2):
        review.add_sheet(rng, [make_decision(rng) for _ in range(rng.randrange(8))])
        queue = check_run(rng, stories, options, review)
        review.add_sheet(rng, [
            (rng.choice(["approved", "rejected", "", ""]), row["tag"], row["relation"], row["other"])
            for row in queue
        ])

    # Last, volunteers change their minds about some tags that are linked.
    linked = sorted(paths(review.approved))
    review.add_sheet(rng, [
        ("rejected", tag, rng.choice(["synonym", "narrower", "broader", ""]), other)
        for tag, other in (rng.sample(pair, 2) for pair in rng.choices(linked, k=10))
    ])
    check_run(rng, stories, options, review)


for seed in range(200):
    print("seed", seed)
    check_rounds(random.Random(seed))

too_rare = {case: seen[case] for case in REQUIRED_CASES if seen[case] < 10}
assert not too_rare, too_rare
assert set(seen) == REQUIRED_CASES, set(seen) - REQUIRED_CASES
