#!/usr/bin/env python3
"""Compares the built program's queue with a slow version that uses exact fractions."""
import csv
import os
import random
import subprocess
from collections import Counter
from fractions import Fraction
from itertools import combinations
from math import comb

TAGS = "abcdefgh"


def make_stories(rng):
    """Returns (fandom, author, tags) for each story. Some tags tend to bring another."""
    brings = [rng.sample(TAGS, 2) for _ in range(3)]
    stories = []
    for _ in range(rng.randrange(40, 250)):
        tags = {tag for tag in TAGS if rng.random() < 0.1}
        for tag, other in brings + [brings[0][::-1]]:
            if tag in tags and rng.random() < 0.9:
                tags.add(other)
        stories.append((rng.choice("FFFGGH"), rng.randrange(rng.choice([5, 100])), tags))
    return stories


def observe(stories, a, b):
    """Returns the stories that count for a pair, and the chance of so much overlap."""
    chosen = {}
    for fandom, author, tags in stories:
        if not chosen.get((fandom, author)):
            chosen[fandom, author] = tags & {a, b}

    totals = {0: Fraction(1)}
    for fandom in {fandom for fandom, _ in chosen}:
        here = [tags for (place, _), tags in chosen.items() if place == fandom]
        n, with_a, with_b = len(here), sum(a in t for t in here), sum(b in t for t in here)
        sums = Counter()
        for both in range(min(with_a, with_b) + 1):
            chance = Fraction(comb(with_a, both) * comb(n - with_a, with_b - both), comb(n, with_b))
            for total, before in totals.items():
                sums[total + both] += before * chance
        totals = sums

    together = sum(len(tags) == 2 for tags in chosen.values())
    return chosen, sum(chance for total, chance in totals.items() if total >= together)


def has_loop(links):
    """Each link is a pair, and those of its tags that lead to the other: both, for synonyms."""
    steps = {(a, b) for pair, starts in links for a, b in (pair, pair[::-1]) if a in starts}
    leads = set(steps)
    for via in TAGS:
        leads |= {(a, b) for a in TAGS for b in TAGS if (a, via) in leads and (via, b) in leads}
    return any((b, a) in leads and (b, a) not in steps for a, b in steps)


def expected_queue(stories):
    """Maps each suggested pair to its narrower tags, its counts and its corrected chance."""
    testable = [t for t in TAGS if len({author for _, author, tags in stories if t in tags}) >= 3]
    candidates = []
    for pair in combinations(testable, 2):
        chosen, chance = observe(stories, *pair)
        supporters = [author for (_, author), tags in chosen.items() if len(tags) == 2]
        uses = {tag: sum(tag in tags for tags in chosen.values()) for tag in pair}
        narrower = {tag for tag in pair if len(supporters) >= Fraction(4, 5) * uses[tag]}
        if narrower and len(set(supporters)) >= 3:
            candidates.append((chance, pair, (narrower, uses, len(supporters), len(set(supporters)))))

    candidates.sort(key=lambda candidate: candidate[0])
    scaled = [c[0] * comb(len(testable), 2) / rank for rank, c in enumerate(candidates, 1)]
    queue, links = {}, []
    for at, (_, pair, facts) in enumerate(candidates):
        chance, link = min(scaled[at:]), (pair, facts[0])
        if chance <= Fraction(1, 20) and not has_loop(links + [link]):
            queue[pair] = (facts, chance)
            links.append(link)
    return queue


relations = Counter()
for seed in range(60):
    stories = make_stories(random.Random(seed))
    text = "story,fandom,author,tags\n" + "".join(
        f'{at},{fandom},{author},"{",".join(sorted(tags))}"\n'
        for at, (fandom, author, tags) in enumerate(stories)
    )
    printed = subprocess.check_output([os.environ["PROGRAM"], "-", "--csv"], input=text.encode())
    expected = expected_queue(stories)
    for row in csv.DictReader(printed.decode("utf-8-sig").splitlines()):
        tag, other = row["tag"], row["other"]
        facts, chance = expected.pop(tuple(sorted([tag, other])))
        narrower = {tag, other} if row["relation"] == "synonym" else {tag}
        uses = {tag: int(row["tag_uses"]), other: int(row["other_uses"])}
        assert facts == (narrower, uses, int(row["together"]), int(row["authors"])), (seed, row)
        assert float(row["corrected_chance"]) == float(f"{float(chance):.1e}"), (seed, row)
        relations[row["relation"]] += 1
    assert not expected, (seed, expected)

assert relations["synonym"] >= 10 and relations["narrower"] >= 10, relations
