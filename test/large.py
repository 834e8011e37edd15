#!/usr/bin/env python3
"""Plants links among 100,000 stories and 5,000 tags, and checks that the built program finds them."""
import csv
import os
import random
import subprocess
from itertools import accumulate

rng = random.Random(1)
popularity = list(accumulate(1 / rank for rank in range(1, 5001)))


def draw(count):
    """Returns numbers below 5,000, of which a few are very popular."""
    return rng.choices(range(5000), cum_weights=popularity, k=count)


synonyms = {f"tag {n}": f"alias {n}" for n in range(1, 500, 10)}
parents = {f"tag {n}": f"parent {n % 30}" for n in range(23, 500, 10)}
with open("stories.csv", "w", newline="") as file:
    writer = csv.writer(file)
    writer.writerow(["story", "fandom", "author", "tags"])
    for story in range(100_000):
        fandom = draw(1)[0] % 300
        author = rng.randrange(20) if rng.random() < 0.1 else rng.randrange(30_000)
        tags = [f"tag {n}" for n in draw(rng.randint(1, 15))]
        tags += [links[t] for links in (synonyms, parents) for t in tags if t in links]

        # These always come together, but only because of a fandom or a prolific author.
        tags += [f"hero {fandom}", f"setting {fandom}"]
        if author < 20:
            tags += [f"habit {author}", f"quirk {author}"]
        writer.writerow([story, fandom, author, ", ".join(tags)])

printed = subprocess.check_output([os.environ["PROGRAM"], "stories.csv", "--csv"])
rows = list(csv.DictReader(printed.decode("utf-8-sig").splitlines()))


def pairs(relation):
    """Every tag here has a digit, so the sheet puts an apostrophe before it."""
    marked = [(row["tag"], row["other"]) for row in rows if row["relation"] == relation]
    assert all(tag[0] == other[0] == "'" for tag, other in marked), marked
    return [(tag[1:], other[1:]) for tag, other in marked]


assert sorted(pairs("narrower")) == sorted(parents.items()), pairs("narrower")
assert sorted(map(sorted, pairs("synonym"))) == sorted(map(sorted, synonyms.items())), pairs("synonym")
