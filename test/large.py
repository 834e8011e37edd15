#!/usr/bin/env python3
"""Runs the built program on 100,000 stories and 5,000 tags, and checks that:

- it finds the links that were planted, and none of the coincidences
- 5,000 approved synonyms leave that queue as it was, and 3,000 look-alikes follow it
- each of 20,000 rejections gets a warning that an approval still stands
"""
import csv
import os
import random
import subprocess
from itertools import accumulate, product

POPULARITY = list(accumulate(1 / rank for rank in range(1, 5001)))
SYNONYMS = {f"tag {n}": f"alias {n}" for n in range(1, 500, 10)}
PARENTS = {f"tag {n}": f"parent {n % 30}" for n in range(23, 500, 10)}

# These 3,000 ways to punctuate one tag make millions of pairs.
LOOK_ALIKES = ["slow burn" + "".join(marks) for marks in product("-_.:;!?(", repeat=4)][:3000]


def draw(rng, count):
    """Returns numbers below 5,000, of which a few are very popular."""
    return rng.choices(range(5000), cum_weights=POPULARITY, k=count)


def write_stories(rng):
    with open("stories.csv", "w", newline="") as file:
        writer = csv.writer(file)
        writer.writerow(["story", "fandom", "author", "tags"])
        for story in range(100_000):
            fandom = draw(rng, 1)[0] % 300
            author = rng.randrange(20) if rng.random() < 0.1 else rng.randrange(30_000)
            tags = [f"tag {n}" for n in draw(rng, rng.randint(1, 15))]
            tags += [links[t] for links in (SYNONYMS, PARENTS) for t in tags if t in links]

            # These always come together, but only because of a fandom or a prolific author.
            tags += [f"hero {fandom}", f"setting {fandom}"]
            if author < 20:
                tags += [f"habit {author}", f"quirk {author}"]
            writer.writerow([story, fandom, author, ", ".join(tags)])

        writer.writerows([100_000 + n, "new", n, LOOK_ALIKES[n % 3000]] for n in range(9000))


def write_sheet(name, rows):
    with open(name, "w") as file:
        file.writelines(f"{row}\n" for row in ["decision,tag,relation,other", *rows])


def run(*arguments):
    """Returns the output and the warnings of a run that has to succeed."""
    ran = subprocess.run([os.environ["PROGRAM"], *arguments], capture_output=True)
    assert ran.returncode == 0, ran.stderr
    return ran.stdout.decode("utf-8-sig"), ran.stderr.decode()


def queue_rows(*arguments):
    sheet, _ = run("--csv", *arguments)
    return list(csv.DictReader(sheet.splitlines()))


def pairs(rows, relation):
    """Every tag here has a digit, so the sheet puts an apostrophe before it."""
    marked = [(row["tag"], row["other"]) for row in rows if row["relation"] == relation]
    assert all(tag[0] == other[0] == "'" for tag, other in marked), marked
    return [(tag[1:], other[1:]) for tag, other in marked]


def check_planted_links(rows):
    narrower, synonyms = pairs(rows, "narrower"), pairs(rows, "synonym")
    assert sorted(narrower) == sorted(PARENTS.items()), narrower
    assert sorted(map(sorted, synonyms)) == sorted(map(sorted, SYNONYMS.items())), synonyms


def check_wordings_and_look_alikes(rng, rows):
    """A fifth of the stories use other wordings, which are all approved. `rows` is the plain queue."""
    with open("stories.csv") as given, open("reworded.csv", "w") as file:
        file.write(next(given))
        file.writelines(line.replace("tag", "term") if rng.random() < 0.2 else line for line in given)
    write_sheet("approved.csv", [f"approved,tag {n},synonym,term {n}" for n in range(5000)])

    longer = queue_rows("reworded.csv", "--decisions", "approved.csv", "--wordings")
    assert any(row["tag_includes"] for row in longer)
    assert [row | {"tag_includes": "", "other_includes": ""} for row in longer[: len(rows)]] == rows

    # The sheet may mark a sign after a semicolon with an apostrophe.
    alike = [(row["tag"].replace("'", ""), row["other"]) for row in longer[len(rows) :]]
    assert alike == [(way, LOOK_ALIKES[0]) for way in LOOK_ALIKES[1:]], alike[:10]


def check_overruled_rejections():
    """One tag has 20,000 approved synonyms and a parent, which is then rejected for each of them."""
    write_sheet("overruled.csv", [
        "approved,tag 0,narrower,tag 1",
        *(f"approved,way {n},synonym,tag 0" for n in range(20_000)),
        *(f"rejected,way {n},narrower,tag 1" for n in range(20_000)),
    ])
    _, warnings = run("stories.csv", "--decisions", "overruled.csv")
    assert warnings.count("an approval still stands") == 20_000


def main():
    rng = random.Random(1)
    write_stories(rng)
    rows = queue_rows("stories.csv")
    check_planted_links(rows)
    check_wordings_and_look_alikes(rng, rows)
    check_overruled_rejections()


main()
