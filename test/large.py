#!/usr/bin/env python3
"""Plants links among 100,000 stories and 5,000 tags, and checks that the built program finds them."""
import csv
import os
import random
import subprocess
from itertools import accumulate, product

rng = random.Random(1)
popularity = list(accumulate(1 / rank for rank in range(1, 5001)))


def draw(count):
    """Returns numbers below 5,000, of which a few are very popular."""
    return rng.choices(range(5000), cum_weights=popularity, k=count)


synonyms = {f"tag {n}": f"alias {n}" for n in range(1, 500, 10)}
parents = {f"tag {n}": f"parent {n % 30}" for n in range(23, 500, 10)}
with open("stories.csv", "w", newline="") as file:
    writer = csv.writer(file)
    writer.writerow(["story", "fandom", "author", "tags"])
    for story in range(100_000):
        fandom = draw(1)[0] % 300
        author = rng.randrange(20) if rng.random() < 0.1 else rng.randrange(30_000)
        tags = [f"tag {n}" for n in draw(rng.randint(1, 15))]
        tags += [links[t] for links in (synonyms, parents) for t in tags if t in links]

        # These always come together, but only because of a fandom or a prolific author.
        tags += [f"hero {fandom}", f"setting {fandom}"]
        if author < 20:
            tags += [f"habit {author}", f"quirk {author}"]
        writer.writerow([story, fandom, author, ", ".join(tags)])

    # These 3,000 ways to punctuate one tag make millions of pairs of look-alikes.
    ways = ["slow burn" + "".join(marks) for marks in product("-_.:;!?(", repeat=4)][:3000]
    writer.writerows([100_000 + n, "new", n, ways[n % 3000]] for n in range(9000))


def run(*arguments):
    ran = subprocess.run([os.environ["PROGRAM"], "--csv", *arguments], capture_output=True)
    assert ran.returncode == 0, ran.stderr
    return list(csv.DictReader(ran.stdout.decode("utf-8-sig").splitlines()))


rows = run("stories.csv")


def pairs(relation):
    """Every tag here has a digit, so the sheet puts an apostrophe before it."""
    marked = [(row["tag"], row["other"]) for row in rows if row["relation"] == relation]
    assert all(tag[0] == other[0] == "'" for tag, other in marked), marked
    return [(tag[1:], other[1:]) for tag, other in marked]


assert sorted(pairs("narrower")) == sorted(parents.items()), pairs("narrower")
assert sorted(map(sorted, pairs("synonym"))) == sorted(map(sorted, synonyms.items())), pairs("synonym")

# Now a fifth of the stories use other wordings, which are all approved.
with open("stories.csv") as given, open("reworded.csv", "w") as file:
    file.write(next(given))
    file.writelines(line.replace("tag", "term") if rng.random() < 0.2 else line for line in given)
with open("approved.csv", "w") as file:
    file.write("decision,tag,relation,other\n")
    file.writelines(f"approved,tag {n},synonym,term {n}\n" for n in range(5000))

longer = run("reworded.csv", "--decisions", "approved.csv", "--wordings")
assert any(row["tag_includes"] for row in longer)
assert [row | {"tag_includes": "", "other_includes": ""} for row in longer[: len(rows)]] == rows

# The sheet may mark a sign after a semicolon with an apostrophe.
alike = [(row["tag"].replace("'", ""), row["other"]) for row in longer[len(rows) :]]
assert alike == [(way, ways[0]) for way in ways[1:]], alike[:10]

# One tag has 20,000 approved synonyms and a parent, which is then rejected for each of them.
with open("overruled.csv", "w") as file:
    file.write("decision,tag,relation,other\napproved,tag 0,narrower,tag 1\n")
    file.writelines(f"approved,way {n},synonym,tag 0\n" for n in range(20_000))
    file.writelines(f"rejected,way {n},narrower,tag 1\n" for n in range(20_000))

command = [os.environ["PROGRAM"], "stories.csv", "--decisions", "overruled.csv"]
warnings = subprocess.run(command, capture_output=True, check=True).stderr
assert warnings.count(b"an approval still stands") == 20_000
