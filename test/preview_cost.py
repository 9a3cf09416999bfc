#!/usr/bin/env python3
"""Checks that a preview takes about as long however many spellings its stories' tags have."""
import random
import time

from harness import call, connect, enter, in_parallel, propose, running_server, write_story

STORIES, SPELLINGS = 1_000, 300
IDEAS = ["Batman", "Robin", "Dick Grayson", "Heroes", "Fluff", "Tea", "Comfort"]
rng = random.Random(1)

# Each says which earlier spelling a new one is merged with: in a star, a chain or a drawn tree.
SHAPES = [lambda n: 0, lambda n: n - 1, rng.randrange]


def spelling(idea, n):
    return f"{idea} {n}" if n else idea


def best_time(admin, link, side):
    times = []
    for _ in range(3):
        start = time.time()
        [change] = call(admin, "GET", link + "/preview")["items"]
        times.append(time.time() - start)
        assert change[side]["count"] == STORIES
    return min(times)


with running_server() as admin:
    call(enter("/join", "ann"), "POST", "/subscriptions", {"tags": ["Comfort", "Heroes"]})
    in_parallel(lambda _: write_story(admin, "Tea", ["Batman"], ["Robin", "Fluff", "Tea"]), STORIES)
    connect(admin, "meaning", "Robin", "Dick Grayson", "Batman")
    connect(admin, "broader", "Dick Grayson", "Heroes")
    link = propose(admin, "synonym", "Fluff", "Comfort")
    plain = best_time(admin, link, "gains")

    mergers = [
        (spelling(idea, n), spelling(idea, SHAPES[at % len(SHAPES)](n)))
        for at, idea in enumerate(IDEAS)
        for n in range(1, SPELLINGS)
    ]
    in_parallel(lambda i: connect(admin, "synonym", *mergers[i]), len(mergers))

    for side, step in [("gains", "/apply"), ("losses", "/undo")]:
        spelled = best_time(admin, link, side)
        print(f"{side}: {plain:.2f} s with one spelling, and {spelled:.2f} s with {SPELLINGS}")
        assert spelled < 5 * plain + 1
        call(admin, "POST", link + step)
