#!/usr/bin/env python3
"""Checks that each job that follows links takes about as long however many spellings tags have.

Those are previews, feeds, inboxes and catch-ups. Here every tag gets 300, even sources and the ends
of meanings and categories.
"""
import random

from harness import (
    best_time, call, connect, follower, in_parallel, propose, publish, running_server,
    wait_for_inbox, write_story,
)

STORIES, SPELLINGS = 1_000, 300
IDEAS = ["Batman", "Robin", "Dick Grayson", "Heroes", "Fluff", "Tea", "Comfort", "Boy Wonder"]
rng = random.Random(1)

# Each says which earlier spelling a new one is merged with: in a star, a chain or a drawn tree.
SHAPES = [lambda n: 0, lambda n: n - 1, rng.randrange]


def spelling(idea, n):
    return f"{idea} {n}" if n else idea


def preview(side):
    [change] = call(admin, "GET", link + "/preview")["items"]
    assert change[side]["count"] == STORIES


def read_nothing(path):
    assert call(bo, "GET", path)["items"] == []


def catch_up():
    tag, reader = latecomers.pop()
    connect(admin, "broader", "Dick Grayson", tag)
    wait_for_inbox(reader, STORIES)


# Each job has the seconds by which a busy machine may hold it up.
JOBS = {
    "a feed": (lambda: read_nothing("/feed"), 0.2),
    "an inbox": (lambda: read_nothing("/inbox"), 0.2),
    "a catch-up": (catch_up, 1),
}

with running_server() as admin:
    follower("ann", ["Comfort", "Heroes"])
    latecomers = [(f"late{i}", follower(f"late{i}", [f"late{i}"])) for i in range(6)]

    # Bo follows every story under many spellings, and excludes them all by a name's category.
    pairs = [[spelling("Tea", n), spelling("Robin", n)] for n in range(200)]
    bo = follower("bo", *pairs, excluding=["Sidekicks"])

    def add_story(_):
        publish(admin, write_story(admin, "Tea", ["Batman"], ["Robin", "Fluff", "Tea"]))

    in_parallel(add_story, STORIES)
    connect(admin, "meaning", "Robin", "Dick Grayson", "Batman")
    connect(admin, "meaning", "Boy Wonder", "Dick Grayson", "Batman")
    connect(admin, "broader", "Dick Grayson", "Heroes")
    connect(admin, "broader", "Boy Wonder", "Sidekicks")
    link = propose(admin, "synonym", "Fluff", "Comfort")
    plain_preview = best_time(3, lambda: preview("gains"))
    plain = {name: best_time(3, job) for name, (job, _) in JOBS.items()}

    mergers = [
        (spelling(idea, n), spelling(idea, SHAPES[at % len(SHAPES)](n)))
        for at, idea in enumerate(IDEAS)
        for n in range(1, SPELLINGS)
    ]
    in_parallel(lambda i: connect(admin, "synonym", *mergers[i]), len(mergers))

    def compare(name, job, plain_time, delay):
        spelled = best_time(3, job)
        print(f"{name}: {plain_time:.2f} s with one spelling, and {spelled:.2f} s with {SPELLINGS}")
        return spelled < 5 * plain_time + delay

    for side, step in [("gains", "/apply"), ("losses", "/undo")]:
        assert compare(f"a preview of {side}", lambda: preview(side), plain_preview, 1)
        call(admin, "POST", link + step)

    slow = [name for name, (job, delay) in JOBS.items() if not compare(name, job, plain[name], delay)]
    assert not slow, slow
