#!/usr/bin/env python3
"""Checks that readers are served about as quickly when the most used ideas have 300 spellings.

There are 300 ideas of 10 spellings, in 30 categories. Each archive is a copy of that one, in which
the five most used may get 290 more. STORIES says how many stories there are, of 10 ideas each.
"""
import os
import random
import shutil
import threading
import time
from concurrent.futures import ThreadPoolExecutor

from harness import (
    all_items, best_time, call, connect, enter, follower, in_parallel, publish, running_server,
    seconds_for, write_story,
)

STORIES = int(os.environ.get("STORIES", 3_000))
IDEAS, AT_ONCE = 300, 72
rng = random.Random(1)

# The gate runs other scripts beside this one, which can hold up a job by about so many seconds.
NOISE = float(os.environ.get("NOISE", 3))
DELAYS = {"/feed": NOISE / 30, "/inbox": NOISE / 30, "at once": NOISE, "filling": NOISE}

# Each says which earlier spelling a new one is merged with.
SHAPES = {"star": lambda n: 0, "chain": lambda n: n - 1}


def spelling(idea, n=0):
    return f"idea {idea} as {n}"


def merge(admin, ideas, numbers, shape):
    pairs = [(spelling(idea, n), spelling(idea, shape(n))) for idea in ideas for n in numbers]
    in_parallel(lambda i: connect(admin, "synonym", *pairs[i]), len(pairs))


def draw_ideas():
    ideas = set()
    while len(ideas) < 10:
        ideas.update(rng.choices(range(IDEAS), [1 / (rank + 1) for rank in range(IDEAS)]))
    return sorted(ideas)


def build_archive(admin, stories):
    """Returns Ann's and Bob's tokens."""
    merge(admin, range(IDEAS), range(1, 10), SHAPES["star"])
    in_parallel(lambda i: connect(admin, "broader", spelling(i), f"genre {i % 30}"), IDEAS)

    ann = follower("ann", ["Comfort"])
    bob = follower("bob", [spelling(0)], excluding=["Fandom", spelling(1), spelling(2), spelling(3)])

    tags = [[spelling(idea, rng.randrange(10)) for idea in story] for story in stories]
    writers = [enter("/join", f"writer{i}") for i in range(STORIES // 2_000 + 1)]

    def add_story(i):
        writer, source = writers[i // 2_000], "Fandom" if i % 100 else "Other"
        publish(writer, write_story(writer, str(i), [source], tags[i]))

    in_parallel(add_story, STORIES)

    # A last chapter for Bob, to know that the deliveries before it are done.
    publish(admin, write_story(admin, "last", [], [spelling(0)]))
    while "last" not in [item["story"]["title"] for item in all_items(bob, "/inbox")]:
        time.sleep(0.1)
    return ann, bob


def ask_at_once(reader):
    barrier = threading.Barrier(AT_ONCE)

    def ask(_):
        barrier.wait()
        call(reader, "GET", "/feed")

    with ThreadPoolExecutor(AT_ONCE) as pool:
        list(pool.map(ask, range(AT_ONCE)))


def fill_inbox(admin, reader, count):
    connect(admin, "broader", spelling(0), "Comfort")
    deadline, newest = time.time() + 300, None
    while time.time() < deadline:
        # Listing it all would slow the delivery, so that waits until nothing new is coming.
        time.sleep(0.1)
        earlier, newest = newest, call(reader, "GET", "/inbox?limit=1")["items"]
        if newest == earlier and len(all_items(reader, "/inbox")) == count:
            return
    raise AssertionError("the inbox didn't fill")


def measure(name, shape=None):
    """Returns each job's time in one archive."""
    shutil.copytree("data", name)
    with running_server(DATA=name) as admin:
        if shape:
            merge(admin, range(5), range(10, 300), shape)

        times = {path: best_time(9, call, bob, "GET", path) for path in ["/feed", "/inbox"]}
        print(f"{name}: a page of the feed {times['/feed']:.3f} s, inbox {times['/inbox']:.3f} s")
        times["at once"] = seconds_for(ask_at_once, bob)
        times["filling"] = seconds_for(fill_inbox, admin, ann, len(for_ann))
        print(f"  {AT_ONCE} feeds {times['at once']:.2f} s, filling {times['filling']:.2f} s")

        for reader, titles in [(ann, for_ann), (bob, for_bob)]:
            assert sorted(item["title"] for item in all_items(reader, "/feed")) == titles
            assert sorted(item["story"]["title"] for item in all_items(reader, "/inbox")) == titles
        return times


stories = [draw_ideas() for _ in range(STORIES)]
wanted = [i for i, ideas in enumerate(stories) if 0 in ideas]
for_ann = sorted(["last"] + [str(i) for i in wanted])
for_bob = sorted(["last"] + [str(i) for i in wanted if i % 100 == 0 and stories[i][1] > 3])
with running_server(DATA="data") as root:
    ann, bob = build_archive(root, stories)

few = measure("ten spellings")
for name, shape in SHAPES.items():
    many = measure(f"a {name} of 300", shape)
    slow = [job for job in few if many[job] > 2 * few[job] + DELAYS[job]]
    assert not slow, slow
