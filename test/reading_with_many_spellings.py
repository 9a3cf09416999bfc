#!/usr/bin/env python3
"""Checks that readers are served about as quickly when the most used ideas have 300 spellings.

It builds archive.py's archive with few spellings, and times feeds and inboxes in that and in copies
that have many. STORIES says how many stories there are.
"""
import os
import shutil
import threading
import time
from concurrent.futures import ThreadPoolExecutor

from archive import (
    add_genres, draw_stories, FEW, merge_few_spellings, merge_many_spellings, SHAPES, spelling,
    write_stories,
)
from harness import (
    all_items, best_time, call, connect, follower, publish, running_server, seconds_for,
    write_story,
)

STORIES = int(os.environ.get("STORIES", 3_000))
AT_ONCE = 72

# The gate runs other scripts beside this one, which can hold up a job by about so many seconds.
NOISE = float(os.environ.get("NOISE", 3))
DELAYS = {"/feed": NOISE / 30, "/inbox": NOISE / 30, "at once": NOISE, "filling": NOISE}


def build_archive(admin, stories):
    """Returns Ann's and Bob's tokens."""
    merge_few_spellings(admin)
    add_genres(admin)

    ann = follower("ann", ["Comfort"])
    bob = follower("bob", [spelling(0)], excluding=["Fandom", *map(spelling, [1, 2, 3])])
    write_stories(stories, lambda i: ["Fandom" if i % 100 else "Other"])

    # A last chapter for Bob, to know that the deliveries before it are done.
    publish(admin, write_story(admin, "last", [], [spelling(0)]))
    while "last" not in [item["story"]["title"] for item in all_items(bob, "/inbox")]:
        time.sleep(0.1)
    return ann, bob


def ask_at_once(reader):
    barrier = threading.Barrier(AT_ONCE)

    def ask(_):
        barrier.wait()
        call(reader, "GET", "/feed")

    with ThreadPoolExecutor(AT_ONCE) as pool:
        list(pool.map(ask, range(AT_ONCE)))


def fill_inbox(admin, reader, count):
    connect(admin, "broader", spelling(0), "Comfort")
    deadline, newest = time.time() + 300, None
    while time.time() < deadline:
        # Listing it all would slow the delivery, so that waits until nothing new is coming.
        time.sleep(0.1)
        earlier, newest = newest, call(reader, "GET", "/inbox?limit=1")["items"]
        if newest == earlier and len(all_items(reader, "/inbox")) == count:
            return
    raise AssertionError("the inbox didn't fill")


def measure(name, shape=None):
    """Returns each job's time in one archive."""
    shutil.copytree("data", name)
    with running_server(DATA=name) as admin:
        if shape:
            merge_many_spellings(admin, shape)

        times = {path: best_time(9, call, bob, "GET", path) for path in ["/feed", "/inbox"]}
        print(f"{name}: a page of the feed {times['/feed']:.3f} s, inbox {times['/inbox']:.3f} s")
        times["at once"] = seconds_for(ask_at_once, bob)
        times["filling"] = seconds_for(fill_inbox, admin, ann, len(for_ann))
        print(f"  {AT_ONCE} feeds {times['at once']:.2f} s, filling {times['filling']:.2f} s")

        for reader, titles in [(ann, for_ann), (bob, for_bob)]:
            assert sorted(item["title"] for item in all_items(reader, "/feed")) == titles
            assert sorted(item["story"]["title"] for item in all_items(reader, "/inbox")) == titles
        return times


stories = draw_stories(STORIES, FEW)
wanted = [i for i, ideas in enumerate(stories) if 0 in ideas]
for_ann = sorted(["last"] + [str(i) for i in wanted])
allowed = [i for i in wanted if i % 100 == 0 and stories[i].keys().isdisjoint([1, 2, 3])]
for_bob = sorted(["last"] + [str(i) for i in allowed])
with running_server(DATA="data") as root:
    ann, bob = build_archive(root, stories)

few = measure("ten spellings")
for shape in SHAPES:
    many = measure(f"a {shape} of 300", shape)
    slow = [job for job in few if many[job] > 2 * few[job] + DELAYS[job]]
    assert not slow, slow
