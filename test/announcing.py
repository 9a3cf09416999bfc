#!/usr/bin/env python3
"""Checks how soon the built server announces chapters to many readers, and prints the times.

SCALE is the part of the full size to run, in percent. Arguments name the cases to run.
"""
import os
import sys
import time

from harness import (
    all_items, call, connect, enter, in_parallel, join_from, publish, running_server, write_story,
)

SCALE = int(os.environ.get("SCALE", 5))
READERS, STORIES = 30 * SCALE, 200 * SCALE

# The gate runs other scripts beside this one, which may hold it up by this many seconds.
NOISE = float(os.environ.get("NOISE", 10))


def follow(reader, *subscriptions):
    for tags in subscriptions:
        call(reader, "POST", "/subscriptions", {"tags": tags})
    return reader


def add_readers(count, *subscriptions):
    def add(i):
        return follow(join_from(f"127.0.0.{2 + i // 500}", f"reader{i}"), *subscriptions)

    return in_parallel(add, count)


def large_archive():
    """Returns Ann and the other readers, who are owed none of its chapters."""
    writers = [enter("/join", f"writer{i}") for i in range(STORIES // 2_000 + 1)]

    def add_story(i):
        writer = writers[i // 2_000]
        story = write_story(writer, f"Old {i}", ["Star Trek"], ["Fluff"])
        for _ in range(5):
            publish(writer, story)

    in_parallel(add_story, STORIES)
    ann = follow(enter("/join", "ann"), ["Flufff"])
    return ann, add_readers(READERS, ["Fluff"], ["Fluff", "Angst"], ["Star Trek", "Slow Burn"])


def inbox(reader):
    return [(item["story"]["title"], item["chapter"]) for item in all_items(reader, "/inbox")]


def all_have(readers, expected):
    return all(in_parallel(lambda i: inbox(readers[i]) == expected, len(readers)))


def within(seconds, name, is_done):
    start = time.time()
    while not (was_done := is_done()) and time.time() - start < seconds + NOISE:
        time.sleep(0.02)
    print(f"{time.time() - start:7.2f} s  {name}", flush=True)
    assert was_done, name


def arrives(name, readers, expected):
    """Polls the readers at each end of a delivery, since reading every inbox takes longer."""
    ends = readers[:16] + readers[-16:]
    within(5, name, lambda: all_have(ends, expected))
    assert all_have(readers, expected)


def keep_merging(admin):
    ann, readers = large_archive()
    for n in range(30):
        follow(readers[n * READERS // 30], [f"Fluf{n}"])

    wren = enter("/join", "wren")
    story, expected = write_story(wren, "New", ["Star Trek"], ["Fluff", "Angst"]), []
    for n in range(6):
        connect(admin, "synonym", f"Fluf{n}", "Fluff")
        time.sleep(0 if n == 5 else SCALE / 20)
        if n in (0, 5):
            publish(wren, story)
            expected.insert(0, ("New", len(expected) + 1))
            arrives(f"chapter {len(expected)}, while a volunteer keeps merging", readers, expected)
        time.sleep(SCALE / 20)
    assert inbox(ann) == []


for case in [keep_merging]:
    if case.__name__ in sys.argv[1:] or not sys.argv[1:]:
        with running_server(DATA=case.__name__) as root:
            case(root)
