#!/usr/bin/env python3
"""Checks how soon the built server announces chapters to many readers, and prints the times.

SCALE is the part of the full size to run, in percent. Arguments name the cases to run.
"""
import functools
import os
import shutil
import sys
import time
from collections import namedtuple
from contextlib import contextmanager

from harness import (
    all_items, call, connect, enter, follow, follower, in_parallel, join_from, merger,
    propose_change, publish, report, running_server, wait_for_rest, write_story,
)

SCALE = int(os.environ.get("SCALE", 5))
READERS, STORIES = 30 * SCALE, 200 * SCALE

# The gate runs other scripts beside this one, which may hold it up by this many seconds.
NOISE = float(os.environ.get("NOISE", 10))

# These are tokens, and `oldest` is the first story, with its writer.
Archive = namedtuple("Archive", "admin wren ann readers oldest")


def add_readers(count, *subscriptions):
    def add(i):
        return follow(join_from(f"127.0.0.{2 + i // 500}", f"reader{i}"), *subscriptions)

    return in_parallel(add, count)


@functools.cache
def build_archive():
    with running_server(DATA="archive"):
        writers = [enter("/join", f"writer{i}") for i in range(STORIES // 2_000 + 1)]

        def add_story(i):
            writer = writers[i // 2_000]
            story = write_story(writer, f"Old {i}", ["Star Trek"], ["Fluff"])
            for _ in range(5):
                publish(writer, story)
            return writer, story

        oldest = add_story(0)
        in_parallel(lambda i: add_story(i + 1), STORIES - 1)
        ann = follower("ann", ["Flufff"])
        readers = add_readers(READERS, ["Fluff"], ["Fluff", "Angst"], ["Star Trek", "Slow Burn"])
        wait_for_rest(60)
        return Archive(None, enter("/join", "wren"), ann, readers, oldest)


@contextmanager
def large_archive(name):
    """Runs a server on a copy of it. Nobody is owed any of its chapters."""
    archive = build_archive()
    with running_server(DATA=shutil.copytree("archive", name)) as admin:
        yield archive._replace(admin=admin)


def inbox(reader):
    return [(item["story"]["title"], item["chapter"]) for item in all_items(reader, "/inbox")]


def all_have(readers, expected):
    return all(in_parallel(lambda i: inbox(readers[i]) == expected, len(readers)))


def within(seconds, name, is_done):
    start = time.time()
    while not (was_done := is_done()) and time.time() - start < seconds + NOISE:
        time.sleep(0.02)
    report(name, time.time() - start)
    assert was_done, name


def arrives(name, readers, expected):
    """Polls the readers at each end of a delivery, since reading every inbox takes longer."""
    ends = readers[:16] + readers[-16:]
    within(5, name, lambda: all_have(ends, expected))
    assert all_have(readers, expected)


def comes_to_rest(name, start, limit, is_done=lambda: True):
    """Returns how long it took. On a busy machine the server may only look as if it's at rest."""
    while True:
        taken = wait_for_rest(start + limit + NOISE - time.time()) - start
        if is_done():
            return report(name, taken)


def newest_first(title, chapters):
    return [(title, number) for number in range(chapters, 0, -1)]


def keep_merging():
    with large_archive("merging") as (admin, wren, ann, readers, _):
        for n in range(30):
            follow(readers[n * READERS // 30], [f"Fluf{n}"])

        story = write_story(wren, "New", ["Star Trek"], ["Fluff", "Angst"])
        for n in range(6):
            connect(admin, "synonym", f"Fluf{n}", "Fluff")
            time.sleep(0 if n == 5 else SCALE / 20)
            if number := {0: 1, 5: 2}.get(n):
                publish(wren, story)
                name = f"chapter {number}, while a volunteer keeps merging"
                arrives(name, readers, newest_first("New", number))
            time.sleep(SCALE / 20)
        assert inbox(ann) == []


def time_upload(name, limit, gap=0, is_tagged_first=True):
    with running_server(DATA=name):
        readers, wren = add_readers(READERS, ["Fluff"]), enter("/join", "wren")
        story, chapters = write_story(wren, "Epic", [], ["Fluff"] * is_tagged_first), 300
        start = time.time()
        for _ in range(chapters):
            publish(wren, story, "a" * 20_000)
            time.sleep(gap)

        if not is_tagged_first:
            wait_for_rest(limit)
            start = time.time()
            call(wren, "PUT", story, {"title": "Epic", "sources": [], "tags": ["Fluff"]})

        expected = newest_first("Epic", chapters)
        name = f"300 chapters, {name}"
        return comes_to_rest(name, start, limit, lambda: all_have(readers, expected))


def upload():
    tagging = time_upload("tagged afterwards", 120, is_tagged_first=False)
    time_upload("back to back", 2 * tagging)
    gap = SCALE / 2_000
    time_upload(f"{gap * 1_000:g} ms apart", 2 * tagging + 300 * gap, gap)

    with running_server(DATA="longest"):
        readers, wren = add_readers(SCALE, ["Fluff"]), enter("/join", "wren")
        story = write_story(wren, "Epic", [], ["Fluff"])
        for _ in range(2_000):
            publish(wren, story, "a" * 20_000)
        name, expected = f"2,000 chapters for {SCALE}, from the last", newest_first("Epic", 2_000)
        comes_to_rest(name, time.time(), 20, lambda: all_have(readers, expected))


def order():
    def oldest_ids():
        return [[item["id"] for item in all_items(reader, "/inbox")[-2:]] for reader in readers]

    with running_server(DATA="order"):
        readers, wren = add_readers(READERS, ["Fluff"]), enter("/join", "wren")
        story = write_story(wren, "Tea", [], ["Fluff"])
        for _ in range(2):
            publish(wren, story)
        arrives("two chapters, in order", readers, newest_first("Tea", 2))
        earlier = oldest_ids()
        for _ in range(48):
            publish(wren, story)

    with running_server(DATA="order"):
        expected = newest_first("Tea", 50)
        comes_to_rest("48 more, after a kill", time.time(), 20, lambda: all_have(readers, expected))
        assert oldest_ids() == earlier


def merge_for_one():
    for has_new_story in [False, True]:
        with large_archive(f"one {has_new_story}") as (admin, wren, ann, readers, oldest):
            publish(*oldest)
            expected = [("Old 0", 6)]
            arrives("a sixth chapter of the oldest story", readers, expected)
            story = write_story(wren, "New", [], ["Fluff"])

            start = time.time()
            connect(admin, "synonym", "Flufff", "Fluff")
            if has_new_story:
                publish(wren, story)
                within(5, "a chapter after a merger, for Ann", lambda: ("New", 1) in inbox(ann))
                expected.insert(0, ("New", 1))
                arrives("and for the others", readers, expected)

            name = "a merger that owes Ann one chapter"
            comes_to_rest(name, start, 10, lambda: sorted(inbox(ann)) == expected)
            assert all_have(readers, expected)


def merge_for_nobody():
    with large_archive("nobody") as (admin, _, ann, readers, _):
        change = propose_change(admin, [merger(f"Nobody{n}", "Fluff") for n in range(11)])
        assert all_items(admin, change + "/preview") == []
        start = time.time()
        call(admin, "POST", change + "/apply")
        comes_to_rest("eleven mergers that nobody writes or follows", start, 10)

        start = time.time()
        connect(admin, "broader", "Fluff", "Angst")
        comes_to_rest("a category that all the readers follow", start, 10)
        assert all_have(readers + [ann], [])


for case in [keep_merging, upload, order, merge_for_one, merge_for_nobody]:
    if case.__name__ in sys.argv[1:] or not sys.argv[1:]:
        case()
