#!/usr/bin/env python3
"""Removes the announcements of the longest stories, and checks that pages don't pay for them.

EPICS says how many stories of 2,000 chapters there are. One writer has room for 24.
"""
import os

from harness import (
    call, enter, follower, in_parallel, publish, report, running_server, seconds_for, timed,
    wait_for_inbox, write_story,
)

EPICS = int(os.environ.get("EPICS", 5))
PAGES = ["/inbox", "/inbox?unread=true"]


def expect_only_tea(reader):
    for path in PAGES:
        page = call(reader, "GET", path)
        entries = [(item["story"]["title"], item["chapter"]) for item in page["items"]]
        assert entries == [("Tea", 2), ("Tea", 1)] and page["next"] is None, page


with running_server():
    wren = enter("/join", "wren")
    ann, bob = (follower(name, ["Fluff"]) for name in ["ann", "bob"])
    cyd = follower("cyd", ["Cafe"])

    tea = write_story(wren, "Tea", [], ["Fluff", "Cafe"])
    for count in [1, 2]:
        publish(wren, tea)
        wait_for_inbox(ann, count)

    total = EPICS * 2_000
    with timed(f"announcing {total:,} chapters"):
        epics = [write_story(wren, "Epic", [], ["Fluff"]) for _ in range(EPICS)]
        in_parallel(lambda i: publish(wren, epics[i % EPICS]), total)
        wait_for_inbox(ann, total + 2)

    ids = [epic.removeprefix("/stories/") for epic in epics]
    slowest = max(seconds_for(call, ann, "DELETE", f"/inbox?story={id}") for id in ids)
    assert report("removing 2,000 of them, at worst", slowest) <= 1
    expect_only_tea(ann)
    wait_for_inbox(bob, total + 2)

    # Cyd has the same two announcements as Ann, and has never had any others.
    expect_only_tea(cyd)
    for path in PAGES:
        times = [[seconds_for(call, it, "GET", path) for it in [ann, cyd]] for _ in range(200)]
        cleared, fresh = map(min, zip(*times))
        print(f"{cleared * 1000:7.2f} ms {path} for Ann, and {fresh * 1000:.2f} ms for Cyd")
        assert cleared <= fresh + 0.001

with running_server():
    expect_only_tea(ann)
