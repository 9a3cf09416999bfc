#!/usr/bin/env python3
"""Checks large previews: their counts, a page that's cut short, and one that runs out of time.

It uses archive.py's archive, with many spellings, and 4,750 links in all. STORIES says how many
stories there are. It prints how long each step took.
"""
import os

from archive import (
    add_genres, draw_stories, IDEAS, MANY, merge_few_spellings, merge_many_spellings, spelling,
    write_stories,
)
from harness import (
    all_items, call, connect, follower, in_parallel, propose, running_server, timed, wait_for_inbox,
)

STORIES = int(os.environ.get("STORIES", 1_000))
READERS, SOURCES = 40, 20


def connect_ideas(admin):
    merge_few_spellings(admin)
    merge_many_spellings(admin)
    add_genres(admin)

    def add_meaning(idea):
        connect(admin, "meaning", spelling(idea), f"character {idea}", f"source {idea % SOURCES}")

    in_parallel(add_meaning, IDEAS)


def gains(page):
    return [change["gains"]["count"] for change in page["items"]]


with running_server() as admin:
    excluding = [spelling(7, 3)]
    for i in range(READERS - 1):
        follower(f"picky{i}", ["Comfort", "Tea", "a tag that no story has"], excluding=excluding)
    reader = follower("ann", ["Comfort"], excluding=excluding)
    stories = draw_stories(STORIES, MANY)
    with timed(f"4,750 links and {STORIES:,} stories"):
        connect_ideas(admin)
        write_stories(stories, lambda i: [f"source {i % SOURCES}"])

    def count_with(idea):
        return sum(idea in story and 7 not in story for story in stories)

    merger = propose(admin, "synonym", spelling(17, 1), "Comfort")
    with timed(f"previewing a merger that brings Ann {count_with(17):,} stories"):
        assert gains(call(admin, "GET", merger + "/preview")) == [count_with(17)]

    category = propose(admin, "broader", spelling(0, 1), "Comfort")
    with timed(f"previewing a category for the most used idea, with {count_with(0):,}"):
        assert gains(call(admin, "GET", category + "/preview")) == [count_with(0)]

    # A page that had to go through those stories again for each reader would run out of time.
    with timed("the same with a limit of one, whose first page stops among the picky readers"):
        page = call(admin, "GET", category + "/preview?limit=1")
        assert page["items"] == [] and page["next"]

    with timed("the rest of that preview"):
        rest = call(admin, "GET", category + "/preview?from=" + page["next"])
        assert gains(rest) == [count_with(0)] and rest["next"] is None

    with timed("applying it, and a page of the feed"):
        call(admin, "POST", category + "/apply")
        assert len(call(reader, "GET", "/feed")["items"]) == 50

    with timed("filling the inbox"):
        wait_for_inbox(reader, count_with(0))
        assert len(all_items(reader, "/feed")) == count_with(0)

with running_server(PREVIEW_TIME_LIMIT="1ms") as admin:
    with timed("a preview that runs out of time is refused whole, and changes nothing"):
        before = call(admin, "GET", "/links?tag=Comfort")
        refusal = call(admin, "GET", category + "/preview", expected=(504,))
        assert refusal == {"error": "unavailable", "message": "the request took too long"}
        assert call(admin, "GET", "/links?tag=Comfort") == before

    with timed("the link can still be undone"):
        assert len(call(reader, "GET", "/feed")["items"]) == 50
        call(admin, "POST", category + "/undo")
        assert call(reader, "GET", "/feed")["items"] == []
