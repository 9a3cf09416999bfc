#!/usr/bin/env python3
"""Runs the built server with tags that have many spellings, and prints how long each step took.

There are 300 ideas of 10 spellings each, but 300 for the five most used, and 4,750 links in all.
STORIES says how many stories there are, of 10 tags each.
"""
import os
import random

from harness import (
    all_items, call, connect, enter, follower, in_parallel, propose, publish, running_server, timed,
    wait_for_inbox, write_story,
)

STORIES = int(os.environ.get("STORIES", 1_000))
IDEAS, READERS, SOURCES = 300, 40, 20
rng = random.Random(1)


def spellings(idea):
    return [f"idea {idea} as {n}" for n in range(300 if idea < 5 else 10)]


def draw_ideas():
    ideas = set()
    while len(ideas) < 10:
        ideas.update(rng.choices(range(IDEAS), [1 / (rank + 1) for rank in range(IDEAS)]))
    return sorted(ideas)


def connect_ideas(admin):
    links = []
    for idea in range(IDEAS):
        first, *others = spellings(idea)
        links += [("synonym", other, first) for other in others]
        links.append(("broader", first, f"genre {idea % 30}"))
        links.append(("meaning", first, f"character {idea}", f"source {idea % SOURCES}"))
    in_parallel(lambda i: connect(admin, *links[i]), len(links))


def write_stories():
    """Returns the ideas in each story."""
    ideas = [draw_ideas() for _ in range(STORIES)]
    tags = [[rng.choice(spellings(idea)) for idea in story] for story in ideas]
    writers = [enter("/join", f"writer{i}") for i in range(STORIES // 2_000 + 1)]

    def add_story(i):
        writer = writers[i // 2_000]
        publish(writer, write_story(writer, "Tea", [f"source {i % SOURCES}"], tags[i]))

    in_parallel(add_story, STORIES)
    return ideas


def gains(page):
    return [change["gains"]["count"] for change in page["items"]]


with running_server() as admin:
    excluding = [spellings(7)[3]]
    for i in range(READERS - 1):
        follower(f"picky{i}", ["Comfort", "Tea", "a tag that no story has"], excluding=excluding)
    reader = follower("ann", ["Comfort"], excluding=excluding)
    with timed(f"4,750 links and {STORIES:,} stories"):
        connect_ideas(admin)
        stories = write_stories()

    def count_with(idea):
        return sum(idea in story and 7 not in story for story in stories)

    merger = propose(admin, "synonym", spellings(17)[1], "Comfort")
    with timed(f"previewing a merger that brings Ann {count_with(17):,} stories"):
        assert gains(call(admin, "GET", merger + "/preview")) == [count_with(17)]

    category = propose(admin, "broader", spellings(0)[1], "Comfort")
    with timed(f"previewing a category for the most used idea, with {count_with(0):,}"):
        assert gains(call(admin, "GET", category + "/preview")) == [count_with(0)]

    # A page that had to go through those stories again for each reader would run out of time.
    with timed("the same with a limit of one, whose first page stops among the picky readers"):
        page = call(admin, "GET", category + "/preview?limit=1")
        assert page["items"] == [] and page["next"]

    with timed("the rest of that preview"):
        rest = call(admin, "GET", category + "/preview?from=" + page["next"])
        assert gains(rest) == [count_with(0)] and rest["next"] is None

    with timed("applying it, and a page of the feed"):
        call(admin, "POST", category + "/apply")
        assert len(call(reader, "GET", "/feed")["items"]) == 50

    with timed("filling the inbox"):
        wait_for_inbox(reader, count_with(0))
        assert len(all_items(reader, "/feed")) == count_with(0)

with running_server(PREVIEW_TIME_LIMIT="1ms") as admin:
    with timed("a preview that runs out of time is refused whole, and changes nothing"):
        before = call(admin, "GET", "/links?tag=Comfort")
        refusal = call(admin, "GET", category + "/preview", expected=(504,))
        assert refusal == {"error": "unavailable", "message": "the request took too long"}
        assert call(admin, "GET", "/links?tag=Comfort") == before

    with timed("the link can still be undone"):
        assert len(call(reader, "GET", "/feed")["items"]) == 50
        call(admin, "POST", category + "/undo")
        assert call(reader, "GET", "/feed")["items"] == []
