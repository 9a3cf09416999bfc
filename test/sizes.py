#!/usr/bin/env python3
"""Runs the built server with its largest inputs, and with a busy tag. It prints how long each took.

WRITERS says how many writers use the busy tag, each in 2,000 stories.
"""
import os

from harness import (
    all_items, call, connect, enter, follow, follower, in_parallel, propose, publish,
    running_server, timed, wait_for_inbox, write_story,
)

WRITERS = int(os.environ.get("WRITERS", 2))


def largest_inputs(admin):
    writer, reader = enter("/join", "wren"), enter("/join", "ann")
    tags = [str(i).ljust(150, "🕷") for i in range(1_120)]
    with timed("200 subscriptions and 1,000 exclusions, of the longest tags"):
        in_parallel(lambda i: follow(reader, tags[i:i + 10]), 200)
        in_parallel(lambda i: follow(reader, excluding=[tags[120 + i]]), 1_000)
        call(reader, "POST", "/subscriptions", {"tags": ["more"]}, (409,))
        call(reader, "POST", "/exclusions", {"tag": "more"}, (409,))
        assert len(all_items(reader, "/subscriptions") + all_items(reader, "/exclusions")) == 1_200

    with timed("the largest story, with the longest chapter and 1,999 more"):
        story = write_story(writer, "🕷" * 255, tags[:20], tags[20:120])
        publish(writer, story, "\x01" * 500_000)
        assert call(None, "GET", story + "/chapters/1")["text"] == "\x01" * 500_000
        publish(writer, story, "a" * 500_001, (400,))
        in_parallel(lambda _: publish(writer, story), 1_999)
        publish(writer, story, expected=(409,))

    with timed("delivering and listing them"):
        wait_for_inbox(reader, 2_000)

    with timed("a meaning that hides the story"):
        link = propose(admin, "meaning", tags[20], tags[500], tags[0])
        assert all_items(admin, link + "/preview")[0]["losses"]["count"] == 1
        call(admin, "POST", link + "/apply")
        assert all_items(reader, "/feed") == all_items(reader, "/inbox") == []

    with timed("deleting it"):
        assert len(all_items(admin, "/tags")) == 120
        call(writer, "DELETE", story)


def longest_story():
    writer = enter("/join", "tolstoy")
    with timed("writing a story of 100 MB"):
        story = write_story(writer, "War", [], [])
        for _ in range(200):
            publish(writer, story, "a" * 500_000)

    with timed("deleting it"):
        call(writer, "DELETE", story)


def busy_tag(admin):
    readers = [follower(f"reader{i}", ["Comfort"], excluding=["source 0"]) for i in range(10)]

    total = WRITERS * 2_000
    with timed(f"{total:,} stories, with tags from a tree of 5,000"):
        in_parallel(lambda i: connect(admin, "broader", f"tag {i + 1}", f"tag {i // 8}"), 5_000)
        for number in range(WRITERS):
            writer = enter("/join", f"writer{number}")

            def add_story(i):
                tags = ["Fluff"] + [f"tag {(i * 37 + n * 499) % 5_000}" for n in range(10)]
                publish(writer, write_story(writer, "Tea", [f"source {i % 20}"], tags))

            in_parallel(add_story, 2_000)

    wanted = total - total // 20
    merger = propose(admin, "synonym", "Fluff", "Comfort")
    with timed("previewing a merger that reaches them all"):
        changes = all_items(admin, merger + "/preview")
        assert [change["gains"]["count"] for change in changes] == [wanted] * len(readers)

    with timed("applying it"):
        call(admin, "POST", merger + "/apply")

    with timed("a page of the feed"):
        assert len(call(readers[0], "GET", "/feed")["items"]) == 50

    with timed("filling the inboxes"):
        wait_for_inbox(readers[0], wanted)

    with timed("undoing it, and a page of the inbox"):
        call(admin, "POST", merger + "/undo")
        assert call(readers[0], "GET", "/inbox")["items"] == []

    with timed("putting the whole tree in a category, and a page of the feed"):
        connect(admin, "broader", "tag 0", "Comfort")
        assert len(call(readers[0], "GET", "/feed")["items"]) == 50


with running_server() as root:
    largest_inputs(root)
    longest_story()
    busy_tag(root)
