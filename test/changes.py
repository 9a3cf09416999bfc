#!/usr/bin/env python3
"""Runs the largest changes through the built server, and prints how long each step took.

It uses archive.py's archive, with many spellings. STORIES says how many stories there are.
"""
import os

from archive import (
    draw_stories, IDEAS, MANY, merge_few_spellings, merge_many_spellings, MOST_USED, spelling,
    write_stories,
)
from harness import (
    all_items, call, category, follower, merger, propose_change, running_server, timed,
    wait_for_inbox,
)

STORIES = int(os.environ.get("STORIES", 2_000))

# A step may take two seconds, and the gate runs other scripts beside this one.
TIME_LIMIT = 2 + float(os.environ.get("NOISE", 3))


def promptly(name, *request):
    with timed(name, TIME_LIMIT):
        return call(*request)


def counts(page):
    return [(it["reader"], it["gains"]["count"], it["losses"]["count"]) for it in page["items"]]


def rearrange_archive(admin):
    ann, bob = follower("ann", ["Comfort"]), follower("bob", [spelling(0)])
    stories = draw_stories(STORIES, MANY)
    with timed(f"4,150 mergers and {STORIES:,} stories"):
        mergers = merge_few_spellings(admin) | merge_many_spellings(admin)
        write_stories(stories)
        wait_for_inbox(bob, sum(0 in story for story in stories))

    comforts = range(5, 105)
    for_ann = sorted(str(i) for i, story in enumerate(stories) if any(n in story for n in comforts))
    from_bob = sum(1 <= story.get(0, 0) <= 20 for story in stories)
    change = propose_change(
        admin,
        [category(spelling(idea), "Comfort") for idea in comforts],
        [mergers[idea, n] for idea in MOST_USED for n in range(1, 21)],
    )

    page = promptly("previewing 100 categories and 100 splits", admin, "GET", change + "/preview")
    assert counts(page) == [("ann", len(for_ann), 0), ("bob", 0, from_bob)]
    promptly("applying them", admin, "POST", change + "/apply")
    with timed(f"filling Ann's inbox with {len(for_ann):,} chapters"):
        wait_for_inbox(ann, len(for_ann))
    assert sorted(item["story"]["title"] for item in all_items(ann, "/inbox")) == for_ann

    page = promptly("previewing their undo", admin, "GET", change + "/preview")
    assert counts(page) == [("ann", 0, len(for_ann)), ("bob", from_bob, 0)]
    promptly("undoing them", admin, "POST", change + "/undo")
    assert call(ann, "GET", "/feed")["items"] == []

    # Each of these reaches all the spellings of all the ideas.
    roots = [category(spelling(idea), "All") for idea in range(IDEAS)]
    for part in [roots[:200], roots[200:]]:
        call(admin, "POST", propose_change(admin, part) + "/apply")
    for count in [10, 200]:
        typos = [merger(f"{count} {n}", "All") for n in range(count)]
        change = propose_change(admin, typos)
        promptly(f"previewing {count} spellings of the widest tag", admin, "GET", change + "/preview")
        promptly("applying them", admin, "POST", change + "/apply")


def longest_changes(admin):
    # JSON writes a control character in six bytes, and a request writes a spider in twelve.
    # U+FDFA has the longest key.
    for fill, count in [("🕷", 1), ("\ufdfa", 1), ("\x01", 30)]:
        links = [
            {"kind": "meaning", **{
                end: f"{end[-1]}{ord(fill)} {n}".ljust(150, fill) for end in ["tag", "target", "source"]
            }}
            for n in range(200)
        ]
        with timed(f"proposing, applying and undoing {count} of 200 links, in {ascii(fill)}"):
            for _ in range(count):
                change = propose_change(admin, links, note=fill * 500)
                assert call(admin, "GET", change + "/preview")["items"] == []
                for step in ["/apply", "/undo"]:
                    shown = call(admin, "POST", change + step)["apply"]
                    assert [link["tag"] for link in shown] == [link["tag"] for link in links]

    promptly("a page of the changes", admin, "GET", "/changes?limit=200")
    promptly("a page of the history", admin, "GET", "/history?limit=200")
    assert len(all_items(admin, "/changes")) == 32
    assert [len(entry["links"]) for entry in all_items(admin, "/history")] == [200] * 64


with running_server(DATA="archive") as root:
    rearrange_archive(root)

with running_server(DATA="longest") as root:
    longest_changes(root)
