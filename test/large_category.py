#!/usr/bin/env python3
"""Applies and undoes changes under a category of 120,000 tags, and prints how long each took.

ALL_SHAPES adds two other shapes of category, which take longer to build.
"""
import os
import random

from harness import (
    all_items, call, category, connect, enter, follower, meaning, merger, processor_time,
    propose_change, publish, report, running_server, timed, wait_for_inbox, write_story,
)

CHARACTERS, FANDOMS = 120_000, 3_000
rng = random.Random(1)


def connect_all(admin, links):
    for at in range(0, len(links), 200):
        call(admin, "POST", propose_change(admin, links[at:at + 200]) + "/apply")


def merge_misspellings(admin, ann, count):
    change = propose_change(admin, [merger(f"Anim{n}", "Anime") for n in range(count)])
    with timed(f"applying {count} mergers"):
        call(admin, "POST", change + "/apply")
    wait_for_inbox(ann, 1)
    assert [story["title"] for story in all_items(ann, "/feed")] == ["Tea"]

    with timed("undoing them"):
        call(admin, "POST", change + "/undo")
    assert all_items(ann, "/feed") == all_items(ann, "/inbox") == []


def undo_an_undo(admin):
    ids = [connect(admin, "synonym", f"Anim{n}", "Anime") for n in range(10)]
    change = propose_change(admin, [], ids)
    call(admin, "POST", change + "/apply")
    with timed("undoing a change that undid 10 mergers"):
        restored = call(admin, "POST", change + "/undo")["undo"]

    [entry] = call(admin, "GET", "/history?limit=1")["items"]
    for links in [restored, entry["links"]]:
        assert [(link["id"], link["status"]) for link in links] == [(id, "active") for id in ids]


def draw_link(name):
    """It gives a new tag to everything under "Anime", or puts one under it."""
    known = rng.choice(["Anime", "Animé", "Cartoons"])
    return rng.choice([
        merger(name, known), merger(known, name), category(known, name), category(name, known),
        meaning(name, known, "Japan"), meaning(known, name, "Japan"),
    ])


def cost_of(admin, links):
    """Returns the most processor time that any step took to make the links active."""
    change = propose_change(admin, links)
    ids = [link["id"] for link in call(admin, "GET", change)["apply"]]
    undoing, costs = propose_change(admin, [], ids), []
    for step in [change + "/apply", undoing + "/apply", undoing + "/undo", change + "/undo"]:
        used = processor_time()
        call(admin, "POST", step)
        costs.append(processor_time() - used)
    return max(costs)


def draw_changes(admin, shape):
    """A change of any size may cost only a few times as much as one merger."""
    follower("bo", ["Anime"], ["new 0"], ["new 1"])
    connect_all(admin, [merger("Animé", "Anime"), category("Anime", "Cartoons")])

    lone = cost_of(admin, [merger("new 0", "Anime")])
    for size in [2, 3, 6, 9, 10, 11, 12, 200]:
        # The store's own upkeep may add to either try.
        links = [draw_link(f"new {n}") for n in range(size)]
        cost = min(cost_of(admin, links) for _ in range(2))
        report(f"{size} drawn links, {shape}, against {lone:.2f} s for one", cost)
        assert cost < 3 * lone + 0.1


with running_server(DATA="fandoms") as root:
    connect_all(root, [category(f"fandom {n}", "Anime") for n in range(FANDOMS)])
    connect_all(root, [category(f"hero {n}", f"fandom {n % FANDOMS}") for n in range(CHARACTERS)])
    ann, wren = follower("ann", ["Anim0"]), enter("/join", "wren")
    publish(wren, write_story(wren, "Tea", [], ["hero 7"]))
    for size in [10, 1, 11, 200]:
        merge_misspellings(root, ann, size)
    undo_an_undo(root)
    draw_changes(root, "in fandoms")

if os.environ.get("ALL_SHAPES"):
    with running_server(DATA="flat") as root:
        connect_all(root, [category(f"hero {n}", "Anime") for n in range(CHARACTERS)])
        draw_changes(root, "in no fandom")

    # Here it's what a merger leads to that's large: each name and its meaning.
    with running_server(DATA="meanings") as root:
        names = range(CHARACTERS // 2)
        connect_all(root, [meaning(f"name {n}", f"hero {n}", "Anime") for n in names])
        draw_changes(root, "with meanings")
