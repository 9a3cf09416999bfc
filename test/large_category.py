#!/usr/bin/env python3
"""Applies and undoes changes under a category of 120,000 tags, and prints how long each took."""
from harness import (
    all_items, call, enter, merger, propose, propose_change, publish, running_server, timed,
    wait_for_inbox, write_story,
)

CHARACTERS, FANDOMS = 120_000, 3_000


def category(tag, target):
    return {"kind": "broader", "tag": tag, "target": target}


def connect_all(admin, links):
    for at in range(0, len(links), 200):
        call(admin, "POST", propose_change(admin, links[at:at + 200]) + "/apply")


def merge_misspellings(admin, ann, count):
    change = propose_change(admin, [merger(f"Anim{n}", "Anime") for n in range(count)])
    with timed(f"applying {count} mergers"):
        call(admin, "POST", change + "/apply")
    wait_for_inbox(ann, 1)
    assert [story["title"] for story in all_items(ann, "/feed")] == ["Tea"]

    with timed("undoing them"):
        call(admin, "POST", change + "/undo")
    assert all_items(ann, "/feed") == all_items(ann, "/inbox") == []


def undo_an_undo(admin):
    paths = [propose(admin, "synonym", f"Anim{n}", "Anime") for n in range(10)]
    ids = [call(admin, "POST", path + "/apply")["id"] for path in paths]
    change = propose_change(admin, [], ids)
    call(admin, "POST", change + "/apply")
    with timed("undoing a change that undid 10 mergers"):
        restored = call(admin, "POST", change + "/undo")["undo"]

    [entry] = call(admin, "GET", "/history?limit=1")["items"]
    for links in [restored, entry["links"]]:
        assert [(link["id"], link["status"]) for link in links] == [(id, "active") for id in ids]


with running_server(DATA="fandoms") as root:
    with timed(f"{CHARACTERS:,} characters in {FANDOMS:,} fandoms"):
        connect_all(root, [category(f"fandom {n}", "Anime") for n in range(FANDOMS)])
        connect_all(root, [category(f"hero {n}", f"fandom {n % FANDOMS}") for n in range(CHARACTERS)])

    ann, wren = enter("/join", "ann"), enter("/join", "wren")
    call(ann, "POST", "/subscriptions", {"tags": ["Anim0"]})
    publish(wren, write_story(wren, "Tea", [], ["hero 7"]))
    for size in [10, 1, 11, 200]:
        merge_misspellings(root, ann, size)
    undo_an_undo(root)
