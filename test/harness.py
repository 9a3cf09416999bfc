"""Starts the built server and calls it, for the scripts beside this file."""
import http.client
import json
import math
import os
import subprocess
import threading
import time
from concurrent.futures import ThreadPoolExecutor
from contextlib import contextmanager

PASSWORD = "a long passphrase"
local = threading.local()
servers = []


def call(token, method, path, body=None, expected=(200, 201, 204)):
    if not hasattr(local, "connection"):
        local.connection = http.client.HTTPConnection("127.0.0.1", int(os.environ["PORT"]), 150)
    headers = {"content-type": "application/json"}
    if token:
        headers["authorization"] = f"Bearer {token}"
    local.connection.request(method, path, json.dumps(body).encode() if body else None, headers)
    reply = local.connection.getresponse()
    text = reply.read()
    assert reply.status in expected, (method, path, reply.status, text[:200])
    return json.loads(text) if text else None


def enter(path, name):
    return call(None, "POST", path, {"name": name, "password": PASSWORD})["token"]


def join_from(address, name):
    """One address may sign up only 600 members in an hour."""
    port = int(os.environ["PORT"])
    local.connection = http.client.HTTPConnection("127.0.0.1", port, 150, (address, 0))
    return enter("/join", name)


def in_parallel(action, count):
    with ThreadPoolExecutor(16) as pool:
        return list(pool.map(action, range(count)))


def all_items(token, path):
    items, cursor = [], ""
    while cursor is not None:
        page = call(token, "GET", f"{path}?limit=200&from={cursor}")
        items += page["items"]
        cursor = page["next"]
    return items


def wait_for_inbox(reader, count):
    deadline = time.time() + 300
    while (found := len(all_items(reader, "/inbox"))) < count and time.time() < deadline:
        time.sleep(0.5)
    assert found == count, (found, count)


def processor_time():
    """Returns the seconds of it that the running server has used."""
    with open(f"/proc/{servers[-1].pid}/stat") as stat:
        user, system = stat.read().rpartition(")")[2].split()[11:13]
    return (int(user) + int(system)) / os.sysconf("SC_CLK_TCK")


def wait_for_rest(limit):
    """Returns the time at which the server was last busy, which has to be within `limit` seconds."""
    start = busy_at = time.time()
    while time.time() - busy_at < 1:
        used = processor_time()
        time.sleep(0.2)
        if processor_time() - used > 0.015:
            busy_at = time.time()
        assert busy_at - start < limit, f"the server is still busy after {limit:.0f} s"
    return busy_at


def seconds_for(action, *arguments):
    start = time.perf_counter()
    action(*arguments)
    return time.perf_counter() - start


def best_time(tries, action, *arguments):
    return min(seconds_for(action, *arguments) for _ in range(tries))


def report(name, seconds):
    print(f"{seconds:7.2f} s  {name}", flush=True)
    return seconds


@contextmanager
def timed(name, limit=math.inf):
    start = time.perf_counter()
    yield
    assert report(name, time.perf_counter() - start) < limit, name


def follow(reader, *subscriptions, excluding=()):
    """Each subscription is a list of tags. Returns the reader."""
    for tags in subscriptions:
        call(reader, "POST", "/subscriptions", {"tags": tags})
    for tag in excluding:
        call(reader, "POST", "/exclusions", {"tag": tag})
    return reader


def follower(name, *subscriptions, excluding=()):
    return follow(enter("/join", name), *subscriptions, excluding=excluding)


def propose(admin, kind, tag, target, source=None):
    link = {"kind": kind, "tag": tag, "target": target, "source": source}
    return "/links/" + call(admin, "POST", "/links", link)["id"]


def connect(admin, *link):
    """Returns the link's id."""
    return call(admin, "POST", propose(admin, *link) + "/apply")["id"]


def merger(tag, target):
    return {"kind": "synonym", "tag": tag, "target": target}


def category(tag, target):
    return {"kind": "broader", "tag": tag, "target": target}


def meaning(tag, target, source):
    return {"kind": "meaning", "tag": tag, "target": target, "source": source}


def propose_change(admin, apply, undo=(), note="Tidy"):
    body = {"note": note, "apply": apply, "undo": list(undo)}
    return "/changes/" + call(admin, "POST", "/changes", body)["id"]


def write_story(writer, title, sources, tags):
    story = call(writer, "POST", "/stories", {"title": title, "sources": sources, "tags": tags})
    assert story["tags"] == tags and story["sources"] == sources
    return "/stories/" + story["id"]


def publish(writer, story, text="Once.", expected=(201,)):
    call(writer, "POST", story + "/chapters", {"title": "Next", "text": text}, expected)


@contextmanager
def running_server(**settings):
    """Yields the admin's token."""
    settings = {**os.environ, "ADMIN_NAME": "root", "ADMIN_PASSWORD": PASSWORD, **settings}
    with open("server.log", "a") as log:
        server = subprocess.Popen(
            [os.environ["PROGRAM"]], env=settings, stdout=subprocess.PIPE, stderr=log
        )
    servers.append(server)
    try:
        assert server.stdout.readline(), "the server didn't start"
        vars(local).clear()  # Any connection was to an earlier server.
        yield enter("/login", "root")
    finally:
        server.kill()
        server.wait()
