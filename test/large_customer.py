#!/usr/bin/env python3
"""A large customer reads a recall in at most about twice the manager's time, wherever its flags lie
among their certificates, and a small customer can't tell from the wait how many those are. PROGRAM
and PORT name the server, and an argument sets the number of flags."""
import http.client
import json
import os
import random
import subprocess
import sys
import threading
import time
from concurrent.futures import ThreadPoolExecutor

FLAGS = int(sys.argv[1]) if len(sys.argv) > 1 else 10_000
MANAGER = "the-quality-managers-token"
FIGURES = {"measurement": "1 um high", "unit": "um", "valid_until": "9999-12-31"}
per_thread = threading.local()


def call(token, path, body=None, status=None):
    if not getattr(per_thread, "connection", None):
        per_thread.connection = http.client.HTTPConnection("127.0.0.1", int(os.environ["PORT"]), timeout=120)
    headers = {"authorization": f"Bearer {token}", "content-type": "application/json"}
    per_thread.connection.request("POST" if body else "GET", path, body and json.dumps(body), headers)
    reply = per_thread.connection.getresponse()
    text = reply.read()
    assert reply.status == (status or (201 if body else 200)), (path, reply.status, text[:300])
    return json.loads(text)


def certified_standard():
    standard = call(MANAGER, "/standards", {"name": "block"})["id"]
    call(MANAGER, f"/standards/{standard}/outside-certificates", {**FIGURES, "lab": "NL", "number": "1", "uncertainty": 3})
    return standard


def issue(customer, standards):
    gauge = {"kind": "instrument", "customer": customer["id"], "description": "gauge"}
    return call(tom, "/certificates", {**FIGURES, "subject": gauge, "standards": standards, "contributions": []})["id"]


def begin_recall(standard):
    return call(MANAGER, f"/standards/{standard}/checks", {"outcome": "failed"})["id"]


def compare_readers(layout, recall, flagged):
    """The two take turns, a page each, so that a busy machine slows both alike."""
    cursors, seconds, listed = ["", ""], [0, 0], []
    while cursors != [None, None]:
        pages = []
        for reader, token in enumerate([MANAGER, acme["token"]]):
            began = time.monotonic()
            pages.append(call(token, f"/recalls/{recall}/certificates?from={cursors[reader]}"))
            seconds[reader] += time.monotonic() - began
        assert pages[0]["items"] == pages[1]["items"]
        cursors = [page["next"] for page in pages]
        listed += [item["id"] for item in pages[1]["items"]]

    print(f"{layout}: the manager took {seconds[0]:.2f} s, and the customer {seconds[1]:.2f} s")
    assert listed == sorted(flagged)
    assert seconds[1] < 2 * seconds[0] + 0.5  # One stall may fall on either's turn.


def seconds_for_bolt(recall, status):
    began = time.monotonic()
    call(bolt["token"], f"/recalls/{recall}/certificates", status=status)
    return time.monotonic() - began


def compare_waits(with_acme, without_acme, status):
    """A busy machine only adds time, so this takes the quickest of many tries."""
    waits = [[seconds_for_bolt(recall, status) for recall in (with_acme, without_acme)] for _ in range(200)]
    crowded, quiet = map(min, zip(*waits))
    print(f"Bolt waited {crowded * 1000:.2f} ms for a {status} with Acme in the recall, and {quiet * 1000:.2f} ms without")
    assert crowded < 2 * quiet


with open("server.log", "w") as log:
    settings = {**os.environ, "MANAGER_TOKENS": f"quinn:{MANAGER}"}
    server = subprocess.Popen(os.environ["PROGRAM"], env=settings, stdout=subprocess.PIPE, stderr=log)
try:
    assert server.stdout.readline(), "the server didn't start"
    tom = call(MANAGER, "/people", {"name": "Tom", "role": "technician"})["token"]
    acme, bolt = (call(MANAGER, "/people", {"name": name, "role": "customer"}) for name in ["Acme", "Bolt"])

    # Each layout has its own standard, which the certificates at these positions name.
    layouts = {
        "last": range(FLAGS, 2 * FLAGS),
        "first": range(FLAGS),
        "scattered": set(random.Random(0).sample(range(2 * FLAGS), FLAGS)),
        "all": range(2 * FLAGS),
    }
    standards = {layout: certified_standard() for layout in layouts}
    of_both, of_bolt = certified_standard(), certified_standard()
    jobs = [[standards[layout] for layout in layouts if at in layouts[layout]] for at in range(2 * FLAGS)]
    with ThreadPoolExecutor(16) as pool:
        ids = list(pool.map(lambda named: issue(acme, [*named, of_both]), jobs))

    per_thread.connection = None  # It may have been idle for too long.
    issue(bolt, [of_both, of_bolt])
    recalls = {layout: begin_recall(standard) for layout, standard in standards.items()}
    compare_waits(begin_recall(of_both), begin_recall(of_bolt), 200)
    compare_waits(recalls["all"], "0" * 32, 404)
    for layout, positions in layouts.items():
        compare_readers(layout, recalls[layout], [ids[at] for at in positions])
finally:
    server.kill()
