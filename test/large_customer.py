#!/usr/bin/env python3
"""A large customer reads a recall in at most about twice the manager's time, wherever its flags lie
among their certificates, and a small customer can't tell from the wait how many those are. An
argument sets the number of flags."""
import random
import sys
import time
from concurrent.futures import ThreadPoolExecutor

from serving import MANAGER, Server, job, of_customer

FLAGS = int(sys.argv[1]) if len(sys.argv) > 1 else 10_000


def issue(customer, standards):
    return server.call(tom, "/certificates", job(of_customer(customer), standards))["id"]


def begin_recall(standard):
    return server.fail_check(standard)["id"]


def compare_readers(layout, recall, flagged):
    """The two take turns, a page each, so that a busy machine slows both alike."""
    cursors, seconds, listed = ["", ""], [0, 0], []
    while cursors != [None, None]:
        pages = []
        for reader, token in enumerate([MANAGER, acme["token"]]):
            began = time.monotonic()
            pages.append(server.call(token, f"/recalls/{recall}/certificates?from={cursors[reader]}"))
            seconds[reader] += time.monotonic() - began
        assert pages[0]["items"] == pages[1]["items"]
        cursors = [page["next"] for page in pages]
        listed += [item["id"] for item in pages[1]["items"]]

    print(f"{layout}: the manager took {seconds[0]:.2f} s, and the customer {seconds[1]:.2f} s")
    assert listed == sorted(flagged)
    assert seconds[1] < 2 * seconds[0] + 0.5  # One stall may fall on either's turn.


def seconds_for_bolt(recall, status):
    began = time.monotonic()
    server.call(bolt["token"], f"/recalls/{recall}/certificates", expect=status)
    return time.monotonic() - began


def compare_waits(with_acme, without_acme, status):
    """A busy machine only adds time, so this takes the quickest of many tries."""
    waits = [[seconds_for_bolt(recall, status) for recall in (with_acme, without_acme)] for _ in range(200)]
    crowded, quiet = map(min, zip(*waits))
    print(f"Bolt waited {crowded * 1000:.2f} ms for a {status} with Acme in the recall, and {quiet * 1000:.2f} ms without")
    assert crowded < 2 * quiet


with Server() as server:
    tom = server.add_person("Tom", "technician")["token"]
    acme, bolt = (server.add_person(name, "customer") for name in ["Acme", "Bolt"])

    # Each layout has its own standard, which the certificates at these positions name.
    layouts = {
        "last": range(FLAGS, 2 * FLAGS),
        "first": range(FLAGS),
        "scattered": set(random.Random(0).sample(range(2 * FLAGS), FLAGS)),
        "all": range(2 * FLAGS),
    }
    standards = {layout: server.certified_standard() for layout in layouts}
    of_both, of_bolt = server.certified_standard(), server.certified_standard()
    jobs = [[standards[layout] for layout in layouts if at in layouts[layout]] for at in range(2 * FLAGS)]
    with ThreadPoolExecutor(16) as pool:
        ids = list(pool.map(lambda named: issue(acme, [*named, of_both]), jobs))

    issue(bolt, [of_both, of_bolt])
    recalls = {layout: begin_recall(standard) for layout, standard in standards.items()}
    compare_waits(begin_recall(of_both), begin_recall(of_bolt), 200)
    compare_waits(recalls["all"], "0" * 32, 404)
    for layout, positions in layouts.items():
        compare_readers(layout, recalls[layout], [ids[at] for at in positions])
