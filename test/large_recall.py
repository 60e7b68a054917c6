#!/usr/bin/env python3
"""Runs a recall of 20,000 certificates and 200 customers on the built server, with the longest
reason and note, and kills the server during bulk reviews. PROGRAM and PORT name the server. Pass a
number of certificates to try more."""
import http.client
import json
import os
import subprocess
import sys
import threading
import time
from concurrent.futures import ThreadPoolExecutor

CUSTOMERS = 200
EACH = (int(sys.argv[1]) if len(sys.argv) > 1 else 20_000) // CUSTOMERS
FLAGS = EACH * CUSTOMERS
MOST_SECONDS = 5 * FLAGS / 20_000
MANAGER = "the-quality-managers-token"
FIGURES = {"measurement": "1 um high", "unit": "um", "valid_until": "9999-12-31"}
LONGEST = "\x01" * 2000  # JSON takes six bytes for each of these.
UPHOLD = {"decision": "upheld", "reason": LONGEST, "expect": FLAGS}
per_thread = threading.local()


def start():
    per_thread.connection = None
    settings = {**os.environ, "MANAGER_TOKENS": f"quinn:{MANAGER}"}
    with open("server.log", "a") as log:
        server = subprocess.Popen(os.environ["PROGRAM"], env=settings, stdout=subprocess.PIPE, stderr=log)
    assert server.stdout.readline(), "the server didn't start"
    return server


def send(token, path, body=None):
    if not getattr(per_thread, "connection", None):
        per_thread.connection = http.client.HTTPConnection("127.0.0.1", int(os.environ["PORT"]), timeout=120)
    headers = {"authorization": f"Bearer {token}", "content-type": "application/json"}
    per_thread.connection.request("POST" if body else "GET", path, body and json.dumps(body), headers)


def call(token, path, body=None):
    send(token, path, body)
    reply = per_thread.connection.getresponse()
    text = reply.read()
    assert reply.status == (201 if body else 200), (path, reply.status, text[:300])
    return json.loads(text)


def timed(what, token, path, body=None):
    """Returns the reply, and how many seconds it took."""
    began = time.monotonic()
    reply = call(token, path, body)
    seconds = time.monotonic() - began
    print(f"{what} took {seconds:.3f} s")
    assert seconds < MOST_SECONDS
    return reply, seconds


def page(what, token, path):
    return timed(f"a page of {what}", token, f"{path}limit=200")[0]["items"]


def counts(**given):
    return {"open": 0, "cleared": 0, "replaced": 0, "acknowledged": 0, "outstanding": 0, **given}


def issue(customer):
    gauge = {"kind": "instrument", "customer": customer["id"], "description": "gauge"}
    call(tom, "/certificates", {**FIGURES, "subject": gauge, "standards": [standard], "contributions": []})


def begin_recall():
    failure = call(MANAGER, f"/standards/{standard}/checks", {"outcome": "failed"})
    assert failure["certificates_flagged"] == FLAGS
    return f"/recalls/{failure['id']}"


server = start()
try:
    tom = call(MANAGER, "/people", {"name": "Tom", "role": "technician"})["token"]
    customers = [call(MANAGER, "/people", {"name": f"Customer {n}", "role": "customer"}) for n in range(CUSTOMERS)]
    standard = call(MANAGER, "/standards", {"name": "block"})["id"]
    call(MANAGER, f"/standards/{standard}/outside-certificates", {**FIGURES, "lab": "NL", "number": "1", "uncertainty": 3})
    with ThreadPoolExecutor(16) as pool:
        for _ in pool.map(issue, customers * EACH):
            pass

    per_thread.connection = None  # It may have been idle for too long.
    recall = begin_recall()
    reviewed, review_seconds = timed("the review", MANAGER, f"{recall}/reviews", UPHOLD)
    assert reviewed == {"count": FLAGS}

    first, last = customers[0], customers[-1]
    assert page("recalls", MANAGER, "/recalls?")[0]["counts"] == counts(outstanding=FLAGS)
    assert page("a customer's recalls", last["token"], "/recalls?")[0]["counts"] == counts(outstanding=EACH)
    assert len(page("certificates", MANAGER, f"{recall}/certificates?")) == 200
    assert len(page("a customer's certificates", last["token"], f"{recall}/certificates?")) == min(EACH, 200)
    assert page("no matches", MANAGER, f"{recall}/certificates?status=outstanding&min_uncertainty=4&unit=um&") == []
    affected = page("customers", MANAGER, f"{recall}/customers?")
    assert affected == [{"id": it["id"], "name": it["name"], "counts": counts(outstanding=EACH)} for it in customers]

    path = f"{recall}/acknowledgements"
    timed("the manager's acknowledgement", MANAGER, path, {"subject": first["id"], "note": LONGEST, "expect": EACH})
    for customer in customers[1:]:
        assert call(customer["token"], path, {"expect": EACH}) == {"count": EACH}

    # Each kill comes later in its review, and the last is after the reply.
    interrupted = begin_recall()
    for share in [0.25, 0.5, 0.75, 1, None]:
        send(MANAGER, f"{interrupted}/reviews", UPHOLD)
        if share is None:
            assert per_thread.connection.getresponse().status == 201
        else:
            time.sleep(review_seconds * share)
        server.kill()
        server.wait()
        server = start()
        found = call(MANAGER, interrupted)["counts"]
        if found == counts(outstanding=FLAGS):
            interrupted = begin_recall()
        else:
            assert found == counts(open=FLAGS) and share is not None, found

    closed = call(MANAGER, recall)
    assert closed["is_closed"] and closed["counts"] == counts(acknowledged=FLAGS)
finally:
    server.kill()
