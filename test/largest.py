#!/usr/bin/env python3
"""Tries the built server at size: the largest requests, an amendment after many corrections, a deep
chain, and one failed check that withdraws a pass and flags everything. It also times a customer's
lookups of another's certificates. PROGRAM and PORT name the server. Pass a number of certificates
to try more."""
import http.client
import json
import os
import subprocess
import sys
import threading
import time
from concurrent.futures import ThreadPoolExecutor

CERTIFICATES = int(sys.argv[1]) if len(sys.argv) > 1 else 20_000
DEPTH = 1_000
CORRECTIONS = 100
MANAGER = "the-quality-managers-token"
per_thread = threading.local()


def start():
    per_thread.connection = None
    settings = {**os.environ, "MANAGER_TOKENS": f"quinn:{MANAGER}"}
    with open("server.log", "a") as log:
        server = subprocess.Popen(os.environ["PROGRAM"], env=settings, stdout=subprocess.PIPE, stderr=log)
    assert server.stdout.readline(), "the server didn't start"
    return server


def call(token, path, body=None, expect=None):
    if not getattr(per_thread, "connection", None):
        per_thread.connection = http.client.HTTPConnection("127.0.0.1", int(os.environ["PORT"]), timeout=120)
    headers = {"authorization": f"Bearer {token}", "content-type": "application/json"}
    per_thread.connection.request("POST" if body else "GET", path, body and json.dumps(body), headers)
    reply = per_thread.connection.getresponse()
    text = reply.read()
    assert reply.status == (expect or (201 if body else 200)), (path, reply.status, text[:300])
    return json.loads(text)


def every_item(path):
    page = {"next": ""}
    while page["next"] is not None:
        page = call(MANAGER, f"{path}?limit=200&from={page['next']}")
        yield from page["items"]


def seconds_to_list_nothing(token, subject):
    began = time.monotonic()
    assert call(token, f"/certificates?subject={subject}") == {"items": [], "next": None}
    return time.monotonic() - began


def longest(size):
    return "\x01" * size  # JSON takes six bytes for each of these.


def add_standard():
    return call(MANAGER, "/standards", {"name": longest(200)})["id"]


def figures(measurement="1 um high"):
    return {"measurement": measurement, "unit": "u" * 40, "valid_until": "9999-12-31"}


def record_outside(standard, corrects=None):
    outside = {"lab": longest(200), "number": longest(200), "uncertainty": "1000000", "corrects": corrects}
    return call(MANAGER, f"/standards/{standard}/outside-certificates", {**figures(longest(4000)), **outside})["id"]


def correct_many_times(reference):
    latest = reference["certificate"]
    for _ in range(CORRECTIONS):
        latest = record_outside(reference["standard"], latest)
    return latest


def certified_standard():
    standard = add_standard()
    record_outside(standard)
    return standard


def job(subject, standards):
    return {**figures(), "subject": subject, "standards": standards, "contributions": []}


def of_standard(standard):
    return {"kind": "standard", "standard": standard}


server = start()
try:
    tom = call(MANAGER, "/people", {"name": longest(200), "role": "technician"})["token"]
    ann = call(MANAGER, "/people", {"name": "Ann", "role": "customer"})
    gauge = {"kind": "instrument", "customer": ann["id"], "description": "gauge"}

    # The largest certificate, and a full page of them.
    largest = job({**gauge, "description": longest(200)}, [certified_standard() for _ in range(50)])
    largest["measurement"] = longest(4000)
    largest["contributions"] = [{"source": longest(200), "uncertainty": "99999999.999999999"}] * 100
    assert call(tom, "/certificates", largest, 422)["error"] == "too_large"
    largest["contributions"] = [{"source": longest(200), "uncertainty": "500000"}] * 56
    largest["contributions"] += [{"source": longest(200), "uncertainty": 0}] * 44
    for _ in range(200):
        assert call(tom, "/certificates", largest)["uncertainty"] == "8000000"
    expanded = [item["expanded_uncertainty"] for item in every_item("/certificates")]
    assert expanded == ["2000000"] * 50 + ["16000000"] * 200

    # The largest amendment, after each certificate that it cites has been corrected many times.
    original = call(tom, "/certificates", largest)
    with ThreadPoolExecutor(16) as pool:
        corrected = list(pool.map(correct_many_times, original["standards"]))
    per_thread.connection = None  # It may have been idle for too long.
    began = time.monotonic()
    amendment = call(tom, "/certificates", {**largest, "corrects": original["id"]})
    print(f"amended past {50 * CORRECTIONS} corrections in {time.monotonic() - began:.2f} s")
    assert [reference["certificate"] for reference in amendment["standards"]] == corrected

    # A deep chain, with much work on its first link.
    chain = [certified_standard()]
    for _ in range(DEPTH):
        chain.append(add_standard())
        call(tom, "/certificates", job(of_standard(chain[-1]), [chain[-2]]))
    circle = job(of_standard(chain[0]), [chain[-1]])
    assert call(tom, "/certificates", circle, 409)["error"] == "circular_chain"
    distant = call(tom, "/certificates", job(gauge, [chain[-1]]))
    with ThreadPoolExecutor(16) as pool:
        for _ in pool.map(lambda _: call(tom, "/certificates", job(gauge, [chain[1]]))["id"], range(CERTIFICATES)):
            pass

    per_thread.connection = None  # It may have been idle for too long.

    # The wait doesn't tell Bo how much work Ann has. A busy machine only adds time, so this takes
    # the quickest of many tries.
    bo = call(MANAGER, "/people", {"name": "Bo", "role": "customer"})["token"]
    waits = [[seconds_to_list_nothing(bo, subject) for subject in (ann["id"], "0" * 32)] for _ in range(200)]
    for_ann, for_nobody = map(min, zip(*waits))
    print(f"Bo waited {for_ann * 1000:.2f} ms for Ann's id, and {for_nobody * 1000:.2f} ms for nobody's")
    assert for_ann < 2 * for_nobody

    checks = f"/standards/{chain[0]}/checks"
    mistake = call(MANAGER, checks, {"outcome": "passed"})["id"]
    call(tom, "/certificates", {**job(gauge, [chain[-1]]), "corrects": distant["id"]})
    began = time.monotonic()
    failure = call(MANAGER, checks, {"outcome": "failed", "note": longest(2000), "withdraws": mistake})
    print(f"flagged {failure['certificates_flagged']} certificates in {time.monotonic() - began:.2f} s")
    assert failure["certificates_flagged"] == DEPTH + 2 + CERTIFICATES

    # The flags are really on the disk.
    server.kill()
    server.wait()
    server = start()
    assert sum(1 for _ in every_item("/open-flags")) == failure["certificates_flagged"]
    assert call(ann["token"], f"/certificates/{distant['id']}")["is_flagged"]
    review = {"decision": "upheld", "reason": longest(2000)}
    call(MANAGER, f"/certificates/{distant['id']}/flags/{failure['id']}/review", review)

    server.terminate()
    assert server.wait(30) == 0, "the server didn't stop cleanly"
finally:
    server.kill()
