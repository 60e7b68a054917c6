#!/usr/bin/env python3
"""Fills the built server's memory with certificates. For as long as it has room to issue them, a
manager can stop bad work: fail a standard that little relied on, uphold its flag, or revoke a
token. PROGRAM and PORT name the server."""
import http.client
import json
import os
import subprocess
import threading
from concurrent.futures import ThreadPoolExecutor

MANAGER = "the-quality-managers-token"
SETTINGS = {"MANAGER_TOKENS": f"quinn:{MANAGER}", "STET_MEMORY": "24M"}
BATCH = 2_000
MOST_BATCHES = 50
FIGURES = {"measurement": "1 um high", "unit": "um", "valid_until": "9999-12-31"}
per_thread = threading.local()


def send(token, method, path, body=None):
    if not hasattr(per_thread, "connection"):
        per_thread.connection = http.client.HTTPConnection("127.0.0.1", int(os.environ["PORT"]), timeout=120)
    headers = {"authorization": f"Bearer {token}", "content-type": "application/json"}
    try:
        per_thread.connection.request(method, path, body and json.dumps(body), headers)
        reply = per_thread.connection.getresponse()
        return reply.status, json.loads(reply.read() or "null")
    except ConnectionError:
        per_thread.connection.close()  # The next request opens it again.
        raise


def add(path, body):
    status, added = send(MANAGER, "POST", path, body)
    assert status == 201, (path, status, added)
    return added


def certified_standard():
    standard = add("/standards", {"name": "block"})["id"]
    add(f"/standards/{standard}/outside-certificates", {**FIGURES, "lab": "NL", "number": "1", "uncertainty": 3})
    return standard


def issue(standard):
    gauge = {"kind": "instrument", "customer": ann, "description": "gauge"}
    return send(tom, "POST", "/certificates", {**FIGURES, "subject": gauge, "standards": [standard], "contributions": []})


def has_room_for_a_batch(pool, standard):
    try:
        refusals = [(status, reply) for status, reply in pool.map(issue, [standard] * BATCH) if status != 201]
    except ConnectionError:  # At its limit, the server's library may close a connection.
        return False

    # A write that runs out of memory while it's being saved gets 500 unsure.
    for status, reply in refusals:
        assert status in (503, 507) or (status, reply["error"]) == (500, "unsure"), (status, reply)
    return not refusals


def spare_work():
    """Returns a standard, the one certificate that relied on it, and a technician."""
    standard = certified_standard()
    status, certificate = issue(standard)
    assert status == 201
    return standard, certificate["id"], add("/people", {"name": "Tess", "role": "technician"})["id"]


def stop_bad_work(standard, certificate, technician):
    """Returns the first step that the server wouldn't take, or None."""
    try:
        status, check = send(MANAGER, "POST", f"/standards/{standard}/checks", {"outcome": "failed"})
        if status != 201:
            return "the failed check", status, check
        assert check["certificates_flagged"] == 1

        review = {"decision": "upheld", "reason": "It had drifted."}
        status, reply = send(MANAGER, "POST", f"/certificates/{certificate}/flags/{check['id']}/review", review)
        if status != 201:
            return "the review", status, reply

        status, reply = send(MANAGER, "DELETE", f"/people/{technician}/token")
        return None if status == 204 else ("revoking a token", status, reply)
    except ConnectionError as error:
        return "a lost connection", error


with open("server.log", "w") as log:
    server = subprocess.Popen(os.environ["PROGRAM"], env={**os.environ, **SETTINGS}, stdout=subprocess.PIPE, stderr=log)
try:
    assert server.stdout.readline(), "the server didn't start"
    tom = add("/people", {"name": "Tom", "role": "technician"})["token"]
    ann = add("/people", {"name": "Ann", "role": "customer"})["id"]
    busy, spares = certified_standard(), [spare_work() for _ in range(MOST_BATCHES)]
    batches, refusal = 0, None
    with ThreadPoolExecutor(8) as pool:
        while has_room_for_a_batch(pool, busy):
            assert refusal is None, f"refused at {batches * BATCH} certificates, and then issued more: {refusal}"
            refusal = pool.submit(stop_bad_work, *spares[batches]).result()
            batches += 1

    print(f"full after {batches * BATCH} certificates")
    assert batches >= 10 and server.poll() is None
finally:
    server.kill()
