#!/usr/bin/env python3
"""Tries the built server as its memory fills up with certificates. A standard that little work
relied on can still fail a check. PROGRAM and PORT name the server."""
import http.client
import json
import os
import subprocess
import threading
from concurrent.futures import ThreadPoolExecutor

MANAGER = "the-quality-managers-token"
SETTINGS = {"MANAGER_TOKENS": f"quinn:{MANAGER}", "STET_MEMORY": "24M"}
FIGURES = {"measurement": "1 um high", "unit": "um", "valid_until": "9999-12-31"}
per_thread = threading.local()


def send(token, method, path, body=None):
    if not hasattr(per_thread, "connection"):
        per_thread.connection = http.client.HTTPConnection("127.0.0.1", int(os.environ["PORT"]), timeout=120)
    headers = {"authorization": f"Bearer {token}", "content-type": "application/json"}
    per_thread.connection.request(method, path, body and json.dumps(body), headers)
    reply = per_thread.connection.getresponse()
    return reply.status, json.loads(reply.read() or "null")


def add(path, body):
    status, added = send(MANAGER, "POST", path, body)
    assert status == 201, (path, status, added)
    return added


def certified_standard():
    standard = add("/standards", {"name": "block"})["id"]
    add(f"/standards/{standard}/outside-certificates", {**FIGURES, "lab": "NL", "number": "1", "uncertainty": 3})
    return standard


def certify(standard):
    gauge = {"kind": "instrument", "customer": ann, "description": "gauge"}
    return send(tom, "POST", "/certificates", {**FIGURES, "subject": gauge, "standards": [standard], "contributions": []})[0]


with open("server.log", "w") as log:
    server = subprocess.Popen(os.environ["PROGRAM"], env={**os.environ, **SETTINGS}, stdout=subprocess.PIPE, stderr=log)
try:
    assert server.stdout.readline(), "the server didn't start"
    tom = add("/people", {"name": "Tom", "role": "technician"})["token"]
    ann = add("/people", {"name": "Ann", "role": "customer"})["id"]
    busy, spare = certified_standard(), certified_standard()
    assert certify(spare) == 201
    with ThreadPoolExecutor(8) as pool:
        assert set(pool.map(certify, [busy] * 45_000)) == {201}

    del per_thread.connection  # It may have been idle for too long.
    assert add(f"/standards/{spare}/checks", {"outcome": "failed"})["certificates_flagged"] == 1
    assert certify(spare) == 409
finally:
    server.kill()
