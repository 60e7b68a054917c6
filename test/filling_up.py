#!/usr/bin/env python3
"""Fills the built server's memory with certificates. For as long as it has room to issue them, a
manager can stop bad work: fail a standard that little relied on, uphold its flag, or revoke a
token."""
from concurrent.futures import ThreadPoolExecutor

from serving import MANAGER, Server, job, of_customer

BATCH = 2_000
MOST_BATCHES = 50


def issue(standard):
    return server.ask(tom, "/certificates", job(of_customer(acme), [standard]))


def has_room_for_a_batch(pool, standard):
    try:
        refusals = [(status, reply) for status, reply in pool.map(issue, [standard] * BATCH) if status != 201]
    except ConnectionError:  # At its limit, the server's library may close a connection.
        return False

    # A write that runs out of memory while it's being saved gets 500 unsure.
    for status, reply in refusals:
        assert status in (503, 507) or (status, reply["error"]) == (500, "unsure"), (status, reply)
    return not refusals


def spare_work():
    """Returns a standard, the one certificate that relied on it, and a technician."""
    standard = server.certified_standard()
    status, certificate = issue(standard)
    assert status == 201
    return standard, certificate["id"], server.add_person("Tess", "technician")["id"]


def stop_bad_work(standard, certificate, technician):
    """Returns the first step that the server wouldn't take, or None."""
    try:
        status, check = server.ask(MANAGER, f"/standards/{standard}/checks", {"outcome": "failed"})
        if status != 201:
            return "the failed check", status, check
        assert check["certificates_flagged"] == 1

        review = {"decision": "upheld", "reason": "It had drifted."}
        status, reply = server.ask(MANAGER, f"/certificates/{certificate}/flags/{check['id']}/review", review)
        if status != 201:
            return "the review", status, reply

        status, reply = server.ask(MANAGER, f"/people/{technician}/token", method="DELETE")
        return None if status == 204 else ("revoking a token", status, reply)
    except ConnectionError as error:
        return "a lost connection", error


with Server(STET_MEMORY="24M") as server:
    tom = server.add_person("Tom", "technician")["token"]
    acme = server.add_person("Acme", "customer")
    busy, spares = server.certified_standard(), [spare_work() for _ in range(MOST_BATCHES)]
    batches, refusal = 0, None
    with ThreadPoolExecutor(8) as pool:
        while has_room_for_a_batch(pool, busy):
            assert refusal is None, f"refused at {batches * BATCH} certificates, and then issued more: {refusal}"
            refusal = pool.submit(stop_bad_work, *spares[batches]).result()
            batches += 1

    print(f"full after {batches * BATCH} certificates")
    assert batches >= 10 and server.process.poll() is None
