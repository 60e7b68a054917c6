#!/usr/bin/env python3
"""Tries the built server at size: the largest requests, an amendment after many corrections, a deep
chain, and one failed check that withdraws a pass and flags everything. It also times a customer's
lookups of another's certificates. Pass a number of certificates to try more."""
import sys
import time
from concurrent.futures import ThreadPoolExecutor

from serving import MANAGER, Server, job, longest, of_customer

CERTIFICATES = int(sys.argv[1]) if len(sys.argv) > 1 else 20_000
DEPTH = 1_000
CORRECTIONS = 100
NAME = longest(200)
UNIT = "u" * 40
OUTSIDE = {"lab": NAME, "number": NAME, "measurement": longest(4000), "unit": UNIT, "uncertainty": "1000000"}


def every_item(path):
    page = {"next": ""}
    while page["next"] is not None:
        page = server.call(MANAGER, f"{path}?limit=200&from={page['next']}")
        yield from page["items"]


def seconds_to_list_nothing(token, subject):
    began = time.monotonic()
    assert server.call(token, f"/certificates?subject={subject}") == {"items": [], "next": None}
    return time.monotonic() - began


def correct_many_times(reference):
    latest = reference["certificate"]
    for _ in range(CORRECTIONS):
        latest = server.record_outside(reference["standard"], **OUTSIDE, corrects=latest)
    return latest


def work(subject, standards):
    return {**job(subject, standards), "unit": UNIT}


def of_standard(standard):
    return {"kind": "standard", "standard": standard}


with Server() as server:
    tom = server.add_person(NAME, "technician")["token"]
    acme = server.add_person("Acme", "customer")
    gauge = of_customer(acme)

    # The largest certificate, and a full page of them.
    largest = work({**gauge, "description": NAME}, [server.certified_standard(NAME, **OUTSIDE) for _ in range(50)])
    largest["measurement"] = longest(4000)
    largest["contributions"] = [{"source": NAME, "uncertainty": "99999999.999999999"}] * 100
    assert server.call(tom, "/certificates", largest, 422)["error"] == "too_large"
    largest["contributions"] = [{"source": NAME, "uncertainty": "500000"}] * 56
    largest["contributions"] += [{"source": NAME, "uncertainty": 0}] * 44
    for _ in range(200):
        assert server.call(tom, "/certificates", largest)["uncertainty"] == "8000000"
    expanded = [item["expanded_uncertainty"] for item in every_item("/certificates")]
    assert expanded == ["2000000"] * 50 + ["16000000"] * 200

    # The largest amendment, after each certificate that it cites has been corrected many times.
    original = server.call(tom, "/certificates", largest)
    with ThreadPoolExecutor(16) as pool:
        corrected = list(pool.map(correct_many_times, original["standards"]))
    began = time.monotonic()
    amendment = server.call(tom, "/certificates", {**largest, "corrects": original["id"]})
    print(f"amended past {50 * CORRECTIONS} corrections in {time.monotonic() - began:.2f} s")
    assert [reference["certificate"] for reference in amendment["standards"]] == corrected

    # A deep chain, with much work on its first link.
    chain = [server.certified_standard(NAME, **OUTSIDE)]
    for _ in range(DEPTH):
        chain.append(server.add_standard(NAME))
        server.call(tom, "/certificates", work(of_standard(chain[-1]), [chain[-2]]))
    circle = work(of_standard(chain[0]), [chain[-1]])
    assert server.call(tom, "/certificates", circle, 409)["error"] == "circular_chain"
    distant = server.call(tom, "/certificates", work(gauge, [chain[-1]]))
    with ThreadPoolExecutor(16) as pool:
        for _ in pool.map(lambda _: server.call(tom, "/certificates", work(gauge, [chain[1]]))["id"], range(CERTIFICATES)):
            pass

    # The wait doesn't tell Bolt how much work Acme has. A busy machine only adds time, so this takes
    # the quickest of many tries.
    bolt = server.add_person("Bolt", "customer")["token"]
    waits = [[seconds_to_list_nothing(bolt, subject) for subject in (acme["id"], "0" * 32)] for _ in range(200)]
    for_acme, for_nobody = map(min, zip(*waits))
    print(f"Bolt waited {for_acme * 1000:.2f} ms for Acme's id, and {for_nobody * 1000:.2f} ms for nobody's")
    assert for_acme < 2 * for_nobody

    mistake = server.call(MANAGER, f"/standards/{chain[0]}/checks", {"outcome": "passed"})["id"]
    server.call(tom, "/certificates", {**work(gauge, [chain[-1]]), "corrects": distant["id"]})
    began = time.monotonic()
    failure = server.fail_check(chain[0], note=longest(2000), withdraws=mistake)
    print(f"flagged {failure['certificates_flagged']} certificates in {time.monotonic() - began:.2f} s")
    assert failure["certificates_flagged"] == DEPTH + 2 + CERTIFICATES

    # The flags are really on the disk.
    server.kill_and_restart()
    assert sum(1 for _ in every_item("/open-flags")) == failure["certificates_flagged"]
    assert server.call(acme["token"], f"/certificates/{distant['id']}")["is_flagged"]
    review = {"decision": "upheld", "reason": longest(2000)}
    server.call(MANAGER, f"/certificates/{distant['id']}/flags/{failure['id']}/review", review)

    server.process.terminate()
    assert server.process.wait(30) == 0, "the server didn't stop cleanly"
