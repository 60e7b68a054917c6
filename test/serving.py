"""Starts the built server and talks to it, for the scripts beside this file. PROGRAM and PORT name
the server. This has no #! line, so that `stet test --scripts` doesn't run it."""
import http.client
import json
import os
import subprocess
import threading
import time

MANAGER = "the-quality-managers-token"
FIGURES = {"measurement": "1 um high", "unit": "um", "valid_until": "9999-12-31"}
MOST_IDLE_SECONDS = 10  # The server closes a connection that's idle for long.


def longest(size):
    return "\x01" * size  # JSON takes six bytes for each of these.


def of_customer(customer):
    return {"kind": "instrument", "customer": customer["id"], "description": "gauge"}


def job(subject, standards):
    """Returns the body of a request for a certificate."""
    return {**FIGURES, "subject": subject, "standards": standards, "contributions": []}


class Server:
    """Runs for as long as its `with` block, and gives each thread a connection of its own."""

    def __init__(self, **settings):
        self.settings = {**os.environ, "MANAGER_TOKENS": f"quinn:{MANAGER}", **settings}

    def __enter__(self):
        self._start()
        return self

    def __exit__(self, *_):
        self.process.kill()

    def _start(self):
        self._per_thread = threading.local()
        with open("server.log", "a") as log:
            self.process = subprocess.Popen(os.environ["PROGRAM"], env=self.settings, stdout=subprocess.PIPE, stderr=log)
        assert self.process.stdout.readline(), "the server didn't start"

    def kill_and_restart(self):
        self.process.kill()
        self.process.wait()
        self._start()

    def _connection(self):
        mine = self._per_thread
        if not hasattr(mine, "connection"):
            mine.connection = http.client.HTTPConnection("127.0.0.1", int(os.environ["PORT"]), timeout=120)
        elif time.monotonic() - mine.last_used > MOST_IDLE_SECONDS:
            mine.connection.close()  # The next request opens it again.
        mine.last_used = time.monotonic()
        return mine.connection

    def send(self, token, path, body=None, method=None):
        """Sends a request, and returns its connection without waiting for the reply. It's a POST
        if it has a body, and otherwise a GET."""
        connection = self._connection()
        headers = {"authorization": f"Bearer {token}", "content-type": "application/json"}
        connection.request(method or ("POST" if body else "GET"), path, body and json.dumps(body), headers)
        return connection

    def ask(self, token, path, body=None, method=None):
        """Returns the reply's status and body, whatever they are."""
        try:
            reply = self.send(token, path, body, method).getresponse()
            return reply.status, json.loads(reply.read() or "null")
        except ConnectionError:
            self._connection().close()
            raise

    def call(self, token, path, body=None, expect=None):
        """Returns the reply's body. Its status has to be `expect`, or else that of success."""
        status, reply = self.ask(token, path, body)
        assert status == (expect or (201 if body else 200)), (path, status, str(reply)[:300])
        return reply

    def add_person(self, name, role):
        """Returns their `id`, `name` and `token`."""
        return self.call(MANAGER, "/people", {"name": name, "role": role})

    def add_standard(self, name="block"):
        return self.call(MANAGER, "/standards", {"name": name})["id"]

    def record_outside(self, standard, **fields):
        body = {**FIGURES, "lab": "NL", "number": "1", "uncertainty": 3, **fields}
        return self.call(MANAGER, f"/standards/{standard}/outside-certificates", body)["id"]

    def certified_standard(self, name="block", **fields):
        """Returns the id of a new standard, whose outside certificate has these fields."""
        standard = self.add_standard(name)
        self.record_outside(standard, **fields)
        return standard

    def fail_check(self, standard, **fields):
        return self.call(MANAGER, f"/standards/{standard}/checks", {"outcome": "failed", **fields})
