"""Runs the built server and calls it, for the scripts in this folder."""
import contextlib
import http.client
import json
import os
import shutil
import subprocess
import threading
import time
from concurrent.futures import ThreadPoolExecutor

PEOPLE = 100_000  # the most that a roster may have
DEPARTMENTS, LOCATIONS = 200, 50  # in `staff`
TOKEN = "admin-token-0123456789"


class Server:
    def __init__(self, port_offset=0):
        self.port = int(os.environ["PORT"]) + port_offset

    @contextlib.contextmanager
    def on(self, data):
        """Runs the server on a new data folder."""
        self.data = data
        self.start()
        try:
            yield
        finally:
            self.kill()
            shutil.rmtree(data)

    def start(self):
        self.thread = threading.local()  # Each thread keeps its connection.
        settings = {"ADMIN_TOKENS": f"admin:{TOKEN}", "DATA": self.data, "PORT": str(self.port)}
        with open("server.log", "a") as log:
            self.process = subprocess.Popen(
                [os.environ["PROGRAM"]],
                env={**os.environ, **settings},
                stdout=subprocess.DEVNULL,
                stderr=log,
            )
        deadline = time.monotonic() + 120
        while self.process.poll() is None and time.monotonic() < deadline:
            try:
                return self.call("GET", "/healthz")
            except OSError:
                time.sleep(0.1)
        self.kill()
        raise SystemExit("the server didn't start: " + open("server.log").read()[-2000:])

    def kill(self):
        self.process.kill()
        self.process.wait()

    def restart(self):
        self.kill()
        self.start()

    def call(self, method, path, body=None, status=200):
        headers = {"authorization": f"Bearer {TOKEN}", "content-type": "application/json"}
        connection = getattr(self.thread, "connection", None)
        if connection is None or time.monotonic() > self.thread.used_at + 1:
            connection = http.client.HTTPConnection("127.0.0.1", self.port, timeout=300)
        data = None if body is None else json.dumps(body).encode()
        connection.request(method, path, data, headers)
        reply = connection.getresponse()
        text = reply.read()
        self.thread.connection, self.thread.used_at = connection, time.monotonic()
        assert reply.status == status, (method, path, reply.status, text[:300])
        return json.loads(text) if text.startswith(b"{") else None

    def define(self, group, rules, percent, hours=72):
        policy = {"rules": rules, "handover_hours": hours, "max_removal_percent": percent}
        self.call("PUT", f"/groups/{group}", policy, status=201)

    def submit(self, people):
        """Returns the changes to each group."""
        return self.call("PUT", "/roster", {"people": people})["groups"]

    def confirm(self, changes):
        return self.call("POST", f"/groups/{changes['group']}/holds/{changes['hold']}/confirm")

    def size(self, group):
        return len(self.call("GET", f"/groups/{group}/members")["members"])


def person(id, department="Sales", location="Oslo", level=1):
    return {"id": id, "department": department, "location": location, "level": level}


def at_once(count, call, items):
    """Returns `call(item)` for each item, with this many running at a time."""
    with ThreadPoolExecutor(count) as pool:
        return list(pool.map(call, items))


@contextlib.contextmanager
def promptly(what, seconds=30):
    began = time.monotonic()
    yield
    took = time.monotonic() - began
    print(f"{what}: {took:.1f} s", flush=True)
    assert took < seconds, (what, took)


def staff(count, id_size, label_size):
    """Returns people who are spread evenly over every pair of a department and a location."""
    def label(n):
        return f"{n:0{label_size}}"

    return [
        person(f"{n:0{id_size}}", label(n % DEPARTMENTS), label(n // DEPARTMENTS % LOCATIONS))
        for n in range(count)
    ]
