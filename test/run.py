#!/usr/bin/env python3
"""Drives the built server, for what a simulation can't show: real cores, sockets and files.

It runs in an empty folder, with the program's path in PROGRAM and a free port in PORT. To try a
larger lab by hand, set RESULTS, CORRECTIONS, REJECTIONS, HANDOVERS, OPEN_ORDERS and TESTS.
"""
import http.client
import json
import os
import secrets
import subprocess
import threading
import time
from concurrent.futures import ThreadPoolExecutor
from datetime import datetime, timezone

RESULTS = int(os.environ.get("RESULTS", 1000))
CORRECTIONS = int(os.environ.get("CORRECTIONS", 1000))
REJECTIONS = int(os.environ.get("REJECTIONS", 50))
HANDOVERS = int(os.environ.get("HANDOVERS", 300))
OPEN_ORDERS = int(os.environ.get("OPEN_ORDERS", 20))  # Each has 50 beside it that are done.
TESTS = int(os.environ.get("TESTS", 300))
WORKLIST_SECONDS = float(os.environ.get("WORKLIST_SECONDS", "inf"))
LONGEST_LINE = "\U0001F9EA" * 500
LONGEST_NAME = "t" * 40
LARGEST_VOLUME = 1_000_000
LARGEST_READING = 1_000_000_000


class Server:
    """The built program, with one connection to it for each thread."""

    def __init__(self):
        self.manager_token = secrets.token_hex(16)
        self.start()

    def start(self):
        self.process = subprocess.Popen(
            [os.environ["PROGRAM"]],
            env={**os.environ, "MANAGER_TOKEN": self.manager_token},
            stdout=subprocess.PIPE,
            stderr=open("server.log", "a"),
        )
        assert self.process.stdout.readline(), "the server didn't start"
        self.drop_connections()

    def kill_and_restart(self):
        self.process.kill()
        self.process.wait()
        self.start()

    def drop_connections(self):
        self.local = threading.local()

    def connection(self):
        if not hasattr(self.local, "connection"):
            port = os.environ["PORT"]
            self.local.connection = http.client.HTTPConnection("127.0.0.1", port, timeout=60)
        return self.local.connection


class Client:
    """Someone who's signed in."""

    def __init__(self, server, token):
        self.server = server
        self.headers = {"authorization": f"Bearer {token}", "content-type": "application/json"}

    def send(self, method, path, body=None):
        connection = self.server.connection()
        text = None if body is None else json.dumps(body, separators=(",", ":"))
        connection.request(method, path, text, self.headers)
        reply = connection.getresponse()
        return reply.status, json.loads(reply.read())

    def post(self, path, body=None):
        status, reply = self.send("POST", path, body)
        assert status in (200, 201), (path, status, reply)
        return reply

    def expect_conflict(self, code, path, body):
        status, reply = self.send("POST", path, body)
        assert (status, reply.get("error")) == (409, code), (path, status, reply)

    def get(self, path):
        status, reply = self.send("GET", path)
        assert status == 200, (path, status, reply)
        return reply

    def first_page(self, path):
        began = time.monotonic()
        items = self.get(path + ("&" if "?" in path else "?") + "limit=200")["items"]
        print(f"{time.monotonic() - began:.3f}s {path}")
        return items

    def worklist_page(self, query=""):
        began = time.monotonic()
        items = self.first_page(f"/orders{query}")
        assert time.monotonic() - began < WORKLIST_SECONDS, query
        return [(item["sample"], item["test"]) for item in items]

    def every_item(self, path):
        page = self.get(f"{path}?limit=200")
        yield from page["items"]
        while page["next"]:
            page = self.get(f"{path}?limit=200&from={page['next']}")
            yield from page["items"]


class Lab:
    """The staff and their usual steps. Ann does the bench work, by default for LONGEST_NAME."""

    def __init__(self, server):
        self.server = server
        self.manager = Client(server, server.manager_token)
        self.cleo = self.hire("cleo", "clerk")
        self.ann, self.bo = self.hire("ann", "analyst"), self.hire("bo", "analyst")
        self.rita, self.rex = self.hire("rita", "reviewer"), self.hire("rex", "reviewer")
        self.reviewers = [self.rita, self.rex]
        self.runs = []  # every run that has been opened, oldest first
        self.define_test(LONGEST_NAME, unit=LONGEST_LINE)

    def hire(self, name, role):
        hired = self.manager.post("/staff", {"name": name, "roles": [role]})
        return Client(self.server, hired["token"])

    def define_test(self, name, unit="g"):
        limits = {"blank_limit": LARGEST_READING, "holding_minutes": 100 * 366 * 24 * 60}
        self.manager.post("/tests", {"name": name, "unit": unit, **limits})

    def log_sample(self, volume, tests=None):
        body = {"label": LONGEST_LINE, "volume_ml": volume, "collected_at": "2020-01-01T00:00:00Z"}
        return self.cleo.post("/samples", {**body, "tests": tests})["id"]

    def draw(self, container_path, volume, test=LONGEST_NAME):
        body = {"volume_ml": volume, "test": test}
        return self.ann.post(f"{container_path}/aliquots", body)["id"]

    def open_run(self, test=LONGEST_NAME):
        run = self.ann.post("/runs", {"test": test})["id"]
        self.runs.append(run)
        return run

    def record(self, run, aliquot, value):
        return self.ann.post(f"/runs/{run}/results", {"aliquot": aliquot, "value": value})

    def reject(self, result):
        self.rita.post(f"/results/{result}/reject", {"reason": LONGEST_LINE})

    def release_in_one_run(self, test, samples):
        run = self.open_run(test)

        def record(sample):
            return self.record(run, self.draw(f"/samples/{sample}", 1, test), 1)["id"]

        ids = at_once(record, samples)
        self.ann.post(f"/runs/{run}/close", {"blank": 0})
        at_once(lambda id: [one.post(f"/results/{id}/approve") for one in self.reviewers], ids)
        return run


def at_once(work, items):
    with ThreadPoolExecutor(32) as pool:
        return list(pool.map(work, items))


def samples_collected_just_now(lab):
    """A client's clock has microseconds, and its request often arrives in the same millisecond."""
    for _ in range(200):
        just_now = datetime.now(timezone.utc).isoformat()
        lab.cleo.post("/samples", {"volume_ml": 1, "collected_at": just_now})


def racing_draws(lab):
    """200 draws race for a sample that has enough for 33, and those outlast a kill."""
    sample = lab.log_sample(100)
    statuses = at_once(
        lambda analyst: analyst.send("POST", f"/samples/{sample}/aliquots", {"volume_ml": 3})[0],
        [lab.ann, lab.bo] * 100,
    )
    assert sorted(statuses) == [201] * 33 + [409] * 167, statuses

    lab.server.kill_and_restart()
    assert lab.cleo.get(f"/samples/{sample}")["remaining_ml"] == 1


def one_large_run(lab):
    """A run from the largest sample is released, outlasts a kill, and is voided.

    Half of each aliquot is left waiting. Returns the sample.
    """
    sample, run = lab.log_sample(LARGEST_VOLUME), lab.open_run()

    def record_one(_):
        aliquot = lab.draw(f"/samples/{sample}", 2)
        return lab.record(run, lab.draw(f"/aliquots/{aliquot}", 1), -LARGEST_READING)["id"]

    results = at_once(record_one, range(RESULTS))
    lab.ann.post(f"/runs/{run}/close", {"blank": LARGEST_READING})
    for reviewer in lab.reviewers:
        at_once(lambda id: reviewer.post(f"/results/{id}/approve"), results)

    lab.server.kill_and_restart()
    assert lab.cleo.get(f"/samples/{sample}")["remaining_ml"] == LARGEST_VOLUME - 2 * RESULTS
    assert lab.ann.first_page("/results?status=in_review") == []
    for path in ["/deadlines", "/results", f"/runs/{run}/results", "/staff/ann/aliquots"]:
        assert len(lab.ann.first_page(path)) == 200
    for part in ["report", "aliquots", "history"]:
        assert len(lab.cleo.first_page(f"/samples/{sample}/{part}")) == 200

    lab.rita.post(f"/runs/{run}/void", {"reason": LONGEST_LINE})
    assert lab.cleo.first_page(f"/samples/{sample}/report") == []
    withdrawn = lab.cleo.get(f"/samples/{sample}/report")["withdrawn"]
    assert [item["id"] for item in withdrawn] == sorted(results)
    return sample


def one_long_chain(lab):
    """A result is corrected again and again, and its first values are rejected at length."""
    sample, run = lab.log_sample(1), lab.open_run()
    latest = lab.record(run, lab.draw(f"/samples/{sample}", 1), 0)["id"]
    lab.ann.post(f"/runs/{run}/close", {"blank": 0})
    for value in range(1, CORRECTIONS + 1):
        if value <= REJECTIONS:
            lab.reject(latest)
        correction = {"value": value, "reason": LONGEST_LINE}
        latest = lab.ann.post(f"/results/{latest}/correct", correction)["id"]

    # The largest body that a request may have, where none is wanted.
    assert lab.rita.send("POST", f"/results/{latest}/approve", "x" * 65_534)[0] == 400
    for reviewer in lab.reviewers:
        reviewer.post(f"/results/{latest}/approve", {})

    shown = lab.ann.first_page("/results")[0]["earlier_rejections"]
    assert [rejection["value"] for rejection in shown] == list(range(REJECTIONS))
    assert [item["id"] for item in lab.cleo.first_page(f"/samples/{sample}/report")] == [latest]
    back = {"value": 0, "reason": "Back."}
    lab.ann.expect_conflict("was_rejected", f"/results/{latest}/correct", back)

    # The store ends a page early if its items are large, but the pages still have every row.
    chain = lab.ann.every_item(f"/runs/{run}/results")
    expected = [min(value, REJECTIONS) for value in range(CORRECTIONS + 1)]
    assert [len(item["earlier_rejections"]) for item in chain] == expected


def many_times_and_retests(lab):
    """A sample's time is corrected again and again, and then its every retest is rejected."""
    sample = lab.log_sample(LARGEST_VOLUME)
    for year in [n % 2020 for n in range(CORRECTIONS)] + [2020]:
        moved = {"collected_at": f"{year:04}-01-01T00:00:00Z", "reason": LONGEST_LINE}
        lab.cleo.post(f"/samples/{sample}/correct", moved)

    run, rejected = lab.open_run(), []
    for _ in range(REJECTIONS):
        retest = lab.record(run, lab.draw(f"/samples/{sample}", 1), 0)
        assert (retest["late"], retest["late_by_earlier_time"]) == (False, True)
        assert [rejection["result"] for rejection in retest["earlier_rejections"]] == rejected
        lab.reject(retest["id"])
        rejected.append(retest["id"])

    assert [item["id"] for item in lab.ann.every_item(f"/runs/{run}/results")] == rejected


def one_long_staff_history(lab):
    """Someone's token is replaced many times at once."""
    lab.hire("cy", "analyst")
    at_once(lambda _: lab.manager.post("/staff/cy/token"), range(RESULTS))
    assert len(list(lab.cleo.every_item("/staff/cy/history"))) == RESULTS + 1


def define_many_tests(lab):
    names = [f"{n:x}" for n in range(TESTS)]
    at_once(lab.define_test, names)
    return names


def a_long_worklist(lab, tests):
    """Many samples have 50 done orders and one open. It needs a lab that has no other open ones."""
    done, left = tests[:50], tests[50]
    samples = sorted(at_once(lambda _: lab.log_sample(100, done + [left]), range(OPEN_ORDERS)))
    runs = [lab.release_in_one_run(test, samples) for test in done]
    owed = [(sample, left) for sample in samples]
    for client, query in [(lab.cleo, ""), (lab.ann, ""), (lab.ann, f"?test={left}&stage=to_draw")]:
        assert client.worklist_page(query) == owed[:200]
    for query in ["?stage=exhausted", f"?test={done[0]}"]:
        assert lab.ann.worklist_page(query) == []

    lab.ann.post(f"/runs/{runs[0]}/void", {"reason": LONGEST_LINE})
    owed += [(sample, done[0]) for sample in samples]
    listed = [(item["sample"], item["test"]) for item in lab.ann.every_item("/orders")]
    assert listed == sorted(owed)


def an_order_for_every_test(lab, tests):
    """One sample has all these tests ordered as it's logged."""
    path = f"/samples/{lab.log_sample(1, tests)}"
    events = list(lab.cleo.every_item(f"{path}/history"))
    assert [event["what"]["test"] for event in events[1:]] == tests
    assert [item["test"] for item in lab.ann.every_item(f"{path}/orders")] == sorted(tests)
    assert lab.cleo.get(f"{path}/report")["outstanding"] == sorted(tests)
    lab.cleo.expect_conflict("tests_owed", f"{path}/discard", {"reason": "Broken."})


def an_order_after_many_void_results(lab, sample):
    """The sample has many results, all void, and many aliquots that are still waiting."""
    assert lab.cleo.post(f"/samples/{sample}/orders", {"test": LONGEST_NAME})["status"] == "open"
    assert lab.ann.worklist_page("?stage=drawn") == [(sample, LONGEST_NAME)]
    lab.cleo.post(f"/samples/{sample}/orders/{LONGEST_NAME}/cancel", {"reason": LONGEST_LINE})


def racing_handovers(lab):
    """Two reviewers race to hand one run back and forth, with the longest notes."""
    run = lab.open_run()

    def hand_over(n):
        body = {"to": ["ann", "bo"][n % 2], "note": LONGEST_LINE}
        status, reply = lab.reviewers[n % 2].send("POST", f"/runs/{run}/handover", body)
        assert status == 200 or (status, reply["error"]) == (409, "already_analyst"), reply
        return status

    accepted = at_once(hand_over, range(HANDOVERS)).count(200)
    lab.server.drop_connections()  # This thread's may have been idle for long enough to be closed.
    shown = lab.ann.first_page("/runs")[0]
    holders = ["ann"] + [item["to"] for item in shown["handovers"]]
    assert [item["from"] for item in shown["handovers"]] + [shown["analyst"]] == holders
    assert len(shown["handovers"]) == accepted > 0

    # So large a run may end its page early, but the pages still have every run.
    assert [item["id"] for item in lab.ann.every_item("/runs")] == lab.runs[::-1]


def main():
    server = Server()
    try:
        # The scenes share one lab, so that the later ones run on a large one.
        lab = Lab(server)
        samples_collected_just_now(lab)
        racing_draws(lab)
        large_sample = one_large_run(lab)
        one_long_chain(lab)
        many_times_and_retests(lab)
        one_long_staff_history(lab)
        tests = define_many_tests(lab)
        a_long_worklist(lab, tests)
        an_order_for_every_test(lab, tests)
        an_order_after_many_void_results(lab, large_sample)
        racing_handovers(lab)

        server.process.terminate()
        assert server.process.wait(30) == 0, "the server didn't stop cleanly"
    finally:
        server.process.kill()


if __name__ == "__main__":
    main()
