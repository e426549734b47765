#!/usr/bin/env python3
"""Drives the built server, for what a simulation can't show: real cores, sockets and files.

It runs in an empty folder, with the program's path in PROGRAM and a free port in PORT. To try a
larger lab by hand, set RESULTS, CORRECTIONS, REJECTIONS, HANDOVERS, OPEN_ORDERS and TESTS.
"""
import http.client
import json
import os
import secrets
import subprocess
import threading
import time
from concurrent.futures import ThreadPoolExecutor
from datetime import datetime, timezone

RESULTS = int(os.environ.get("RESULTS", 1000))
CORRECTIONS = int(os.environ.get("CORRECTIONS", 1000))
REJECTIONS = int(os.environ.get("REJECTIONS", 50))
HANDOVERS = int(os.environ.get("HANDOVERS", 300))
OPEN_ORDERS = int(os.environ.get("OPEN_ORDERS", 20))  # Each has 50 beside it that are done.
TESTS = int(os.environ.get("TESTS", 300))
WORKLIST_SECONDS = float(os.environ.get("WORKLIST_SECONDS", "inf"))
MANAGER = secrets.token_hex(16)
LONGEST_LINE = "\U0001F9EA" * 500
local = threading.local()


def start():
    server = subprocess.Popen(
        [os.environ["PROGRAM"]],
        env={**os.environ, "MANAGER_TOKEN": MANAGER},
        stdout=subprocess.PIPE,
        stderr=open("server.log", "a"),
    )
    assert server.stdout.readline(), "the server didn't start"
    local.connection = None
    return server


def send(token, method, path, body=None):
    if not getattr(local, "connection", None):
        local.connection = http.client.HTTPConnection("127.0.0.1", os.environ["PORT"], timeout=60)
    headers = {"authorization": f"Bearer {token}", "content-type": "application/json"}
    text = None if body is None else json.dumps(body, separators=(",", ":"))
    local.connection.request(method, path, text, headers)
    reply = local.connection.getresponse()
    return reply.status, json.loads(reply.read())


def post(token, path, body=None):
    status, reply = send(token, "POST", path, body)
    assert status in (200, 201), (path, status, reply)
    return reply


def get(token, path):
    status, reply = send(token, "GET", path)
    assert status == 200, (path, status, reply)
    return reply


def first_page(token, path):
    began = time.monotonic()
    items = get(token, path + ("&" if "?" in path else "?") + "limit=200")["items"]
    print(f"{time.monotonic() - began:.3f}s {path}")
    return items


def every_item(token, path):
    page = get(token, f"{path}?limit=200")
    yield from page["items"]
    while page["next"]:
        page = get(token, f"{path}?limit=200&from={page['next']}")
        yield from page["items"]


def at_once(work, items):
    with ThreadPoolExecutor(32) as pool:
        return list(pool.map(work, items))


def hire(name, role):
    return post(MANAGER, "/staff", {"name": name, "roles": [role]})["token"]


def log_sample(volume, tests=None):
    details = {"label": LONGEST_LINE, "volume_ml": volume, "collected_at": "2020-01-01T00:00:00Z"}
    return post(clerk, "/samples", {**details, "tests": tests})["id"]


def record_one(_):
    aliquot = post(ann, f"/samples/{large}/aliquots", {"volume_ml": 2, "test": test})["id"]
    part = post(ann, f"/aliquots/{aliquot}/aliquots", {"volume_ml": 1, "test": test})["id"]
    return post(ann, f"/runs/{run}/results", {"aliquot": part, "value": -1_000_000_000})["id"]


def worklist_page(token, query=""):
    began = time.monotonic()
    items = first_page(token, f"/orders{query}")
    assert time.monotonic() - began < WORKLIST_SECONDS, query
    return [(item["sample"], item["test"]) for item in items]


def release_in_one_run(name, samples):
    run = post(ann, "/runs", {"test": name})["id"]

    def record(sample):
        aliquot = post(ann, f"/samples/{sample}/aliquots", {"volume_ml": 1, "test": name})["id"]
        return post(ann, f"/runs/{run}/results", {"aliquot": aliquot, "value": 1})["id"]

    ids = at_once(record, samples)
    post(ann, f"/runs/{run}/close", {"blank": 0})
    at_once(lambda id: [post(reviewer, f"/results/{id}/approve") for reviewer in reviewers], ids)
    return run


server = start()
try:
    clerk, ann, bo = hire("cleo", "clerk"), hire("ann", "analyst"), hire("bo", "analyst")
    reviewers = [hire("rita", "reviewer"), hire("rex", "reviewer")]
    test = "t" * 40
    limits = {"blank_limit": 1_000_000_000, "holding_minutes": 100 * 366 * 24 * 60}
    post(MANAGER, "/tests", {"name": test, "unit": LONGEST_LINE, **limits})

    # A client's own clock has microseconds, and its request often arrives in the same millisecond.
    for _ in range(200):
        just_now = datetime.now(timezone.utc).isoformat()
        post(clerk, "/samples", {"volume_ml": 1, "collected_at": just_now})

    # 200 draws race for a sample that has enough for 33.
    small = log_sample(100)
    statuses = at_once(
        lambda token: send(token, "POST", f"/samples/{small}/aliquots", {"volume_ml": 3})[0],
        [ann, bo] * 100,
    )
    assert sorted(statuses) == [201] * 33 + [409] * 167, statuses

    # One large run, from the largest sample. Half of each aliquot is left waiting.
    large = log_sample(1_000_000)
    run = post(ann, "/runs", {"test": test})["id"]
    results = at_once(record_one, range(RESULTS))
    post(ann, f"/runs/{run}/close", {"blank": 1_000_000_000})
    for reviewer in reviewers:
        at_once(lambda id: post(reviewer, f"/results/{id}/approve"), results)

    server.kill()
    server.wait()
    server = start()
    assert get(clerk, f"/samples/{small}")["remaining_ml"] == 1
    assert get(clerk, f"/samples/{large}")["remaining_ml"] == 1_000_000 - 2 * RESULTS
    assert first_page(ann, "/results?status=in_review") == []
    for path in ["/deadlines", "/results", f"/runs/{run}/results", "/staff/ann/aliquots"]:
        assert len(first_page(ann, path)) == 200
    for part in ["report", "aliquots", "history"]:
        assert len(first_page(clerk, f"/samples/{large}/{part}")) == 200

    post(reviewers[0], f"/runs/{run}/void", {"reason": LONGEST_LINE})
    assert first_page(clerk, f"/samples/{large}/report") == []
    withdrawn = get(clerk, f"/samples/{large}/report")["withdrawn"]
    assert [item["id"] for item in withdrawn] == sorted(results)

    # One long chain, whose first results are each rejected at the greatest length.
    chained = log_sample(1)
    aliquot = post(ann, f"/samples/{chained}/aliquots", {"volume_ml": 1, "test": test})["id"]
    chain_run = post(ann, "/runs", {"test": test})["id"]
    latest = post(ann, f"/runs/{chain_run}/results", {"aliquot": aliquot, "value": 0})["id"]
    post(ann, f"/runs/{chain_run}/close", {"blank": 0})
    for value in range(1, CORRECTIONS + 1):
        if value <= REJECTIONS:
            post(reviewers[0], f"/results/{latest}/reject", {"reason": LONGEST_LINE})
        correction = {"value": value, "reason": LONGEST_LINE}
        latest = post(ann, f"/results/{latest}/correct", correction)["id"]

    # The largest body that a request may have, where none is wanted.
    assert send(reviewers[0], "POST", f"/results/{latest}/approve", "x" * 65_534)[0] == 400
    for reviewer in reviewers:
        post(reviewer, f"/results/{latest}/approve", {})

    shown = first_page(ann, "/results")[0]["earlier_rejections"]
    assert [rejection["value"] for rejection in shown] == list(range(REJECTIONS))
    assert [item["id"] for item in first_page(clerk, f"/samples/{chained}/report")] == [latest]
    status, reply = send(ann, "POST", f"/results/{latest}/correct", {"value": 0, "reason": "Back."})
    assert (status, reply["error"]) == (409, "was_rejected"), (status, reply)

    # The store ends a page early if its items are large, but the pages still have every row.
    chain = every_item(ann, f"/runs/{chain_run}/results")
    expected = [min(value, REJECTIONS) for value in range(CORRECTIONS + 1)]
    assert [len(item["earlier_rejections"]) for item in chain] == expected

    # A sample whose time is corrected again and again, and whose every retest is then rejected.
    redated = log_sample(1_000_000)
    for n in range(CORRECTIONS):
        moved = {"collected_at": f"{n % 2020:04}-01-01T00:00:00Z", "reason": LONGEST_LINE}
        post(clerk, f"/samples/{redated}/correct", moved)
    moved = {"collected_at": "2020-01-01T00:00:00Z", "reason": LONGEST_LINE}
    post(clerk, f"/samples/{redated}/correct", moved)

    retest_run, rejected = post(ann, "/runs", {"test": test})["id"], []
    for _ in range(REJECTIONS):
        aliquot = post(ann, f"/samples/{redated}/aliquots", {"volume_ml": 1, "test": test})["id"]
        retest = post(ann, f"/runs/{retest_run}/results", {"aliquot": aliquot, "value": 0})
        assert (retest["late"], retest["late_by_earlier_time"]) == (False, True)
        assert [rejection["result"] for rejection in retest["earlier_rejections"]] == rejected
        post(reviewers[0], f"/results/{retest['id']}/reject", {"reason": LONGEST_LINE})
        rejected.append(retest["id"])

    assert [item["id"] for item in every_item(ann, f"/runs/{retest_run}/results")] == rejected

    at_once(lambda _: post(MANAGER, "/staff/bo/token"), range(RESULTS))
    assert len(list(every_item(clerk, "/staff/bo/history"))) == RESULTS + 1

    # Each sample's last order stays open.
    names = [f"{n:x}" for n in range(TESTS)]
    at_once(lambda name: post(MANAGER, "/tests", {"name": name, "unit": "g", **limits}), names)
    ordered = sorted(at_once(lambda _: log_sample(100, names[:51]), range(OPEN_ORDERS)))
    runs = [release_in_one_run(name, ordered) for name in names[:50]]
    owed = [(sample, names[50]) for sample in ordered]
    for token, query in [(clerk, ""), (ann, ""), (ann, f"?test={names[50]}&stage=to_draw")]:
        assert worklist_page(token, query) == owed[:200]
    for query in ["?stage=exhausted", f"?test={names[0]}"]:
        assert worklist_page(ann, query) == []

    post(ann, f"/runs/{runs[0]}/void", {"reason": LONGEST_LINE})
    owed += [(sample, names[0]) for sample in ordered]
    assert [(item["sample"], item["test"]) for item in every_item(ann, "/orders")] == sorted(owed)

    # One sample with an order for every test.
    wide = log_sample(1, names)
    events = list(every_item(clerk, f"/samples/{wide}/history"))
    assert [event["what"]["test"] for event in events[1:]] == names
    assert [item["test"] for item in every_item(ann, f"/samples/{wide}/orders")] == sorted(names)
    assert get(clerk, f"/samples/{wide}/report")["outstanding"] == sorted(names)
    status, reply = send(clerk, "POST", f"/samples/{wide}/discard", {"reason": "Broken."})
    assert (status, reply["error"]) == (409, "tests_owed"), (status, reply)

    # An order on the largest sample, all of whose results are void.
    assert post(clerk, f"/samples/{large}/orders", {"test": test})["status"] == "open"
    assert worklist_page(ann, "?stage=drawn") == [(large, test)]
    post(clerk, f"/samples/{large}/orders/{test}/cancel", {"reason": LONGEST_LINE})

    # Two reviewers race to hand one run back and forth, with the longest notes.
    passed = post(ann, "/runs", {"test": test})["id"]

    def hand_over(n):
        body = {"to": ["ann", "bo"][n % 2], "note": LONGEST_LINE}
        status, reply = send(reviewers[n % 2], "POST", f"/runs/{passed}/handover", body)
        assert status == 200 or (status, reply["error"]) == (409, "already_analyst"), (status, reply)
        return status

    accepted = at_once(hand_over, range(HANDOVERS)).count(200)
    local.connection = None  # It may have been idle for long enough to be closed.
    shown = first_page(ann, "/runs")[0]
    holders = ["ann"] + [item["to"] for item in shown["handovers"]]
    assert [item["from"] for item in shown["handovers"]] + [shown["analyst"]] == holders
    assert len(shown["handovers"]) == accepted > 0
    assert len(list(every_item(ann, "/runs"))) == len(runs) + 4

    server.terminate()
    assert server.wait(30) == 0, "the server didn't stop cleanly"
finally:
    server.kill()
