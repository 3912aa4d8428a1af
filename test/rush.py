#!/usr/bin/env python3
"""Has many candidates report on the longest passage just before closing, while one floods the server.

It's run in an empty folder, with the program's path in PROGRAM and its address in URL.
"""
import json
import os
import subprocess
import time
import urllib.error
import urllib.request
from concurrent.futures import ThreadPoolExecutor
from datetime import datetime, timezone

CANDIDATES = 60  # enough that some are still to be compared at the closing time
REPEATS = 100
PER_KIND = 100
KEY = "a-long-examiner-key"
SETTINGS = {**os.environ, "EXAMINER_KEY": KEY}
PASSAGE = "".join("⠑⠗⠙⠓⠎"[i % 5] + "\u2800" for i in range(2500))


def call(path, token=None, body=None):
    """Returns the reply's body, even if it's a refusal."""
    headers = {"content-type": "application/json"}
    if token:
        headers["authorization"] = "Bearer " + token
    sent = None if body is None else json.dumps(body).encode()
    request = urllib.request.Request(os.environ["URL"] + path, sent, headers)
    try:
        with urllib.request.urlopen(request, timeout=60) as reply:
            return json.load(reply)
    except urllib.error.HTTPError as refusal:
        return json.load(refusal)


def join(name):
    return call("/join", body={"name": name, "password": "a long password"})["token"]


def report(token, corrections):
    reply = call(f"/entries/{trial_id}/report", token, {"corrections": corrections})
    return reply.get("error", "sealed")


server = subprocess.Popen([os.environ["PROGRAM"]], stdout=subprocess.PIPE, env=SETTINGS)
try:
    assert server.stdout.readline(), "the server didn't start"
    examiner, rival = join("examiner"), join("rival")
    candidates = [join(f"candidate{number}") for number in range(CANDIDATES)]

    closes_at = time.time() + 15
    terms = {
        "title": "A rush",
        "passage": PASSAGE,
        "mistakes_per_kind": PER_KIND,
        "examiner_key": KEY,
        "closes_at": datetime.fromtimestamp(closes_at, timezone.utc).isoformat(),
    }
    trial_id = call("/trials", examiner, terms)["id"]
    for token in [rival] + candidates:
        code = call(f"/trials/{trial_id}/invitations", examiner, {})["code"]
        call("/entries", token, {"code": code, "name": "A Candidate"})

    perfect = [{"position": 0, "length": len(PASSAGE), "cells": PASSAGE}]
    with ThreadPoolExecutor(REPEATS + CANDIDATES) as pool:
        time.sleep(max(0, closes_at - 6 - time.time()))
        flood = pool.map(lambda _: report(rival, []), range(REPEATS))
        time.sleep(1)
        outcomes = list(pool.map(lambda token: report(token, perfect), candidates))
    assert outcomes == ["sealed"] * CANDIDATES, outcomes
    assert sorted(flood) == ["already_sealed"] * (REPEATS - 1) + ["sealed"]

    while (review := call("/trials/" + trial_id, examiner))["stage"] == "open":
        assert time.time() < closes_at + 120, "the trial didn't close"
        time.sleep(0.5)
    scores = [one["marks"]["score"] for one in review["candidates"]]
    assert scores == [8 * PER_KIND] * CANDIDATES + [0], scores
finally:
    server.kill()
