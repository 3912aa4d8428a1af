#!/usr/bin/env python3
"""Takes the largest trial that the limits allow through the built server, and kills it midway.

It's run in an empty folder, with the program's path in PROGRAM and its address in URL.
"""
import json
import os
import shutil
import subprocess
import time
import urllib.error
import urllib.request
from concurrent.futures import ThreadPoolExecutor

CANDIDATES = 200
PER_KIND = 100
KEY = "a-long-examiner-key"
WORDS = 2500
PASSAGE = "".join("⠑⠗⠙⠓⠎"[i % 5] + "\u2800" for i in range(WORDS))  # as many words as can fit


def start(data="data"):
    settings = {**os.environ, "EXAMINER_KEY": KEY, "DATA": data}
    server = subprocess.Popen([os.environ["PROGRAM"]], stdout=subprocess.PIPE, env=settings)
    assert server.stdout.readline(), "the server didn't start"
    return server


def call(path, token=None, body=None):
    headers = {"content-type": "application/json"}
    if token:
        headers["authorization"] = "Bearer " + token
    sent = None if body is None else json.dumps(body).encode()
    request = urllib.request.Request(os.environ["URL"] + path, sent, headers)
    with urllib.request.urlopen(request, timeout=60) as reply:
        return json.load(reply)


def timed(what, work):
    began = time.monotonic()
    result = work()
    print(f"{what}: {time.monotonic() - began:.2f} s", flush=True)
    return result


def join(name):
    return call("/join", body={"name": name, "password": "a long password"})["token"]


def sit(trial_id, number, code):
    """The first candidate is right. The rest spoil every word, a cell at a time, and add a page."""
    token = join(f"candidate{number}")
    copy = call("/entries", token, {"code": code, "name": f"Candidate {number}"})["passage"]
    if number == 0:
        corrections = [{"position": 0, "length": len(copy), "cells": PASSAGE}]
    else:
        guess = chr(0x2801 + number % 8)
        corrections = [{"position": at, "cells": guess} for at in range(len(copy))]
        corrections.append({"position": len(copy), "length": 0, "cells": guess * 1000})
    call(f"/entries/{trial_id}/report", token, {"corrections": corrections})
    return token, copy


def close(trial):
    """Tries until the reports have been compared, which goes on after they're sealed."""
    give_up_at = time.monotonic() + 600
    while True:
        try:
            return call(trial + "/close", examiner, {})
        except urllib.error.HTTPError as refusal:
            assert json.load(refusal)["error"] == "still_marking" and time.monotonic() < give_up_at


def withdraw(code):
    return call(trial + "/withdrawals", examiner, {"code": code})


def finalize(ruling):
    rulings = [{"position": query["position"], "original": ruling} for query in review["queries"]]
    return call(trial + "/finalize", examiner, {"rulings": rulings})


server = start()
try:
    examiner = join("examiner")
    terms = {
        "title": "The largest trial",
        "passage": PASSAGE,
        "mistakes_per_kind": PER_KIND,
        "examiner_key": KEY,
        "closes_at": "2999-01-01T00:00:00Z",
    }
    trial_id = call("/trials", examiner, terms)["id"]
    trial = "/trials/" + trial_id
    codes = timed("inviting", lambda: [
        call(trial + "/invitations", examiner, {})["code"] for _ in range(CANDIDATES)
    ])
    with ThreadPoolExecutor(8) as pool:
        sat = timed("sitting", lambda: list(pool.map(lambda one: sit(trial_id, *one), enumerate(codes))))
    assert len({copy for _, copy in sat}) == CANDIDATES

    server.kill()
    server.wait()
    server = timed("restarting", start)

    review = timed("closing", lambda: close(trial))
    assert len(review["queries"]) == WORDS
    assert len(review["candidates"]) == CANDIDATES
    assert all("name" not in one for one in review["candidates"])

    server.terminate()
    assert server.wait(timeout=30) == 0
    shutil.copytree("data", "in_review")
    shutil.copytree("data", "to_withdraw")
    server = start()

    final = timed("finalizing", lambda: finalize("right"))
    best, *others = final["candidates"]
    assert best["name"] == "Candidate 0" and best["marks"]["score"] == 8 * PER_KIND
    assert all(one["marks"]["score"] < 0 for one in others)

    mistakes = call("/entries/" + trial_id, sat[0][0])["result"]["mistakes"]
    assert [one["outcome"] for one in mistakes] == ["repaired"] * (4 * PER_KIND)

    server.terminate()
    assert server.wait(timeout=30) == 0

    # The most work is to rule every word wrong, since each is then compared across all the reports.
    server = start("in_review")
    *others, perfect = timed("admitting every fault", lambda: finalize("wrong"))["candidates"]
    assert perfect["name"] == "Candidate 0" and perfect["marks"] == best["marks"]
    assert all(one["marks"]["upheld_flags"] == WORDS for one in others)

    server.terminate()
    assert server.wait(timeout=30) == 0

    # A withdrawal answers with the whole view, which is largest in review.
    server = start("to_withdraw")
    timed("withdrawing all but one", lambda: [withdraw(code)["withdrawn"] for code in codes[1:]])
    assert withdraw(codes[1]) == {**review, "withdrawn": CANDIDATES - 1}
    assert timed("finalizing without them", lambda: finalize("right"))["candidates"] == [best]
finally:
    server.kill()
