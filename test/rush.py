#!/usr/bin/env python3
"""Has many candidates report on the longest passage just before closing, while one floods the server."""
import time
from concurrent.futures import ThreadPoolExecutor
from datetime import datetime, timezone

from service import PASSAGE, PER_KIND, call, enter, invite, join, refusal_of, running, set_trial

CANDIDATES = 60  # enough that some are still to be compared at the closing time
REPEATS = 100


def report(token, corrections):
    return refusal_of(f"/entries/{trial_id}/report", token, {"corrections": corrections}) or "sealed"


with running():
    examiner, rival = join("examiner"), join("rival")
    candidates = [join(f"candidate{number}") for number in range(CANDIDATES)]

    closes_at = time.time() + 15
    closing_time = datetime.fromtimestamp(closes_at, timezone.utc).isoformat()
    trial_id = set_trial(examiner, closing_time, passage=PASSAGE)["id"]
    for token in [rival] + candidates:
        enter(token, invite(examiner, trial_id))

    perfect = [{"position": 0, "length": len(PASSAGE), "cells": PASSAGE}]
    with ThreadPoolExecutor(REPEATS + CANDIDATES) as pool:
        time.sleep(max(0, closes_at - 6 - time.time()))
        flood = pool.map(lambda _: report(rival, []), range(REPEATS))
        time.sleep(1)
        outcomes = list(pool.map(lambda token: report(token, perfect), candidates))
    assert outcomes == ["sealed"] * CANDIDATES, outcomes
    assert sorted(flood) == ["already_sealed"] * (REPEATS - 1) + ["sealed"]

    while (review := call("/trials/" + trial_id, examiner))["stage"] == "open":
        assert time.time() < closes_at + 120, "the trial didn't close"
        time.sleep(0.5)
    scores = [one["marks"]["score"] for one in review["candidates"]]
    assert scores == [8 * PER_KIND] * CANDIDATES + [0], scores
