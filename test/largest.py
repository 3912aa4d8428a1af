#!/usr/bin/env python3
"""Takes the largest trial that the limits allow through the built server, and kills it midway."""
import shutil
import time
from concurrent.futures import ThreadPoolExecutor

from service import PASSAGE, PER_KIND, WORDS
from service import call, close, enter, finalize, invite, join, running, set_trial, stop, withdraw

CANDIDATES = 200


def timed(what, work):
    began = time.monotonic()
    result = work()
    print(f"{what}: {time.monotonic() - began:.2f} s", flush=True)
    return result


def sit(trial_id, number, code):
    """The first candidate is right. The rest spoil every word, a cell at a time, and add a page."""
    token = join(f"candidate{number}")
    copy = enter(token, code, f"Candidate {number}")["passage"]
    if number == 0:
        corrections = [{"position": 0, "length": len(copy), "cells": PASSAGE}]
    else:
        guess = chr(0x2801 + number % 8)
        corrections = [{"position": at, "cells": guess} for at in range(len(copy))]
        corrections.append({"position": len(copy), "length": 0, "cells": guess * 1000})
    call(f"/entries/{trial_id}/report", token, {"corrections": corrections})
    return token, copy


with running():
    examiner = join("examiner")
    trial_id = set_trial(examiner, passage=PASSAGE)["id"]
    codes = timed("inviting", lambda: [invite(examiner, trial_id) for _ in range(CANDIDATES)])
    with ThreadPoolExecutor(8) as pool:
        sat = timed("sitting", lambda: list(pool.map(lambda one: sit(trial_id, *one), enumerate(codes))))
    assert len({copy for _, copy in sat}) == CANDIDATES

# That server was killed while it was still comparing the reports.
killed_at = time.monotonic()
with running() as server:
    print(f"restarting: {time.monotonic() - killed_at:.2f} s", flush=True)
    review = timed("closing", lambda: close(examiner, trial_id))
    assert len(review["queries"]) == WORDS
    assert len(review["candidates"]) == CANDIDATES
    assert all("name" not in one for one in review["candidates"])
    stop(server)

shutil.copytree("data", "in_review")
shutil.copytree("data", "to_withdraw")

with running() as server:
    best, *others = timed("finalizing", lambda: finalize(examiner, review, "right"))["candidates"]
    assert best["name"] == "Candidate 0" and best["marks"]["score"] == 8 * PER_KIND
    assert all(one["marks"]["score"] < 0 for one in others)

    mistakes = call("/entries/" + trial_id, sat[0][0])["result"]["mistakes"]
    assert [one["outcome"] for one in mistakes] == ["repaired"] * (4 * PER_KIND)
    stop(server)

# The most work is to rule every word wrong, since each is then compared across all the reports.
with running("in_review") as server:
    final = timed("admitting every fault", lambda: finalize(examiner, review, "wrong"))
    *others, perfect = final["candidates"]
    assert perfect["name"] == "Candidate 0" and perfect["marks"] == best["marks"]
    assert all(one["marks"]["upheld_flags"] == WORDS for one in others)
    stop(server)

# A withdrawal answers with the whole view, which is largest in review.
with running("to_withdraw"):
    timed("withdrawing all but one", lambda: [
        withdraw(examiner, trial_id, code)["withdrawn"] for code in codes[1:]
    ])
    assert withdraw(examiner, trial_id, codes[1]) == {**review, "withdrawn": CANDIDATES - 1}
    final = timed("finalizing without them", lambda: finalize(examiner, review, "right"))
    assert final["candidates"] == [best]
