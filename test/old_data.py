#!/usr/bin/env python3
"""Withdraws a code in a trial that was set before there were withdrawals.

old_data.zip is the data folder that the last build without them left. Eve had set one trial and
made two invitations. Ann had used one and sealed a perfect report.
"""
import zipfile
from pathlib import Path

from service import PASSWORD, call, finalize, refusal_of, running, withdraw

UNUSED_CODE = "bc72a30adc59e61bafc5b4cc8475f3b6"


def counts(view):
    return [view[count] for count in ("invited", "entered", "reported", "withdrawn")]


with zipfile.ZipFile(Path(__file__).with_suffix(".zip")) as old:
    old.extractall("data")

with running(key=""):
    eve = call("/login", body={"name": "eve", "password": PASSWORD})["token"]
    trial_id = call("/trials", eve)["trials"][0]["id"]
    assert counts(call(f"/trials/{trial_id}", eve)) == [2, 1, 1, 0]
    assert refusal_of(f"/trials/{trial_id}/close", eve, {}) == "reports_due"

    assert counts(withdraw(eve, trial_id, UNUSED_CODE)) == [2, 1, 1, 1]
    review = call(f"/trials/{trial_id}/close", eve, {})
    assert review["stage"] == "review" and review["queries"] == []
    [ann] = finalize(eve, review, "right")["candidates"]
    assert ann["name"] == "Ann" and ann["marks"]["score"] == 8
