#!/usr/bin/env python3
"""Withdraws a code in a trial that was set before there were withdrawals.

old_data.zip is the data folder that the last build without them left. Eve had set one trial and
made two invitations. Ann had used one and sealed a perfect report.

It's run in an empty folder, with the program's path in PROGRAM and its address in URL.
"""
import json
import os
import subprocess
import urllib.error
import urllib.request
import zipfile
from pathlib import Path

UNUSED_CODE = "bc72a30adc59e61bafc5b4cc8475f3b6"


def call(path, token=None, body=None):
    headers = {"content-type": "application/json"}
    if token:
        headers["authorization"] = "Bearer " + token
    sent = None if body is None else json.dumps(body).encode()
    request = urllib.request.Request(os.environ["URL"] + path, sent, headers)
    try:
        with urllib.request.urlopen(request, timeout=60) as reply:
            return json.load(reply)
    except urllib.error.HTTPError as refusal:
        return json.load(refusal)


def counts(view):
    return [view[count] for count in ("invited", "entered", "reported", "withdrawn")]


with zipfile.ZipFile(Path(__file__).with_suffix(".zip")) as old:
    old.extractall("data")

settings = {**os.environ, "DATA": "data"}
server = subprocess.Popen([os.environ["PROGRAM"]], stdout=subprocess.PIPE, env=settings)
try:
    assert server.stdout.readline(), "the server didn't start"
    eve = call("/login", body={"name": "eve", "password": "a long password"})["token"]
    trial = "/trials/" + call("/trials", eve)["trials"][0]["id"]
    assert counts(call(trial, eve)) == [2, 1, 1, 0]
    assert call(trial + "/close", eve, {})["error"] == "reports_due"

    assert counts(call(trial + "/withdrawals", eve, {"code": UNUSED_CODE})) == [2, 1, 1, 1]
    assert call(trial + "/close", eve, {})["stage"] == "review"
    [ann] = call(trial + "/finalize", eve, {"rulings": []})["candidates"]
    assert ann["name"] == "Ann" and ann["marks"]["score"] == 8
finally:
    server.kill()
