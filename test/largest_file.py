#!/usr/bin/env python3
"""Takes files of 5,000 cells through the built server, with as many pages and queries as can be.

It's run in an empty folder, with the program's path in PROGRAM and its address in URL.
"""
import json
import os
import subprocess
import time
import urllib.error
import urllib.request

INVITED = 200
PER_KIND = 100
KEY = "a-long-examiner-key"
MAX_REPORT = 1 << 20
FILES = {
    "most pages": "\r\n\f" * 3801 + "E R\r\n\f" * 300,
    "most words": "E R\r\n\f" * 1249 + "E RD\r\n\f",
}


def fetch(path, token=None, body=None):
    headers = {"content-type": "application/json"}
    if token:
        headers["authorization"] = "Bearer " + token
    sent = None if body is None else json.dumps(body).encode()
    request = urllib.request.Request(os.environ["URL"] + path, sent, headers)
    began = time.monotonic()
    with urllib.request.urlopen(request, timeout=60) as reply:
        text = reply.read().decode()
    route = path.split("/")[1] + "/" + "".join(path.split("/")[3:])
    slowest[route] = max(slowest.get(route, 0), round(time.monotonic() - began, 2))
    return text


def call(path, token=None, body=None):
    return json.loads(fetch(path, token, body))


def join(name):
    return call("/join", body={"name": name, "password": "a long password"})["token"]


def set_trial(file):
    terms = {
        "title": "The largest file",
        "brf": file,
        "width": 10,
        "mistakes_per_kind": PER_KIND,
        "examiner_key": KEY,
        "closes_at": "2999-01-01T00:00:00Z",
    }
    view = call("/trials", examiner, terms)
    assert view["brf"] == file and len(view["passage"]) == 5000
    return view["id"]


def invite(trial_id):
    return call(f"/trials/{trial_id}/invitations", examiner, {})["code"]


def pages_of(file):
    """Each page of these files has one line."""
    return file.split("\r\n\f")[:-1]


def padded(file):
    """The true text, and then as many empty pages as a request can hold."""
    return {"brf": file + "\f" * ((MAX_REPORT - len(json.dumps({"brf": file}))) // 2)}


def spoiled(copy):
    """Changes every cell and line end, one place at a time."""
    corrections = [
        {"page": page + 1, "line": 1, "cell": cell + 1, "brf": "="}
        for page, line in enumerate(pages_of(copy))
        for cell in range(len(line) + 1)
    ]
    return {"corrections": corrections[:-1]}


def places_to_query(file, spoiled_copies):
    """Every word is flagged, unless a mistake was planted on its only cell."""
    pages = pages_of(file)
    places = [(page + 1, 1, cell) for page, line in enumerate(pages) if line for cell in (1, 3)]
    if not pages[0]:
        places.insert(0, (1, 1, 1))  # the empty pages before the first word

    # Only the last word has no space, so only it can be one cell. Changing a mistake there is a
    # failed repair, which counts only if it reads as someone's flag does. A doubled cell's doesn't.
    if pages[-1] == "E R":
        endings = [pages_of(copy)[-1] for copy in spoiled_copies]
        alike = [line for line in endings if not line.endswith("RR")]
        if len(alike) < 2 or not any(line.endswith("R") for line in alike):
            places.pop()
    return places


def close(trial_id):
    """Tries until the reports have been compared, which goes on after they're sealed."""
    give_up_at = time.monotonic() + 600
    while True:
        try:
            return call(f"/trials/{trial_id}/close", examiner, {})
        except urllib.error.HTTPError as refusal:
            assert json.load(refusal)["error"] == "still_marking" and time.monotonic() < give_up_at


def run(file):
    crowded = set_trial(file)
    for _ in range(INVITED):
        invite(crowded)

    trial_id = set_trial(file)
    copies = []
    for token in candidates:
        call("/entries", token, {"code": invite(trial_id), "name": "A Candidate"})
        copy = fetch(f"/entries/{trial_id}/copy", token)
        assert len(pages_of(copy)) == len(pages_of(file))
        report = padded(file) if token == candidates[0] else spoiled(copy)
        call(f"/entries/{trial_id}/report", token, report)
        copies.append(copy)

    queries = close(trial_id)["queries"]
    places = [(query["page"], query["line"], query["cell"]) for query in queries]
    assert places == places_to_query(file, copies[1:])

    rulings = [{"position": query["position"], "original": "right"} for query in queries]
    call(f"/trials/{trial_id}/finalize", examiner, {"rulings": rulings})
    view = call(f"/entries/{trial_id}", candidates[0])
    assert view["result"]["marks"]["score"] == 8 * PER_KIND

    pages = pages_of(view["brf"])
    for one in view["result"]["mistakes"]:
        before = sum(len(line) + 1 for line in pages[: one["page"] - 1])
        assert one["position"] == before + one["cell"] - 1


settings = {**os.environ, "EXAMINER_KEY": KEY}
server = subprocess.Popen([os.environ["PROGRAM"]], stdout=subprocess.PIPE, env=settings)
try:
    assert server.stdout.readline(), "the server didn't start"
    slowest = {}  # seconds, by route
    examiner = join("examiner")
    candidates = [join(f"candidate{number}") for number in range(4)]
    for name, file in FILES.items():
        slowest.clear()
        run(file)
        print(name, slowest, flush=True)
finally:
    server.kill()
