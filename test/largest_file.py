#!/usr/bin/env python3
"""Takes files of 5,000 cells through the built server, with as many pages and queries as can be."""
import json

from service import PER_KIND
from service import call, close, enter, fetch, finalize, invite, join, running, set_trial, slowest

INVITED = 200
MAX_REPORT = 1 << 20
FILES = {
    "most pages": "\r\n\f" * 3801 + "E R\r\n\f" * 300,
    "most words": "E R\r\n\f" * 1249 + "E RD\r\n\f",
}


def set_file_trial(file):
    view = set_trial(examiner, brf=file, width=10)
    assert view["brf"] == file and len(view["passage"]) == 5000
    return view["id"]


def pages_of(file):
    """Each page of these files has one line."""
    return file.split("\r\n\f")[:-1]


def padded(file):
    """The true text, and then as many empty pages as a request can hold."""
    return {"brf": file + "\f" * ((MAX_REPORT - len(json.dumps({"brf": file}))) // 2)}


def spoiled(copy):
    """Changes every cell and line end, one place at a time."""
    corrections = [
        {"page": page + 1, "line": 1, "cell": cell + 1, "brf": "="}
        for page, line in enumerate(pages_of(copy))
        for cell in range(len(line) + 1)
    ]
    return {"corrections": corrections[:-1]}


def places_to_query(file, spoiled_copies):
    """Every word is flagged, unless a mistake was planted on its only cell."""
    pages = pages_of(file)
    places = [(page + 1, 1, cell) for page, line in enumerate(pages) if line for cell in (1, 3)]
    if not pages[0]:
        places.insert(0, (1, 1, 1))  # the empty pages before the first word

    # Only the last word has no space, so only it can be one cell. Changing a mistake there is a
    # failed repair, which counts only if it reads as someone's flag does. A doubled cell's doesn't.
    if pages[-1] == "E R":
        endings = [pages_of(copy)[-1] for copy in spoiled_copies]
        alike = [line for line in endings if not line.endswith("RR")]
        if len(alike) < 2 or not any(line.endswith("R") for line in alike):
            places.pop()
    return places


def run(file):
    crowded = set_file_trial(file)
    for _ in range(INVITED):
        invite(examiner, crowded)

    trial_id = set_file_trial(file)
    copies = []
    for token in candidates:
        enter(token, invite(examiner, trial_id))
        copy = fetch(f"/entries/{trial_id}/copy", token)
        assert len(pages_of(copy)) == len(pages_of(file))
        report = padded(file) if token == candidates[0] else spoiled(copy)
        call(f"/entries/{trial_id}/report", token, report)
        copies.append(copy)

    review = close(examiner, trial_id)
    places = [(query["page"], query["line"], query["cell"]) for query in review["queries"]]
    assert places == places_to_query(file, copies[1:])

    finalize(examiner, review, "right")
    view = call(f"/entries/{trial_id}", candidates[0])
    assert view["result"]["marks"]["score"] == 8 * PER_KIND

    pages = pages_of(view["brf"])
    for one in view["result"]["mistakes"]:
        before = sum(len(line) + 1 for line in pages[: one["page"] - 1])
        assert one["position"] == before + one["cell"] - 1


with running():
    examiner = join("examiner")
    candidates = [join(f"candidate{number}") for number in range(4)]
    for name, file in FILES.items():
        slowest.clear()
        run(file)
        print(name, slowest, flush=True)
