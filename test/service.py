"""How the scripts in this folder start the built server and call it.

Each script is run in an empty folder, with the program's path in PROGRAM and its address in URL.
This file has no #! line, so it isn't run as one.
"""
import json
import os
import subprocess
import time
import urllib.error
import urllib.request
from contextlib import contextmanager

KEY = "a-long-examiner-key"
PASSWORD = "a long password"

# The largest passage, with as many words as can fit, and as many mistakes as are allowed.
WORDS = 2500
PASSAGE = "".join("⠑⠗⠙⠓⠎"[i % 5] + "\u2800" for i in range(WORDS))
PER_KIND = 100

slowest = {}  # the seconds that each route's slowest call has taken


class Refused(Exception):
    def __init__(self, body):
        super().__init__(body)
        self.error = body["error"]


@contextmanager
def running(data="data", key=KEY):
    """Runs the server on the folder `data`, and kills it afterward, unless it has been stopped."""
    settings = {**os.environ, "EXAMINER_KEY": key, "DATA": data}
    server = subprocess.Popen([os.environ["PROGRAM"]], stdout=subprocess.PIPE, env=settings)
    try:
        assert server.stdout.readline(), "the server didn't start"
        yield server
    finally:
        server.kill()
        server.wait()


def stop(server):
    server.terminate()
    assert server.wait(timeout=30) == 0


def fetch(path, token=None, body=None):
    """Returns the reply's text, or raises Refused. It's a POST if there's a body."""
    headers = {"content-type": "application/json"}
    if token:
        headers["authorization"] = "Bearer " + token
    sent = None if body is None else json.dumps(body).encode()
    request = urllib.request.Request(os.environ["URL"] + path, sent, headers)
    began = time.monotonic()
    try:
        with urllib.request.urlopen(request, timeout=60) as reply:
            text = reply.read().decode()
    except urllib.error.HTTPError as refusal:
        raise Refused(json.load(refusal)) from None
    route = path.split("/")[1] + "/" + "".join(path.split("/")[3:])
    slowest[route] = max(slowest.get(route, 0), round(time.monotonic() - began, 2))
    return text


def call(path, token=None, body=None):
    return json.loads(fetch(path, token, body))


def refusal_of(path, token, body):
    """Returns the error that the request is refused with, or None if it's accepted."""
    try:
        fetch(path, token, body)
    except Refused as refusal:
        return refusal.error


def join(name):
    return call("/join", body={"name": name, "password": PASSWORD})["token"]


def set_trial(examiner, closes_at="2999-01-01T00:00:00Z", **source):
    """`source` is a `passage`, or a `brf` and its `width`."""
    terms = {"title": "A trial", "mistakes_per_kind": PER_KIND, "closes_at": closes_at}
    return call("/trials", examiner, {**terms, **source, "examiner_key": KEY})


def invite(examiner, trial_id):
    return call(f"/trials/{trial_id}/invitations", examiner, {})["code"]


def enter(candidate, code, name="A Candidate"):
    return call("/entries", candidate, {"code": code, "name": name})


def withdraw(examiner, trial_id, code):
    return call(f"/trials/{trial_id}/withdrawals", examiner, {"code": code})


def close(examiner, trial_id):
    """Tries until the reports have been compared, which goes on after they're sealed."""
    give_up_at = time.monotonic() + 600
    while True:
        try:
            return call(f"/trials/{trial_id}/close", examiner, {})
        except Refused as refusal:
            assert refusal.error == "still_marking" and time.monotonic() < give_up_at


def finalize(examiner, review, ruling):
    """Gives the same ruling on every query in the examiner's view."""
    rulings = [{"position": query["position"], "original": ruling} for query in review["queries"]]
    return call(f"/trials/{review['id']}/finalize", examiner, {"rulings": rulings})
