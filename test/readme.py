#!/usr/bin/env python3
"""Runs the example in README.md, and expects just the output that's shown there."""
import os
import re
import shutil
import subprocess
import sys
from pathlib import Path

from service import running

if not (shutil.which("curl") and shutil.which("jq")):
    Path(os.environ["SKIP_FILE"]).write_text("README.md's example needs curl and jq")
    sys.exit(0)

readme = (Path(__file__).parent.parent / "README.md").read_text()


def blocks(language):
    return "".join(re.findall(rf"^```{language}\n(.*?)^```$", readme, re.MULTILINE | re.DOTALL))


with running():
    commands = blocks("sh").replace("http://127.0.0.1:8080", os.environ["URL"])
    printed = subprocess.check_output(["sh", "-ec", commands], text=True, timeout=60)
    assert printed and printed == blocks("text"), printed
