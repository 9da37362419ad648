#!/usr/bin/env python3
"""Runs README.md's examples in order, as a reader would, with PROGRAM in place of a new build.

Usage: PROGRAM=... PORT=... readme.py
"""
import json
import os
import pathlib
import re
import shutil
import subprocess
import sys
import tempfile

README = (pathlib.Path(__file__).parent.parent / "README.md").read_text()
EXAMPLES = "".join(re.findall(r"^```sh\n(.*?)^```", README, re.M | re.S))

# `start` leaves the server's id in $server, so that a failure needn't leave it running.
PREAMBLE = """
set -e
trap 'kill $server 2>/dev/null || true' EXIT
stet() { mkdir tmp; ln -s "$PROGRAM" tmp/main; }
"""


def run_examples():
    script = PREAMBLE + EXAMPLES.replace(":8080", ":$PORT")
    settings = {name: value for name, value in os.environ.items() if name not in ["DATA", "HOST"]}
    with tempfile.TemporaryDirectory() as folder:
        return subprocess.check_output(["bash", "-c", script], cwd=folder, env=settings, text=True)


def main():
    # A request has to succeed, unless a comment gives its status.
    expected = [refusal or "2xx" for refusal in re.findall(r"^api \$.*?(?:# (\d{3}).*)?$", EXAMPLES, re.M)]
    replies = re.findall(r"^(\{.*\})? (\d{3})$", run_examples(), re.M)
    assert ["2xx" if status[0] == "2" else status for _, status in replies] == expected, replies

    restored = json.loads(replies[-1][0])
    assert restored["stage"] == "final", restored
    assert [duty["driver"]["name"] for duty in restored["duties"]] == ["bob", "bob"], restored


if not all(shutil.which(tool) for tool in ["bash", "curl", "jq"]):
    pathlib.Path(os.environ["SKIP_FILE"]).write_text("the examples need bash, curl and jq")
    sys.exit()
main()
