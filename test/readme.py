#!/usr/bin/env python3
"""Runs the example in README.md, and compares the plan that it prints with the one that's shown.

The program is already built, so this skips that line, and uses PROGRAM and PORT.
"""
import json
import os
import pathlib
import re
import shutil
import subprocess
import sys

if not (shutil.which("curl") and shutil.which("jq")):
    pathlib.Path(os.environ["SKIP_FILE"]).write_text("the example needs curl and jq")
    sys.exit(0)

readme = (pathlib.Path(__file__).resolve().parent.parent / "README.md").read_text(encoding="utf-8")


def blocks(language):
    return re.findall(rf"^```{language}\n(.*?)^```", readme, re.DOTALL | re.MULTILINE)


commands = "".join(blocks("sh"))
for shown, used in [("stet build", ""), ("tmp/main", '"$PROGRAM"'), (":8080", ":$PORT")]:
    assert shown in commands, shown
    commands = commands.replace(shown, used)

# At the limit, `timeout` ends the server too. The trap does that if a command fails.
script = f"trap 'kill $SERVER' ERR\n{commands}wait\n"
printed = subprocess.run(
    ["timeout", "60", "bash", "-e", "-c", script],
    env=os.environ | {"TMPDIR": os.getcwd()},
    stdout=subprocess.PIPE,
    text=True,
    check=True,
).stdout

saved, end = json.JSONDecoder().raw_decode(printed)
[shown_plan] = blocks("json")
assert json.loads(printed[end:]) == json.loads(shown_plan) | saved, printed
