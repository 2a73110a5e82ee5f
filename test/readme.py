#!/usr/bin/env python3
"""Runs each example in README.md, and checks that it prints the JSON that's shown after it."""
import json
import os
import re
import subprocess
import tempfile
from pathlib import Path

TOP = Path(__file__).resolve().parent.parent
BUILD = "stet build src/price-orders/main.stet -o tmp/main\n"

examples = re.findall(r"```sh\n(.*?)```.*?```json\n(.*?)```", (TOP / "README.md").read_text(), re.S)
assert len(examples) == 2 and examples[0][0].startswith(BUILD)

with tempfile.TemporaryDirectory() as work:
    # $PROGRAM is already built, so it stands in for the first command.
    Path(work, "tmp").mkdir()
    Path(work, "tmp/main").symlink_to(Path(os.environ["PROGRAM"]).resolve())
    Path(work, "examples").symlink_to(TOP / "examples")
    for commands, shown in examples:
        printed = subprocess.check_output(["sh", "-ec", commands.removeprefix(BUILD)], cwd=work)
        assert json.loads(printed, parse_float=str) == json.loads(shown, parse_float=str), printed
