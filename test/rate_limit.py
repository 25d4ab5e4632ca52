#!/usr/bin/env python3
"""Runs the built program, $PROGRAM, against a catalog that allows two calls a second."""
import os
import pathlib
import subprocess

import grid

files = {f"/store/f{n}.root": {"7": [[n, n]]} for n in range(1, 5001)}
records = [
    {"job": str(n), "attempt": 0, "submitted": "2027-01-05T10:00:00Z", "state": "succeeded", "outputs": [name]}
    for n, name in enumerate(files, 1)
]
servers = grid.serve(int(os.environ["PORT"]), {"zpeak": records}, files, lookups_per_second=2)
pathlib.Path("approved.json").write_text('{"7": [[1, 5000]]}')

command = [os.environ["PROGRAM"], "--approved", "approved.json", "--out", "lists", "zpeak"]
result = subprocess.run(command, env={**os.environ, **servers}, capture_output=True, text=True, timeout=120)
assert (result.returncode, result.stderr) == (0, ""), result
assert pathlib.Path("lists/files.txt").read_text().splitlines() == sorted(files)
assert pathlib.Path("lists/rerun.json").read_text() == "{}\n"
