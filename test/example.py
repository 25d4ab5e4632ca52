#!/usr/bin/env python3
"""Runs the built program, $PROGRAM, on README.md's examples, over a real socket."""
import os
import pathlib
import subprocess
import sys

import example_grid
import grid

settings = {**os.environ, **grid.serve(int(os.environ["PORT"]), example_grid.TASKS, example_grid.FILES)}
pathlib.Path("approved.json").write_text('{"7": [[1, 40]], "8": [[1, 10], [15, 24]]}')


def run(task, approved="approved.json", stdout=subprocess.PIPE):
    # The shell is for `<(…)`, which passes the approved list through a pipe.
    command = ["bash", "-c", f'"$PROGRAM" --approved {approved} --out lists {task}']
    return subprocess.run(
        command, env=settings, stdout=stdout, stderr=subprocess.PIPE, text=True, timeout=60
    )


def run_as_in_readme(*arguments):
    command = [sys.executable, example_grid.__file__, os.environ["PROGRAM"], "--approved", "approved.json"]
    return subprocess.check_output([*command, *arguments], text=True, timeout=60)


def check_lists():
    assert pathlib.Path("lists/files.txt").read_text() == "/store/out_1a.root\n"
    rerun = pathlib.Path("lists/rerun.json").read_text()
    assert rerun == '{\n  "7": [[21, 40]],\n  "8": [[1, 10], [15, 24]]\n}\n', rerun
    assert sorted(os.listdir(".")) == ["approved.json", "lists"], os.listdir(".")


summary = "Files: 3 named by jobs, 1 selected\nBlocks: 60 approved, 20 covered, 40 to run again\n"
assert run_as_in_readme("--out", "lists", "zpeak") == summary
check_lists()
printed = run_as_in_readme("--out", "lists", "--keep", "lists/files.txt", "zpeak")
assert printed == summary + "Kept: 1 listed, 1 selected\n", printed

for approved in ["approved.json", "<(cat approved.json)"]:
    result = run("zpeak", approved)
    assert (result.returncode, result.stdout, result.stderr) == (0, summary, ""), result
    check_lists()

# A list to keep may be in the folder that's replaced, or may come through a pipe.
result = run("--keep lists/files.txt --keep <(echo /store/out_2.root) zpeak")
assert (result.returncode, result.stdout) == (0, summary + "Kept: 2 listed, 1 selected\n"), result
assert result.stderr == "collisions: listed to keep, but not selected: /store/out_2.root\n", result
check_lists()

# No save drops a name from a list in the folder, however that list is reached.
pathlib.Path("lists/files.txt").write_text("/store/out_2.root\n")
os.symlink("lists/files.txt", "symbolic.txt")
os.link("lists/files.txt", "hard.txt")
for path in ["lists/files.txt", "symbolic.txt", "hard.txt", "/dev/stdin < lists/files.txt"]:
    result = run(f"zpeak --keep {path}")
    assert (result.returncode, result.stdout, len(result.stderr.splitlines())) == (2, "", 2), result
    assert "/store/out_2.root: the catalog says it's unavailable" in result.stderr, result
    assert pathlib.Path("lists/files.txt").read_text() == "/store/out_2.root\n"
os.remove("symbolic.txt")
os.remove("hard.txt")
assert run("zpeak").returncode == 0

result = run("mistyped")
assert (result.returncode, result.stdout) == (1, ""), result
check_lists()

# The exit code says whether the lists were saved, even if the summary can't be printed.
reader, closed_pipe = os.pipe()
os.close(reader)
for stdout in [closed_pipe, os.open("/dev/full", os.O_WRONLY)]:
    pathlib.Path("lists/files.txt").write_text("older\n")
    result = run("zpeak", stdout=stdout)
    check_lists()
    assert result.returncode == 0 and "can't print the summary" in result.stderr, result

printed = run_as_in_readme("--out", "kinds", "--kind", "tree=*/t*.root", "--kind", "hist=*/h*.root", "dimuon")
assert printed.endswith("Kind tree: 1 selected\nKind hist: 1 selected\n"), printed
