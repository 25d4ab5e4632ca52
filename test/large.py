#!/usr/bin/env python3
"""Runs the built program, $PROGRAM, on a large history, and checks its lists a block at a time.

All of the blocks are in one run, and each file's are scattered, which is the costliest case.
It runs without kinds, and then with trees and a log beside each attempt's file. Each time it runs
again with half of the files listed to keep.
"""
import datetime
import json
import os
import pathlib
import random
import subprocess
import time

import grid

JOBS = int(os.environ.get("JOBS", 50_000))
BLOCKS_PER_JOB = 10
START = datetime.datetime(2027, 1, 1, tzinfo=datetime.timezone.utc)

rng = random.Random(1)
blocks = list(range(1, JOBS * BLOCKS_PER_JOB + 1))
approved = {block for block in blocks if rng.random() < 0.995}
rng.shuffle(blocks)
records, files, usable = [], {}, []


def as_ranges(numbers):
    ranges = []
    for number in sorted(numbers):
        if ranges and ranges[-1][1] == number - 1:
            ranges[-1][1] = number
        else:
            ranges.append([number, number])
    return {"1": ranges}


def add_attempt(job, attempt, contents):
    name = f"/store/user/zpeak/out_{job}_{attempt}.root"
    state = "succeeded" if rng.random() < 0.9 else "failed"
    submitted = (START + datetime.timedelta(seconds=len(records))).isoformat()
    records.append({"job": job, "attempt": attempt, "submitted": submitted, "state": state, "outputs": [name]})
    fate = rng.random()
    if fate < 0.9:
        files[name] = as_ranges(contents)
        if state == "succeeded" and approved.issuperset(contents):
            usable.append((name, contents))
    elif fate < 0.95:
        files[name] = None


for job in range(JOBS):
    contents = blocks[job * BLOCKS_PER_JOB : (job + 1) * BLOCKS_PER_JOB]
    for attempt in range(rng.choice([1, 1, 2, 3])):
        add_attempt(str(job), attempt, contents)
    if rng.random() < 0.2:
        add_attempt(f"{job}a", 0, contents[:5])
        add_attempt(f"{job}b", 0, contents[5:])


def select(newest_first):
    selected, covered = [], set()
    for name, contents in newest_first:
        if covered.isdisjoint(contents):
            selected.append(name)
            covered.update(contents)
    return selected, covered


def listed_first(newest_first, listed):
    return sorted(newest_first, key=lambda file: file[0] not in listed)


rng.shuffle(records)
settings = {**os.environ, **grid.serve(int(os.environ["PORT"]), {"zpeak": records}, files)}
pathlib.Path("approved.json").write_text(json.dumps(as_ranges(approved)))


def run(*options):
    began = time.monotonic()
    command = [os.environ["PROGRAM"], "--approved", "approved.json", "--out", "lists", *options, "zpeak"]
    result = subprocess.run(command, env=settings, capture_output=True, text=True, timeout=120)
    assert result.returncode == 0, result.stderr
    print(f"{len(records)} attempts over {len(blocks)} blocks took {time.monotonic() - began:.1f} s")
    return result


def run_keeping(listed, selected, *options):
    pathlib.Path("analysed.txt").write_text("".join(f"{name}\n" for name in listed))
    result = run("--keep", "analysed.txt", *options)
    lost = sorted(listed.difference(selected))
    assert result.stdout.endswith(f"Kept: {len(listed)} listed, {len(listed) - len(lost)} selected\n")
    assert [line.split()[-1] for line in result.stderr.splitlines()] == lost


def check_lists(selected, covered):
    assert pathlib.Path("lists/files.txt").read_text().splitlines() == sorted(selected)
    assert json.loads(pathlib.Path("lists/rerun.json").read_text()) == as_ranges(approved - covered)
    assert len(pathlib.Path("lists/skipped.txt").read_text().splitlines()) == len(records) - len(selected)


run()
check_lists(*select(reversed(usable)))

listed = {record["outputs"][0] for record in records[::2]}
selected, covered = select(listed_first(reversed(usable), listed))
run_keeping(listed, selected)
check_lists(selected, covered)

usable_blocks, trees, complete = dict(usable), {}, set()
for record in records:
    [name] = record["outputs"]
    trees[name] = [f"{name}.{part}.tree" for part in range(rng.choice([1, 2]))]
    record["outputs"] = [name, *trees[name], f"{name}.log"]
    if name in usable_blocks:
        stored = [tree for tree in trees[name] if rng.random() < 0.9]
        for part, tree in enumerate(stored):
            files[tree] = as_ranges(usable_blocks[name][part :: len(trees[name])])
        if stored == trees[name]:
            complete.add(name)

sets = [(name, contents) for name, contents in reversed(usable) if name in complete]
named = sum(len(record["outputs"]) for record in records)
kinds = ["--kind", "tree=*.tree", "--kind", "hist=*/out_*.root"]


def trees_of(selected):
    return [tree for name in selected for tree in trees[name]]


def check_kind_lists(selected, covered):
    selected_trees = trees_of(selected)
    assert sorted(os.listdir("lists")) == ["files-hist.txt", "files-tree.txt", "rerun.json", "skipped.txt"]
    assert pathlib.Path("lists/files-hist.txt").read_text().splitlines() == sorted(selected)
    assert pathlib.Path("lists/files-tree.txt").read_text().splitlines() == sorted(selected_trees)
    assert json.loads(pathlib.Path("lists/rerun.json").read_text()) == as_ranges(approved - covered)
    skipped = pathlib.Path("lists/skipped.txt").read_text().splitlines()
    assert len(skipped) == named - len(selected) - len(selected_trees)


run(*kinds)
check_kind_lists(*select(sets))

# Just one file of each set is listed.
selected, covered = select(listed_first(sets, listed))
run_keeping({trees[name][0] for name in listed}, trees_of(selected), *kinds)
check_kind_lists(selected, covered)
