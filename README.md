# Which collisions were processed

`collisions` joins a computing grid's job history to its file catalog. It selects outputs that cover
the approved blocks of detector data without counting any twice, preferring newer attempts, and lists
the blocks to run again.

## Running it
Build it with `stet release -o out/collisions`, and keep the files in out/ together. Then, with your
own servers' addresses:

    export JOBS_URL=https://jobs.example CATALOG_URL=https://catalog.example
    echo '{"7": [[1, 40]], "8": [[1, 10], [15, 24]]}' > approved.json
    out/collisions --approved approved.json --out lists zpeak

The approved list gives each detector run's ranges of blocks, including both ends. `zpeak` is a task,
which is a batch of jobs on the grid. The command prints a summary, such as

    Files: 3 named by jobs, 1 selected
    Blocks: 60 approved, 20 covered, 40 to run again

and creates or replaces the folder lists/:

| File | What's in it |
|-|-|
| files.txt | The selected files, one to a line |
| rerun.json | The approved blocks that they don't cover, in the approved list's format |
| skipped.txt | Each other file, its attempt, and why it wasn't selected, separated by tabs |

- If you run rerun.json as a new task, name both tasks next time, as in `zpeak recovery`, and keep the
  same approved list.
- A file that has any unapproved block is skipped. If your analysis filters by the approved list
  itself, pass `--allow-unapproved`.
- If a server needs a bearer token, set `JOBS_TOKEN` or `CATALOG_TOKEN`.
- It exits with 0 if it saved the lists, even with blocks left to run, 1 if a server failed, 2 for a
  wrong option, setting or approved list, and 3 if it couldn't save.

## What it asks the servers
**The job history** gets `GET /tasks/TASK/jobs`, and then the same with `?cursor=` and each page's
`next`, until that's null or absent. It has a record for each attempt at a job, whose `state` is
`queued`, `running`, `succeeded`, `failed` or `killed`. One that succeeded has to have `outputs`, even
if that's `[]`. In the other states it may be null or absent.

    {"jobs": [{"job": "1a", "attempt": 0, "submitted": "2027-01-05T15:00:00Z",
               "state": "succeeded", "outputs": ["/store/out_1a.root"]}],
     "next": null}

**The catalog** gets `POST /files/lookup` with `{"names": [...]}`, for up to 100 files at a time. It
has to answer for each one, with a `status` of `available`, `unavailable` or `unknown`.

    {"files": [{"name": "/store/out_1a.root", "status": "available", "blocks": {"7": [[1, 20]]}},
               {"name": "/store/out_2.root", "status": "unavailable"}]}

## What's proved and what's tested
These are **proved** of the selection, for any approved list and any outputs, each with its attempt and
the catalog's answer:
- No block is in two selected files.
- Every approved block is either in a selected file or among those to run again, and never both. No
  other block is to be run again.
- A selected file is usable: its attempt succeeded, the catalog has it as available, and it has an
  approved block. It has no unapproved one, unless you allowed that.
- A usable file is only passed over for a selected one that overlaps it and is at least as new.

What comes before and after the selection is **only tested**: reading the approved list and the
servers' replies, matching each file to its attempt and to the catalog's answer, and writing the lists
and the summary. The whole command is compared with a plain model on generated histories.

It's also only tested, with simulated outages, kills, power cuts and two runs at once, that a failing
server is an error and not missing data, and that the three lists are all old or all new.

A script checks the built program on 108,000 attempts over 500,000 blocks, which takes about 4 s and
170 MB. Ten times as much took 45 s and 1.5 GB. It has only been run against stand-ins for the servers.
