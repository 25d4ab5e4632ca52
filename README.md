# Which collisions were processed

`collisions` is for a physicist who has run thousands of jobs on a computing grid, many of which were
retried or split. It finds a set of their output files that counts no collision twice, and says which
data still has to be processed.

- A **run** is a numbered period in which the detector took data.
- A **block** is a numbered piece of one run, and is the smallest amount of data that's tracked. The
  **approved list** says which blocks are good enough to analyse.
- A **job** processes some blocks on the grid and writes output files. If it's split, each part is a new job.
- An **attempt** is one try at a job. A retry is an attempt with a higher number.
- A **task** is a named batch of jobs.

The command asks the grid's **job history** which files each attempt names, and asks its **file catalog**
which of those still exist and which blocks they have. It then selects files that don't overlap,
preferring those of newer attempts. It only considers **usable** files: the file's attempt succeeded with
it as an output, the catalog has it as available, and it has some blocks, all of which are approved.

## Trying it
You need Stet and Python 3, but no grid. test/example_grid.py stands in for both servers while the
command that follows it is working. From the top of this project:

    stet build -o tmp/collisions
    cd tmp
    echo '{"7": [[1, 40]], "8": [[1, 10], [15, 24]]}' > approved.json
    python3 ../test/example_grid.py ./collisions --approved approved.json --out lists zpeak

The approved list gives the ranges of blocks in runs 7 and 8, including both ends, and `zpeak` is the
task. The command prints

    Files: 3 named by jobs, 1 selected
    Blocks: 60 approved, 20 covered, 40 to run again

and creates or replaces the folder lists/, which has three files:
- **files.txt** has the selected files, one to a line. Here that's just /store/out_1a.root.
- **rerun.json** is the rerun list. It has the approved blocks that those files don't cover, in the
  approved list's format.
- **skipped.txt** has each other file, its attempt, and why it wasn't selected, separated by tabs.

In this task, job 1 processed blocks 1 to 40 of run 7, and a later job, 1a, did 1 to 20 again. The newer
file wins even though the older one has more, so 21 to 40 are to be run again. So are the blocks of run 8,
since the only other file, job 2's, is unavailable.

## Using it on your grid
Build it with `stet release -o out/collisions`, and keep the files in out/ together. Set `JOBS_URL` and
`CATALOG_URL` to your servers' addresses, such as `https://jobs.example`, and call out/collisions directly,
with the same options. If a server needs a bearer token, set `JOBS_TOKEN` or `CATALOG_TOKEN`.

- If you submit rerun.json as a new task, name both tasks next time, as in `zpeak recovery`, and keep the
  same approved list.
- A file that has any unapproved block is skipped. If your analysis filters by the approved list
  itself, pass `--allow-unapproved`.
- `--approved` and `--out` can each be given only once. A repeat is refused ahead of any file or setting.
- A mistake in the approved list is reported ahead of a missing or wrong setting, so you can check a
  list before you've set the servers up. A message about a run's ranges gives the run's number.

| Exit code | What it means |
|-|-|
| 0 | The lists were saved, even if blocks are left to run. |
| 1 | A server failed. |
| 2 | An option, a setting, the approved list or a list to keep is wrong, or a save would drop a name that you keep in `--out`. |
| 3 | The save failed. The lists are the old ones, or all of them are new if the disk failed at the very end. |

### A list for each kind of output
If each job writes several files with the same blocks, give `--kind NAME=PATTERN` once for each kind. The
example's task `dimuon` has a job that writes a tree and a histogram:

    python3 ../test/example_grid.py ./collisions --approved approved.json --out kinds \
        --kind 'tree=*/t*.root' --kind 'hist=*/h*.root' dimuon

In place of files.txt, that writes files-tree.txt and files-hist.txt, which have exactly the same
blocks. The summary counts each block once, and gains a line for each kind, such as
`Kind tree: 1 selected`.

- NAME is 1 to 32 characters from a–z, 0–9 and `_`. PATTERN has to match a file's whole name, and case
  matters. Only `*` is special. It stands for any characters, including `/`, so `*/t*.root` also matches
  /store/tmp/h1.root.
- If a job names a file that matches two kinds, the command exits with 2 and keeps your lists. A file of
  no kind, such as a log, is skipped.
- An attempt's usable files of those kinds are its *set*, which is selected or skipped whole, newest
  first. It has to be *complete*: it has a file of each kind, no two files of one kind overlap, and every
  kind has the same blocks.
- If a kind matches no file, there's a warning. No set is then complete, so every block is to be run again.
- The save removes an old files.txt. If `--out` holds the list of a kind that you don't give now, it's
  refused, so remove that list or use another folder.

### Keeping the files that you've analysed
So that a late retry doesn't take the place of a file that's already in your sums, list that file with
`--keep FILE`, which you may give several times. FILE may be a list that the command saved:

    python3 ../test/example_grid.py ./collisions --approved approved.json --out lists \
        --keep lists/files.txt zpeak

A listed file is selected however old its attempt is, and a file that overlaps it is skipped. The summary
ends with a line such as `Kept: 1 listed, 1 selected`.

- FILE is UTF-8 text with one exact name to a line. Blank lines are ignored, and so is a carriage return
  at a line's end. A FILE that can't be read is reported after a mistake in the approved list, and ahead
  of a missing or wrong setting.
- A listed file still has to be usable. It's skipped if the catalog has lost it, say, or if a retry that
  hasn't succeeded uses its name again. Of two listed files that overlap, the newer is selected.
- If FILE is a list in `--out`, even through a link, it may be your only record of what you've analysed.
  So unless all of its names are selected, nothing is saved. The command gives the reason for each that
  isn't, and exits with 2. Take those names out of the list, or keep a copy outside `--out` instead.
- Any other listed name that isn't selected gets a warning, and the exit code is still 0. If a job names
  it, skipped.txt says why.
- A listed name that's selected gets the warning `listed to keep, but may have been written over` if more
  than one attempt succeeded with it. The command can't tell which contents you analysed, so it warns every
  time. If yours were the older ones, analyse the file again, or its blocks may be counted twice or missed.
- With `--kind`, listing any file of a set keeps all of that set, so long as it's complete. It no longer
  is if a retry writes over a file that it needs.

## Limits
The first three of these give lists that look right, with no warning and the exit code 0.
- **Tasks that are named together have to do the same work.** Files are only compared by their blocks. So
  if one task picks out muons and another electrons, the file list mixes files of both.
- **Jobs with several outputs need `--kind`.** Without it, one list mixes their kinds. A job's tree and
  histogram overlap like any other files, so only one is selected, and their blocks count as covered.
- **A history with no jobs, or a catalog that knows none of the files, gives an empty file list.** It
  replaces your old one, unless you `--keep` that, and every block is to be run again. If the summary says
  `0 selected`, check the task's name and the servers' addresses.
- **An HTTPS server can't be read if it gives no length for its reply and closes without TLS's closing
  message,** even if its JSON is whole. The command exits with 1. The same replies work over HTTP.

## What it asks the servers
Both have to answer with the status 200. Any other, even 202 or 206, is a failure, except that a 429 is
waited out. The call is made again, no sooner than its `Retry-After` asks. A 429 only ends the command if
that server has answered no call for two minutes, or asks for a longer wait than that.

**The job history** gets `GET /tasks/TASK/jobs`, and then the same with `?cursor=` and each page's
`next`, until that's null. Every page has to have `next`, even an empty one, and a page without it is
a failure. The history has a record for each attempt at a job, whose `state` is `queued`, `running`,
`succeeded`, `failed` or `killed`. One that succeeded has to have `outputs`, even if that's `[]`. In the
other states it may be null or absent, which names no file. An attempt that finishes while the pages are
read may have two records, in either order, and then counts as finished.

    {"jobs": [{"job": "1a", "attempt": 0, "submitted": "2027-01-05T15:00:00Z",
               "state": "succeeded", "outputs": ["/store/out_1a.root"]}],
     "next": null}

**The catalog** gets `POST /files/lookup` with `{"names": [...]}`, for up to 100 files at a time. It
has to answer for each one, with a `status` of `available`, `unavailable` or `unknown`.

    {"files": [{"name": "/store/out_1a.root", "status": "available", "blocks": {"7": [[1, 20]]}},
               {"name": "/store/out_2.root", "status": "unavailable"}]}

## What's proved and what's tested
SPEC.md's three promises are **proved** of the lists that the command saves:
1. No block is in two selected files. With `--kind`, no block is in two selected files of one kind.
2. Every approved block is either in a selected file or on the rerun list, and never both. No other block
   is on the rerun list.
3. A job's claim of success counts for nothing unless the catalog has its output as available.

The proofs begin with the approved list, the history's pages and the catalog's replies once they've been
read from JSON, and end with the texts that are handed over to be saved. Calling the servers, reading
JSON and writing to the disk are only tested.

### What else is proved
These hold of every selection:
- Each selected file is usable. With `--allow-unapproved`, a usable file may have unapproved blocks too, but
  it still needs an approved one.
- Every file that a job names is either selected or skipped, just once, and no other file is.
- The reason for skipping a file is true. An attempt is only called queued or running if the history
  never shows it as finished.

Below, a file is *listed* if `--keep` names it, and a set is listed if any of its files is. One that's
listed *ranks* above one that isn't. Otherwise the newer ranks higher, which is the one whose attempt was
submitted later, or at the same time with a higher number.

Without `--kind`, a usable file is only passed over for a selected one that overlaps it and ranks at least
as high. So a listed file that's still usable only gives way to another listed file.

These hold with `--kind`, given which names each kind matches:
- Every kind's list has exactly the same blocks, and takes each from the same attempt. An approved block
  is in all of them or on the rerun list, never both.
- A set is selected whole or not at all, and only if it's complete. A complete set is only passed over
  for a selected one that overlaps it and ranks at least as high. So a listed set that's still complete
  only gives way to another listed set.
- A file of no kind is skipped for that, ahead of any other reason. An incomplete set is skipped for the
  first of these that's true: a kind is missing, one kind's files overlap, or the kinds' blocks differ.
  If several kinds are missing or overlap, the reason names the first.
- Each selected file is in just one kind's list. Nothing is saved if a job names a file of two kinds.

These hold with `--keep`, given each FILE's text:
- The listed names are exactly its lines that aren't blank, each without a carriage return at its end.
- A file list that was saved reads back as exactly its files' names.
- If you list just the files that were selected, and nothing else has changed, the same files are
  selected again. The proof takes the history to be the same, down to its records' states and order.
- Nothing is saved unless every name that was read from a list in `--out` is selected. Telling which
  FILEs are in `--out` is only tested.
- If the command selects a listed file that two attempts succeeded with, it warns before it exits with 0.

None of that promises that a file you've analysed stays selected, or stays the same. A retry that reuses a
name, even one that's only queued, can make a listed file unusable or its set incomplete. If a retry
succeeds under a listed name, that name may be selected with the new contents.

These hold of the history and the catalog:
- Nothing is saved until each task's pages have been followed to one that says it's the last, and the
  catalog has answered for every file that they name. No record is lost or made up, and each success
  says what its outputs are.
- Nothing is saved from a reply whose status isn't 200, and every call has a limit of 1 GiB on its reply.
- Each file gets an answer that the catalog gave for its own name, however the calls are batched.
- Each file belongs to the newest attempt that names it. If several tie for newest, it's only usable if
  they all succeeded.
- Even then, it's unusable if a higher-numbered attempt of the same task and job names it and hasn't
  succeeded with it, whatever their times. It then belongs to the highest-numbered such attempt.
- An attempt may have several records. If any says failed or killed, none of its files is usable. A record
  that says queued or running is ignored for a file that the attempt's finished record names too.

These hold of the texts that are saved:
- files.txt has a line for each selected file's name, and no other. So has a kind's list, for the files
  of that kind. skipped.txt has one line for each skipped file, which begins with its name.
- rerun.json has each range to run again once, under its own run's number.
- There's at most one save, which gets all of them, and nothing else in the program changes a file.
- The command exits with 0 if its save succeeded, and only then. That doesn't cover a command that's killed,
  crashes or stops at its options, as with `--help`.

It's **checked at run time** that each record, catalog entry and range is well formed.

### What's only tested
Tests, and no proofs, check each of these:
- The HTTP calls are made as described, and the replies and the approved list are read rightly from JSON.
  A failed call or a reply that's cut short is an error, and isn't read as an empty one. A missing `next`
  isn't read as a null.
- A 429 is waited out, and a rate limit doesn't change the lists. Generated limits are tried on both
  servers.
- A repeated `--approved` or `--out` is refused.
- Each `--kind` is read rightly, and its pattern matches the right names.
- Each `--keep` FILE's text is what was on the disk, even where it's a list in `--out`.
- The command does save its lists when its servers work, and each failure has its code and message.
- Of two overlapping files or sets that rank the same, the one whose name sorts first is selected.
- The lines are in order, and skipped.txt, the summary and the warnings are worded rightly.
- rerun.json reads back as an approved list.
- The save puts each text in its own file in `--out`, and replaces no other file. The lists are all old
  or all new, despite simulated kills, power cuts and two commands at once.

The whole command is compared with a plain model on generated histories, with and without kinds and
files to keep, and is run against servers that fail, answer late or answer only some of its calls.

Nothing checks that the servers tell the truth, or that the history's pages leave no record out. The
command can't see a file being written over by an attempt that never lists it. If the catalog has that
file as available, it may still be selected as the older attempt's.

A script checks the built program on 108,000 attempts over 500,000 blocks, which takes about 3 s and
190 MB. Ten times as much took 33 s and 1.6 GB. The script then adds trees and logs, for 378,000 files, and
gives two kinds, which takes about 9 s and 480 MB. Six times as much took 55 s and 2.8 GB. It runs each
again with `--keep` and a file from half of the attempts, which takes about the same time and memory. The
program has only been run against stand-ins for the servers.

## Finding your way in the code
Start at `run` in src/main.stet, which has the command's steps in order. These modules in src/ do them:

| Modules | What they do |
|-|-|
| options, kinds, block_lists | They read the command line, each `--kind`, and lists of blocks. |
| history, catalog, services, rate_limits | They call the two servers. |
| attempts | It works out how each attempt ended. |
| owners | It works out which attempt each file belongs to. |
| join | It gives each file its attempt and the catalog's answer. |
| selection, sets | They select files without `--kind`, and whole sets with it. |
| keep_lists | It reads the lists of `--keep`, protects those in `--out`, and warns of their names. |
| report, out_folder, notices | They word the lists, save them, and print what follows the save. |

A module's claims are beside its code, with their longer lemmas in src/proofs/, and its tests are in its
.tests file. The tests of the whole command are in src/command/, by subject, and the plain model is
src/model.tests. The scripts in test/ run the built program. NOTES.md has the rules that a change has to
keep, and `stet prove --thorough` and then `stet test --thorough --scripts` check one.
