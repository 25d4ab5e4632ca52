# Reviews

## 2027-01-08, at cae7e9a
**No bug found.** Some documented rules can hurt a user, and they're listed below for the owner.

### What I tried
I ran the built program against stand-in servers, with:
- 3,000 random histories, checked against a model of my own. They had ties, reused names, repeated
  records and two tasks, with and without kinds. Each ran again, keeping the lists that it had saved.
- Lists to keep that were cut short, linked, piped, replaced during the run, not UTF-8, or had odd line
  ends. Also odd names, patterns, times, cursors, tasks, approved lists and `--out` paths.
- Servers that redirect, hang, drop calls, cut replies short, leave fields out, or fail now and then.
- Three runs at once on one folder, with kills, and closed or full output. The lists always came from
  one run, and lost output didn't change the exit code.
- 400,000 files from one attempt, 200,000 tied attempts, a file of 200,000 ranges and a million listed
  names. None took over 12 s.

### For the owner to decide
These are worst first. I saw each, and each exits with 0 unless it says otherwise. Blocks 1 to 30 of one
run are approved, and the files that are kept come from the last run's lists.

1. **One bad run makes `--keep lists/files.txt` forget a file for good.** Keep a (1–10), which has a
   newer retry ar (1–10). If the catalog has a as unavailable for one run, that run warns and saves ar.
   Once a is back, the next run still selects ar, with `Kept: 1 listed, 1 selected` and no warning.
   Leaving a's task off the command line once does the same. A mistyped `--kind` pattern empties every
   kind's list, which may be the only record of what was analysed. Should a run that drops a listed
   file save at all, or should README.md advise a list outside `--out`?
2. **A kept name can get new contents, with no warning.** Keep a (1–10). A retry succeeds under the same
   name, with 1–5. It prints `Kept: 1 listed, 1 selected`, and 6–10 go on the rerun list, though they're
   already in the user's sums. Analysing the rerun's output counts them twice. Should there be a warning
   when several attempts name a listed file?
3. **A retry that's only queued drops a kept file.** Keep a (1–10), and queue a retry that names a.
   The catalog still has a, and nothing has written to it, but files.txt is empty and 1–10 are to be run
   again. There's a warning. The same happens if that retry is running, failed or killed.
4. **With `--kind`, an unlisted retry can push out a kept file,** against the ticket's first "must hold".
   This is the open question in NOTES.md. Attempt 0 names t1 and h1, and attempt 1 names t1r and h1, all
   with 1–30. With t1 listed, t1r is selected, and there's a warning. Listing h1 too doesn't help. t1 is
   also replaced if the catalog loses h1 and a retry has a complete set.
5. **A file that may be half written can be selected, with no warning.** Attempt 0 succeeded with a, and
   attempt 1 failed without listing its outputs, though it may have written over a. a is selected. So it
   is if attempt 1 succeeded with a while attempt 0, which also names a, is still running.
6. **Forgetting `--kind` gives a plausible list.** One job names t1 and h1, each with 1–30. files.txt has
   only h1, and every block is called covered. Only skipped.txt shows that the tree was left out.
7. **An edit to a list in `--out` during a run is lost,** with no warning. The run keeps what the list
   had at its start, and then replaces it.
8. **A save changes permissions.** With a umask of 022, a group's folder goes from 2775 to 755, and a
   files.txt of 600 becomes 644.
9. **A history that always gives a new cursor never ends.** I stopped it after 10 s and 29,000 pages.
   It had printed nothing.

## 2027-01-08, second review, at 8eed65e
**No bug found.** I looked where the first review didn't, and have eight more points for the owner.

### What I tried
I ran the built program against stand-in servers, and used the release build for the last two of these:
- HTTPS with a trusted, an untrusted and a misnamed certificate. Good, empty and malformed tokens. Each
  token went only to its own service, and no message showed one.
- Replies that were chunked, gzipped, damaged in their gzip or ended by a close. Fields of the wrong
  type, stale connections, `Retry-After` and rate limits.
- One `--out` inside another, a file added to it during a run, and rerun.json given as the approved list
  through links and a pipe. Saves that hit a limit on file size or open files left the old files.txt.
- 200 campaigns, of 723 runs in all, with and without kinds. Each ran rerun.json as a new task, with
  `--keep`, until nothing was left. No block was lost or counted twice, and no kept file was dropped.
- 200,000 detector runs with each attempt listed in three states, 200,000 attempts on one name, 10,000
  tasks, 100 kinds over 100,000 files, and numbers up to 2^63 - 1. None took over 6 s.

### For the owner to decide
These are worst first, and are numbered on from the first review's. I saw each. Unless it says otherwise,
blocks 1 to 30 of run 7 are approved, and the command exits with 0 and gives no warning.

10. **A second `--approved` replaces the first.** Give `--approved b.json --approved a.json`, where b.json
    has 50 blocks of run 8 that no job has done, and a.json's 30 are all done. It prints `30 approved,
    30 covered, 0 to run again`, and run 8 is in neither list. The last value often wins in a command,
    but here `--keep` and `--kind` add up. Should a repeat be refused? A second `--out` also wins.
11. **Tasks over different data get mixed.** Tasks mu and el each have a file with 1–15 and one with
    16–30, and their jobs' times are interleaved. Naming both selects el's first file and mu's second, and
    every block is called covered. skipped.txt gives no task, so `job 1, attempt 0` could be either's.
    Should README.md say that the tasks have to do the same work, and skipped.txt name the task?
12. **A record that the pages miss sends finished blocks to be run again.** README.md names this gap.
    Three jobs succeeded, with 10 blocks each, and the pages go by offset, two records at a time. The first
    record moves to the end after page one. The third is never seen, and 21–30 are to be run again. The
    first record comes twice, which could be the cue for a warning.
13. **A server that has forgotten everything empties the file list.** After a good run, the history has
    no jobs for the task, or the catalog knows none of the files (say it's the wrong one). files.txt is
    replaced by an empty one, and every block is to be run again. The summary does show `0 selected`.
14. **A slow clock hides a failed retry.** Attempt 0 succeeded with a. The same job's attempt 1 names a and
    failed, but its time is a minute earlier. a is selected, though it may be half written. Within one
    job, should the attempt's number count ahead of its time?
15. **With `--kind`, a file that comes back can push out kept ones.** One attempt names t1 and h1 (1–10),
    and t2 and h2 (11–20), of which the last two are unavailable. An older job has t0 and h0 (11–20). A run
    selects t0, h0, t1 and h1, and I keep both lists. When t2 and h2 come back they replace t0 and h0,
    though neither is listed, since t1 makes their set a listed one. There are warnings.
16. **One block can cost a whole file.** A newer file with just block 30 beats an older one with 1–30, so
    29 finished blocks are to be run again. With `--allow-unapproved`, and only 1–10 and 12–20 approved,
    a (1–11) loses to b (11–20) over a block that the analysis filters out, so 1–10 are to be run again.
17. **Some working servers fail the command,** with exit code 1 and a message. With a catalog that allows
    10 calls a second and sends `Retry-After`, 2 of 31 runs gave up on a 429, at 30,000 and 100,000 files.
    An HTTPS server that gives no length, and closes without TLS's closing message, can't be read at all,
    though its JSON is whole. The same replies work over HTTP.

One line of NOTES.md says too much. An approved list that isn't JSON doesn't always get a byte's position:
a mistake on its second line got `line 2, column 1`, and one that was cut short got `ends too soon`.
