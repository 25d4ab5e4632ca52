# Reviews

## 2027-01-08, at cae7e9a
**No bug found.** Some documented rules can hurt a user, and they're listed below for the owner.

### What I tried
I ran the built program against stand-in servers, with:
- 3,000 random histories, checked against a model of my own. They had ties, reused names, repeated
  records and two tasks, with and without kinds. Each ran again, keeping the lists that it had saved.
- Lists to keep that were cut short, linked, piped, replaced during the run, not UTF-8, or had odd line
  ends. Also odd names, patterns, times, cursors, tasks, approved lists and `--out` paths.
- Servers that redirect, hang, drop calls, cut replies short, leave fields out, or fail now and then.
- Three runs at once on one folder, with kills, and closed or full output. The lists always came from
  one run, and lost output didn't change the exit code.
- 400,000 files from one attempt, 200,000 tied attempts, a file of 200,000 ranges and a million listed
  names. None took over 12 s.

### For the owner to decide
These are worst first. I saw each, and each exits with 0 unless it says otherwise. Blocks 1 to 30 of one
run are approved, and the files that are kept come from the last run's lists.

1. **One bad run makes `--keep lists/files.txt` forget a file for good.** Keep a (1–10), which has a
   newer retry ar (1–10). If the catalog has a as unavailable for one run, that run warns and saves ar.
   Once a is back, the next run still selects ar, with `Kept: 1 listed, 1 selected` and no warning.
   Leaving a's task off the command line once does the same. A mistyped `--kind` pattern empties every
   kind's list, which may be the only record of what was analysed. Should a run that drops a listed
   file save at all, or should README.md advise a list outside `--out`?
2. **A kept name can get new contents, with no warning.** Keep a (1–10). A retry succeeds under the same
   name, with 1–5. It prints `Kept: 1 listed, 1 selected`, and 6–10 go on the rerun list, though they're
   already in the user's sums. Analysing the rerun's output counts them twice. Should there be a warning
   when several attempts name a listed file?
3. **A retry that's only queued drops a kept file.** Keep a (1–10), and queue a retry that names a.
   The catalog still has a, and nothing has written to it, but files.txt is empty and 1–10 are to be run
   again. There's a warning. The same happens if that retry is running, failed or killed.
4. **With `--kind`, an unlisted retry can push out a kept file,** against the ticket's first "must hold".
   This is the open question in NOTES.md. Attempt 0 names t1 and h1, and attempt 1 names t1r and h1, all
   with 1–30. With t1 listed, t1r is selected, and there's a warning. Listing h1 too doesn't help. t1 is
   also replaced if the catalog loses h1 and a retry has a complete set.
5. **A file that may be half written can be selected, with no warning.** Attempt 0 succeeded with a, and
   attempt 1 failed without listing its outputs, though it may have written over a. a is selected. So it
   is if attempt 1 succeeded with a while attempt 0, which also names a, is still running.
6. **Forgetting `--kind` gives a plausible list.** One job names t1 and h1, each with 1–30. files.txt has
   only h1, and every block is called covered. Only skipped.txt shows that the tree was left out.
7. **An edit to a list in `--out` during a run is lost,** with no warning. The run keeps what the list
   had at its start, and then replaces it.
8. **A save changes permissions.** With a umask of 022, a group's folder goes from 2775 to 755, and a
   files.txt of 600 becomes 644.
9. **A history that always gives a new cursor never ends.** I stopped it after 10 s and 29,000 pages.
   It had printed nothing.
