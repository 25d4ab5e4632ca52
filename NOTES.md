# Notes
README.md explains the terms. A file is *listed* if `--keep` names it.

## Rules that must always hold
1. No collision is counted twice: no block is in two selected files. With `--kind`, no block is in two
   selected files of one kind.
2. Every approved block is either in a selected file or on the rerun list, and never both. Nothing
   else is on the rerun list.
3. A file is selected only if the catalog's answer for its own name is that it's available, whatever its
   job claims.
4. No unapproved block gets into my analysis, unless I allow it.
5. A file belongs to the newest attempt that names it, and is unusable unless that attempt, and each
   that's equally new and names it, succeeded with it. Even then it's unusable if a higher-numbered attempt
   of the same task and job as any of them names it and hasn't succeeded with it, whatever their times. It
   then belongs to the highest-numbered of those, and is skipped as if that were the newest.
6. A usable file is passed over only for a selected one that overlaps it and ranks at least as high. A
   listed file ranks above one that isn't, and otherwise the newer one does. With `--kind`, that holds of
   a complete set in place of a usable file, and a set is listed if any of its files is. So a retry that I
   haven't listed a file of never pushes out a usable file, or a complete set, that I keep.
7. With `--kind`, an attempt's set is selected or skipped whole, and is selected only if it's complete.
   Every kind's list has exactly the same blocks, and takes each from the same attempt.
8. Every file that a job names is in one file list or in skipped.txt, once, and never both. The reason
   that's given for skipping it is true.
9. An attempt that has a finished record has finished. It's never called queued or running, and isn't run
   again just because it has an unfinished record too.
10. A server that fails or answers only in part never passes for missing data: I get an error, and keep
    the lists that I had. So they're replaced only if each task's last page said that it was the last.
11. A rate limit never changes my lists.
12. The file lists and the rerun list that I find together come from the same run of the command.
13. If I keep the file lists that were just saved, and nothing else has changed, the same files are
    selected again.
14. If two attempts succeeded with a listed file, it's never selected without a warning.
15. Every name that's read from a list to keep in `--out` is selected, or nothing is saved.

## Other rules

### Attempts
- Two records are of one attempt if they have the same task, job, number and time of submission. Times are
  compared to the microsecond.
- Where an attempt's records disagree, killed counts ahead of failed, and failed ahead of succeeded, for
  every file that any of them names. If it succeeded, a file that it only names while it's unfinished is
  skipped, whatever the catalog says, with the reason `its attempt succeeded without listing it`. If it
  hasn't finished, it's running for the files that a running record names, and queued for its others.
- But for rule 5's retries, an older attempt is taken never to write over a newer one's file, even if it's
  still running. That file is no part of the older attempt's set.

### Selecting
- Between files that rank the same, listed or not, the name that sorts first wins, and between sets, the
  one with the file name that sorts first. It doesn't matter how many of a set's files are listed, or in
  which FILE. Between rule 5's retries that have the same number, the file belongs to the newest.
- A file that's unusable or of no kind isn't in its attempt's set. So its name breaks no tie, and listing
  it does nothing for that set.
- A listed file that's unusable, of no kind or in an incomplete set is skipped for its usual reason.
- Even with `--allow-unapproved`, unapproved blocks count whenever files or sets are compared.

### What's read
- Run and block numbers are whole numbers from 0 to 2^63 - 1. Ranges that are read may overlap and
  come in any order.
- A line of a `--keep` FILE is blank if it has only whitespace. Just one carriage return is dropped from a
  line's end. A byte-order mark is part of the first name, since a file's name may begin with one.
- Each FILE is read once, before the servers are asked. What another command saves to it after that
  isn't kept.
- A hard link to a list in `--out` counts as that list. What comes through a pipe doesn't.
- A task that the history doesn't know is an error. A name that isn't safe in a URL's path, such as `./a`,
  `%2e%2e`, `~~a` or one with a control character, is a wrong option.

### Messages
- A repeated `--approved` or `--out` is refused even with the same value, and ahead of a wrong `--kind`. If
  both are repeated, the message names `--approved`.
- A wrong `--kind` is reported ahead of a mistake in the approved list or a setting, in one line that
  shows its NAME with escapes, up to 1,000 bytes. With no `=`, all of the value is the NAME.
- A message about a list of blocks is one line, about the first mistake that's found. It gives the run
  and the place in it, counted from 0, as in `"380115[1]": ends before it begins`. A key that isn't a
  run's number, or comes twice, is shown with escapes, up to 1,000 bytes. If the list isn't JSON at
  all, the message gives a byte's position or a line and column, or says that it ends too soon.
- A file that matches two kinds is refused whatever its attempt's state, before the catalog is asked.
  The message has the first such file in the history, and the first two kinds that it matches.
- In `its attempt overlaps FILE`, FILE is the selected file of the first kind that has the lowest block
  that the set shares with those already selected.
- A command that refuses to drop a name prints `can't keep NAME: REASON` for each, and then its advice.
- Warnings only come after a save, so such a refusal has none, not even about names in other FILEs. They
  go to standard error, leave the exit code at 0, and come in this order:
  1. The summary can't be printed.
  2. A kind matches no file. A file that a job names counts as a match even if it isn't usable.
  3. A job is queued or running, and so covers nothing, and the rerun list isn't empty.
  4. A listed name isn't selected, or may have been written over. These are in the order of the names'
     bytes. Each shows the whole name, with control characters escaped, and a name gets at most one.
- For `may have been written over`, an attempt with two records counts once, and one with a failed or
  killed record doesn't count.
- A file that's only kept as part of a listed set gets no warning, and `Kept:` doesn't count it.

### Servers
- One malformed record or catalog entry fails the whole command. That includes an unknown state or
  status, and a job or file name that's blank, or has a control character, half a surrogate pair or
  the replacement character U+FFFD.
- There's no limit on pages, so the command never ends if a server keeps giving new cursors. A cursor
  that a task's pages give twice is an error.
- A call is tried up to five times, for up to 60 s each, and four catalog calls run at once. A try that
  gets a 429 doesn't count.
- A server's two minutes run from its last 200, or else from its first call. They're checked at each 429,
  once any other open calls to it have ended, so a wait that began within them is finished.
- The wait after a 429 is at least a second. With no readable `Retry-After`, it doubles from 1 s to 15 s.
  If the reply is so damaged that its headers are lost, it's two minutes.
- A reply has to be under 1 GiB once it's unpacked.

### Saving
- Ranges are written sorted and merged, and files in the order of their names.
- `--out` is refused if it holds anything but files.txt, rerun.json, skipped.txt and the lists of the
  kinds that are given now, or if one of them is the approved list.
  Its parent has to exist, and it can't be a link, the working folder or another user's folder. Those
  are only found at the save, so they exit with 3.
- A save puts a new folder in `--out`'s place, so its mode can change. The group and others keep only
  those permissions that the umask allows, and the owner gets read, write and search. The setgid and
  sticky bits aren't kept, though a setgid parent passes its own on. So with a umask of 022, 2775
  becomes 755, and 700 stays 700. The lists get the permissions of new files.
- If two commands save to one folder at the same moment, one may exit with 3.
