# Notes

## Open questions
None.

## Rules that must always hold
1. No collision is counted twice: no block is in two selected files. With `--kind`, no block is in two
   selected files of one kind.
2. Every approved block is either in a selected file or on the rerun list, and never both. Nothing
   else is on the rerun list.
3. A file is selected only if the catalog says that it's available, whatever its job claims.
4. A usable file is passed over only for a selected one that overlaps it and ranks at least as high. A
   file that `--keep` lists ranks above one that it doesn't, and otherwise the newer one does. With
   `--kind`, that holds of a complete set in place of a usable file, and a set is listed if any of its
   files is.
5. No unapproved block gets into my analysis, unless I allow it.
6. A server that fails or answers only in part never passes for missing data: I get an error, and
   keep the lists that I had.
7. The file lists and the rerun list that I find together come from the same run of the command.
8. Every file that a job names is in one file list or in skipped.txt, once, and never both. The reason
   that's given for skipping it is true. It says queued or running only of an attempt that's never
   listed as finished.
9. A file is judged by the catalog's answer for its own name, and by the newest attempt that names it.
   Even if that succeeded with it, it's unusable if a higher-numbered attempt of the same task and job
   names it and hasn't succeeded with it.
10. A job that finishes while the history is read isn't run again just because it was also listed as
    unfinished.
11. My lists are replaced only if each task's last page said that it was the last.
12. Every kind's list has exactly the same blocks, and takes each from the same attempt. An approved
    block is in all of them or on the rerun list, never both.
13. With `--kind`, an attempt's set is selected or skipped whole, and is selected only if it's complete.
14. A retry that I haven't listed a file of never pushes out a file that I keep, so long as that file
    is usable and, with `--kind`, in a complete set.
15. If I keep the file lists that were just saved, and nothing else has changed, the same files are
    selected again.
16. If two attempts succeeded with a file that I keep, it's never selected without a warning.
17. Every name that's read from a list to keep in `--out` is selected, or nothing is saved.
18. A rate limit never changes my lists.

## Other rules
- The two servers have the APIs that README.md gives.
- A file that mixes approved and unapproved blocks is skipped, and its approved blocks are run again
  unless another file covers them. With `--allow-unapproved`, it may be selected.
- A failed job's output doesn't count even if the catalog has it, since it may be half written.
- A record may leave out `outputs` only if it didn't succeed. Its attempt then has no file, unless
  another of its records names one.
- An attempt never starts again once it has finished. So one that's listed as finished and as
  unfinished, in either order, has finished. The pages are taken to leave no record out, even if the
  history changes while they're read.
- An older attempt is taken never to write over a newer one's file. So a retry's file is selected even
  while an older attempt that names it is still running.
- A newer attempt wins even if an older one covers more. If a job was split and only one half succeeded,
  that half is selected and the other is run again, though the old file has both, unless that's listed.
- The newer attempt is the one submitted later, and then the one with the higher attempt number.
  Times are compared to the microsecond. Between files that still tie, the name that sorts first wins.
- A file that several attempts name belongs to the newest, which may have written over it. So it's
  skipped if that attempt didn't succeed, or if one of several equally new ones didn't, or left it
  out of its success.
- A file that's spoiled by a higher-numbered attempt with an earlier time (rule 9) is skipped as that
  attempt's, with the reason that it would get if it were newest. Of several, that's the highest-numbered,
  and then the newest. If jobs tie for newest, a retry of any of them counts.
- Two records are of one attempt if they have the same task, job, number and time of submission. One
  that's ever listed as failed or killed ended that way, for every file that any of its records names.
  If it succeeded, a file that it only names while it's unfinished is skipped, whatever the catalog
  says, with the reason `its attempt succeeded without listing it`.
- An attempt that's listed as both failed and killed is reported as killed. One that's only listed as
  queued and as running is reported as running for the files that a running record names, and as queued
  for its others.
- Without `--kind`, two outputs of one job with the same blocks overlap like any others, so only one is
  selected.
- Even with `--allow-unapproved`, unapproved blocks count whenever files or sets are compared, and a
  file with no approved block is skipped.
- A repeated `--approved` or `--out` is refused even with the same value, and ahead of a wrong `--kind`. If
  both are repeated, the message names `--approved`.
- A wrong `--kind` is reported ahead of a mistake in the approved list or a setting, in one line that
  shows its NAME with escapes, up to 1,000 bytes. With no `=`, all of the value is the NAME.
- A file that matches two kinds is refused whatever its attempt's state, before the catalog is asked.
  The message has the first such file in the history, and the first two kinds that it matches.
- The warning that a kind matches no file comes after the save. A file that a job names counts as a
  match even if it isn't usable.
- A file that belongs to a newer attempt is no part of an older one's set, though both name it.
- Between equally new sets, the one with the file name that sorts first wins. A file that's unusable or
  of no kind isn't in the set, so its name doesn't count.
- In `its attempt overlaps FILE`, FILE is the selected file of the first kind that has the lowest block
  that the set shares with those already selected.
- In a selection, `--keep` only changes which file or set wins an overlap. A listed file that's unusable,
  of no kind or in an incomplete set is skipped for its usual reason. That includes one whose name a newer
  attempt that hasn't succeeded uses again. If that attempt has succeeded, the name is selected as its file.
- With `--kind`, a listed file is skipped if a retry writes over another file that its set needs, even if
  no file of that retry is listed.
- Between listed files or sets that overlap, the newer wins, and ties go as usual. It doesn't matter how
  many of a set's files are listed, or in which FILE.
- Listing one file of a set selects all of it, but `Kept:` counts only listed names. A listed file that's
  unusable or of no kind isn't in its attempt's set, so it does nothing for that set.
- A line of a FILE is blank if it has only whitespace. Just one carriage return is dropped from a line's
  end. A byte-order mark is part of the first name, since a file's name may begin with one.
- The warnings about listed names come after any others, in the order of the names' bytes. Each shows
  the whole name, with control characters escaped. A name gets at most one.
- For `may have been written over`, an attempt that's listed twice counts once, and one that's ever listed
  as failed or killed doesn't count. A file that's only kept as part of a listed set gets no warning.
- A hard link to a list in `--out` counts as that list. What comes through a pipe doesn't.
- A run that refuses to drop a name prints `can't keep NAME: REASON` for each, and then its advice. It
  gives no warnings, not even about names in other FILEs, since those come after a save.
- Each FILE is read once, before the servers are asked. What another command saves to it after that
  isn't kept.
- A queued or running job covers nothing. If there's one and the rerun list isn't empty, a warning on
  standard error says so.
- Run and block numbers are whole numbers from 0 to 2^63 - 1. Ranges that are read may overlap and
  come in any order. Those that are written are sorted and merged, and files are listed by name.
- One malformed record or catalog entry fails the whole command. That includes an unknown state or
  status, and a job or file name that's blank, or has a control character, half a surrogate pair or
  the replacement character U+FFFD.
- A message about a list of blocks is one line, about the first mistake that's found. It gives the run
  and the place in it, counted from 0, as in `"380115[1]": ends before it begins`. A key that isn't a
  run's number, or is listed twice, is shown with escapes, up to 1,000 bytes. If the list isn't JSON at
  all, the message gives a byte's position or a line and column, or says that it ends too soon.
- A task that the history doesn't know is an error. A task with no jobs isn't. A name that isn't safe
  in a URL's path, such as `./a`, `%2e%2e`, `~~a` or one with a control character, is a wrong option.
- There's no limit on pages, so the command never ends if a server keeps giving new cursors. A cursor
  that a task's pages give twice is an error.
- A call is tried up to five times, for up to 60 s each, and four catalog calls run at once. A try that
  gets a 429 doesn't count.
- A server's two minutes run from its last 200, or else from its first call. They're checked at each 429,
  once any other open calls to it have ended, so a wait that began within them is finished.
- The wait after a 429 is at least a second. With no readable `Retry-After`, it doubles from 1 s to 15 s.
  If the reply is so damaged that its headers are lost, it's two minutes.
- A reply has to be under 1 GiB once it's unpacked.
- `--out` is refused if it holds anything but files.txt, rerun.json, skipped.txt and the lists of the
  kinds that are given now, or if one of them is the approved list.
  Its parent has to exist, and it can't be a link, the working folder or another user's folder. Those
  are only found at the save, so they exit with 3.
- A save puts a new folder in `--out`'s place, so its mode can change. The group and others keep only
  those permissions that the umask allows, and the owner gets read, write and search. The setgid and
  sticky bits aren't kept, though a setgid parent passes its own on. So with a umask of 022, 2775
  becomes 755, and 700 stays 700. The lists get the permissions of new files.
- If the summary can't be printed, there's a warning, and the exit code is still 0.
- If two commands save to one folder at the same moment, one may exit with 3.
