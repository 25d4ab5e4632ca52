# Notes

## Open questions
- **Which servers does it talk to?** SPEC.md names no grid and no catalog, so README.md defines a
  small API for each. Each has a module of its own, to change if the real one differs.
- **May a file that mixes approved and unapproved blocks be selected?** Not by default, since a file
  list can't leave part of a file out. Its approved blocks are run again. `--allow-unapproved` is
  for an analysis that filters by the approved list itself.
- **Does a failed job's output count if the catalog has it?** No, since it may be half written. It
  takes both the job's success and the catalog's word. The cost of being wrong is a needless rerun.
- **Does a newer attempt win even if an older one covers more?** Yes. If a job was split and only one
  half succeeded, that half is selected and the other is run again, though the old file has both.

## Rules that must always hold
1. No collision is counted twice: no block is in two selected files.
2. Every approved block is either in a selected file or on the rerun list, and never both. Nothing
   else is on the rerun list.
3. A file is selected only if the catalog says that it's available, whatever its job claims.
4. A usable file is passed over only for a selected one that overlaps it and is at least as new.
5. No unapproved block gets into my analysis, unless I allow it.
6. A server that fails or answers only in part never passes for missing data: I get an error, and
   keep the lists that I had.
7. The file list and the rerun list that I find together come from the same run of the command.
