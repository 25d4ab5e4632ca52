import ./helpers { in_run_1, output }
import ./selection { Reason }

fn skip(name: Str, take reason: Reason) -> Skipped {
  Skipped { output: output(name, job: "7", number: 2, state: :killed), reason }
}

test "files are listed by name, and each skipped one has its reason" {
  selection = Selection {
    selected: [output("z"), output("y")],
    skipped: [
      skip("f", :overlaps("z")),
      skip("a", :job_not_successful),
      skip("b", :not_in_catalog),
      skip("c", :unavailable),
      skip("d", :no_approved_blocks),
      skip("e", :unapproved_blocks),
      skip("g", :left_out),
    ],
    rerun: in_run_1([(3, 5)]),
  }

  report = of(selection)
  expect report.file_lists == [FileList { kind: none, text: "y\nz\n" }]
  expect report.rerun_list == "\{\n  \"1\": [[3, 5]]\n}\n"
  expect report.skipped_list.lines() == [
    "a\tjob 7, attempt 2\tits attempt's state is killed",
    "b\tjob 7, attempt 2\tthe catalog doesn't know it",
    "c\tjob 7, attempt 2\tthe catalog says it's unavailable",
    "d\tjob 7, attempt 2\tit has no approved blocks",
    "e\tjob 7, attempt 2\tit has unapproved blocks",
    "f\tjob 7, attempt 2\tit overlaps z",
    "g\tjob 7, attempt 2\tits attempt succeeded without listing it",
  ]
  expect summary(selection, in_run_1([(1, 10)]))
    == "Files: 9 named by jobs, 2 selected\nBlocks: 10 approved, 7 covered, 3 to run again"
}

test "an empty file list has no blank line" {
  expect of(Selection { selected: [], skipped: [], rerun: in_run_1([]) }) == Report {
    file_lists: [FileList { kind: none, text: "" }],
    rerun_list: "\{}\n",
    skipped_list: "",
  }
}

test "each reason that comes with kinds has its wording" {
  (reason, why): (Reason, Str) = each(
    (Reason.no_kind, "it matches no kind"),
    (Reason.kind_missing("tree"), "its attempt has no usable tree file"),
    (Reason.kind_overlaps("tree"), "its attempt's tree files overlap"),
    (Reason.kinds_differ, "its attempt's kinds have different blocks"),
    (Reason.set_overlaps("z"), "its attempt overlaps z"),
  )
  expect skipped_line(skip("a", reason)) == "a\tjob 7, attempt 2\t{why}"
}

test "each kind has a list and a line of the summary, in the order given, even if it has no file" {
  given = kinds.parse(["tree=t*", "log=*.log", "hist=h*"])
  selection = Selection {
    selected: [output("t2"), output("h"), output("t1")],
    skipped: [],
    rerun: in_run_1([]),
  }

  expect of(selection, given).file_lists == [
    FileList { kind: "tree", text: "t1\nt2\n" },
    FileList { kind: "log", text: "" },
    FileList { kind: "hist", text: "h\n" },
  ]
  expect summary(selection, in_run_1([(1, 10)]), given).lines() == [
    "Files: 3 named by jobs, 3 selected",
    "Blocks: 10 approved, 10 covered, 0 to run again",
    "Kind tree: 2 selected",
    "Kind log: 0 selected",
    "Kind hist: 1 selected",
  ]
}
