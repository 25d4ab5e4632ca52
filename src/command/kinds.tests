// Selecting whole sets, with --kind.
import server/scenarios { CommandResult, Peers, read_file, run_command }
import ../fake_grid { record }
import ../outputs { State }
import ./harness {
  add_success, add_two_jobs_and_a_log, both_kinds, command, empty_grid, example_grid, in_run_7,
  kind_lists, reasons, refusal, rerun_ranges, saved_lists, stored, tree_only, with_grid,
}

with scenarios
with Peers = example_grid()

test "the kinds' lists take the place of files.txt" with Peers = empty_grid() {
  with_grid(in_run_7(1, 20), () => {
    add_two_jobs_and_a_log()
    expect run_command(command).exit_code == 0
    expect run_command(both_kinds) == CommandResult {
      stdout: """
        Files: 6 named by jobs, 5 selected
        Blocks: 20 approved, 20 covered, 0 to run again
        Kind tree: 3 selected
        Kind hist: 2 selected

        """,
    }

    expect saved_lists()
      == [none, "\{}\n", "/store/t1.root.log\tjob 1, attempt 0\tit matches no kind\n"]
    expect kind_lists()
      == ["/store/t1.root\n/store/t2a.root\n/store/t2b.root\n", "/store/h1.root\n/store/h2.root\n"]
  })
}

test "two attempts don't make up for each other's lost files" with Peers = empty_grid() {
  with_grid(in_run_7(1, 20), () => {
    add_success("1", [("h1", 1, 10), ("t1", 1, 10)])
    add_success("1", [("h1r", 1, 10), ("t1r", 1, 10)], attempt: 1)
    add_success("2", [("h2", 11, 20), ("t2", 11, 20)])
    add_success("2", [("h2r", 11, 20), ("t2r", 11, 20)], attempt: 1)
    for name in ["t1r", "t2", "h2r"] { Peers.set_unavailable(stored(name)) }
    expect run_command(both_kinds).exit_code == 0
    expect kind_lists() == ["/store/t1.root\n", "/store/h1.root\n"]
    expect rerun_ranges() == `{"7":[[11,20]]}`
    expect reasons() == [
      "h1r: its attempt has no usable tree file",
      "h2: its attempt has no usable tree file",
      "h2r: the catalog says it's unavailable",
      "t1r: the catalog says it's unavailable",
      "t2: the catalog says it's unavailable",
      "t2r: its attempt has no usable hist file",
    ]
  })
}

test "a newer set displaces all of an older one, and a kind with no file leaves none complete"
    with Peers = empty_grid() {
  with_grid(in_run_7(1, 20), () => {
    add_success("1", [("h1", 1, 20), ("t1a", 1, 10), ("t1b", 11, 20)])
    add_success("2", [("h2", 1, 5), ("t2", 1, 5)], minute: 60)
    expect run_command(both_kinds).exit_code == 0
    expect kind_lists() == ["/store/t2.root\n", "/store/h2.root\n"]
    expect rerun_ranges() == `{"7":[[6,20]]}`
    expect reasons()
      == ["h1", "t1a", "t1b"].map(name => "{name}: its attempt overlaps /store/t2.root")

    run = run_command("{both_kinds} --kind 'ntuple=*.ntuple'")
    expect run.exit_code == 0 and run.stderr == "collisions: the kind ntuple matches no file\n"
    expect kind_lists() == ["", ""] and read_file("lists/files-ntuple.txt") == ""
    expect rerun_ranges() == `{"7":[[1,20]]}`
    expect reasons() == ["h1", "h2", "t1a", "t1b", "t2"].map(
      name => "{name}: its attempt has no usable ntuple file"
    )
  })
}

test "a set whose files overlap or whose kinds differ is skipped" with Peers = empty_grid() {
  with_grid(in_run_7(1, 20), () => {
    add_success("1", [("h1", 1, 9), ("t1a", 1, 6), ("t1b", 6, 10)])
    add_success("2", [("h2", 11, 20), ("t2", 11, 21)])
    (overlap, differ) =
      ("its attempt's tree files overlap", "its attempt's kinds have different blocks")
    (flag, for_h2, for_t2): (Str, Str, Str) = each(
      (" --allow-unapproved", differ, differ),
      ("", "its attempt has no usable tree file", "it has unapproved blocks"),
    )
    expect run_command("{both_kinds}{flag}").exit_code == 0
    expect kind_lists() == ["", ""] and rerun_ranges() == `{"7":[[1,20]]}`
    expect reasons()
      == ["h1: {overlap}", "h2: {for_h2}", "t1a: {overlap}", "t1b: {overlap}", "t2: {for_t2}"]
  })
}

test "a failed job's file counts as a match, for one kind or for two" with Peers = empty_grid() {
  with_grid(in_run_7(1, 20), () => {
    Peers.add_record("zpeak", record("1", :failed, ["/store/tmp/h1.root"]))
    expect run_command(both_kinds)
      == refusal(2, "can't use --kind: the file /store/tmp/h1.root matches both tree and hist")
    run = run_command(tree_only)
    expect run.exit_code == 0 and run.stderr == ""
  })
}

test "a file that a retry may have written over leaves the older set incomplete"
    with Peers = empty_grid() {
  with_grid(in_run_7(1, 20), () => {
    add_success("1", [("h1", 1, 20), ("t1", 1, 20)])
    Peers.add_record("zpeak", record("1", each(State.all), [stored("t1")], minute: 5))
    expect run_command(both_kinds).exit_code == 0 and kind_lists() == ["", ""]
    expect reasons()[0] == "h1: its attempt has no usable tree file"
  })
}
