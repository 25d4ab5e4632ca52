// Keeping the files that are already analysed, with --keep.
import file_details
import server/scenarios {
  CommandResult, Peers, check_all_or_nothing, check_concurrent, main_host, read_file, run_command,
  write_file,
}
import ../fake_grid { record }
import ../outputs { State }
import ./harness {
  add_success, both_kinds, command, empty_grid, example_grid, in_run_7, keeping, keeping_saved,
  kind_lists, not_kept, reasons, refusal, rerun_ranges, saved_lists, stored, with_grid, write_list,
  written_over,
}

with scenarios
with Peers = example_grid()

// ## What's selected

fn add_two_retried_jobs() {
  add_success("1", [("a", 1, 10)])
  add_success("1", [("ar", 1, 10)], attempt: 1, minute: 60)
  add_success("2", [("b", 11, 20)], minute: 120)
  add_success("2", [("br", 11, 20)], attempt: 1, minute: 180)
}

const two_of_four = """
  Files: 4 named by jobs, 2 selected
  Blocks: 30 approved, 20 covered, 10 to run again
  """

fn expect_lists_that_keep_a() {
  expect read_file("lists/files.txt") == "/store/a.root\n/store/br.root\n"
  expect rerun_ranges() == `{"7":[[21,30]]}`
  expect reasons() == ["ar: it overlaps /store/a.root", "b: it overlaps /store/br.root"]
}

test "a listed file is selected ahead of its retry" with Peers = empty_grid() {
  with_grid(in_run_7(1, 30), () => {
    add_two_retried_jobs()
    write_list("analysed.txt", ["a"])
    expect run_command(keeping)
      == CommandResult { stdout: "{two_of_four}\nKept: 1 listed, 1 selected\n" }
    expect_lists_that_keep_a()

    write_list("analysed.txt", [])
    expect run_command(keeping)
      == CommandResult { stdout: "{two_of_four}\nKept: 0 listed, 0 selected\n" }
    expect read_file("lists/files.txt") == "/store/ar.root\n/store/br.root\n"
  })
}

test "a name counts once, and one that no job names gets a warning" with Peers = empty_grid() {
  with_grid(in_run_7(1, 30), () => {
    add_two_retried_jobs()
    write_file("analysed.txt", "/store/a.root\n\n/store/typo.root\n/store/a.root\r\n")
    expect run_command(each(keeping, "{keeping} --keep analysed.txt")) == CommandResult {
      stdout: "{two_of_four}\nKept: 2 listed, 1 selected\n",
      stderr: not_kept("/store/typo.root"),
    }

    expect_lists_that_keep_a()
  })
}

test "a listed set is selected ahead of its retry" with Peers = empty_grid() {
  with_grid(in_run_7(1, 30), () => {
    add_success("1", [("h1", 1, 30), ("t1", 1, 30)])
    add_success("1", [("h1r", 1, 30), ("t1r", 1, 30)], attempt: 1, minute: 60)
    write_list("trees.txt", ["t1"])
    write_list("hists.txt", ["h1"])
    expect run_command("{both_kinds} --keep trees.txt --keep hists.txt") == CommandResult {
      stdout: """
        Files: 4 named by jobs, 2 selected
        Blocks: 30 approved, 30 covered, 0 to run again
        Kind tree: 1 selected
        Kind hist: 1 selected
        Kept: 2 listed, 2 selected

        """,
    }

    expect kind_lists() == ["/store/t1.root\n", "/store/h1.root\n"] and rerun_ranges() == `{}`
    expect reasons() == ["h1r", "t1r"].map(name => "{name}: its attempt overlaps /store/t1.root")
  })
}

test "a listed file is judged by a retry that may have written over it" with Peers = empty_grid() {
  with_grid(in_run_7(1, 30), () => {
    add_success("1", [("a", 1, 30)])
    state = each(State.queued, State.running, State.failed, State.killed)
    Peers.add_record("zpeak", record("1", state, [stored("a")], minute: 60))
    write_list("analysed.txt", ["a"])
    run = run_command(keeping)
    expect run.exit_code == 0 and run.stderr.ends_with(not_kept("/store/a.root"))
    expect read_file("lists/files.txt") == "" and reasons() == ["a: its attempt's state is {state}"]
  })
}

test "a listed tree isn't paired with a histogram that a retry wrote over"
    with Peers = empty_grid() {
  with_grid(in_run_7(1, 30), () => {
    add_success("1", [("h1", 1, 30), ("t1", 1, 30)])
    add_success("1", [("h1", 1, 30), ("t1r", 1, 30)], attempt: 1, minute: 60)
    write_list("analysed.txt", ["t1"])
    run = run_command("{both_kinds} --keep analysed.txt")
    expect run.exit_code == 0 and run.stderr == not_kept("/store/t1.root")
    expect kind_lists() == ["/store/t1r.root\n", "/store/h1.root\n"]
    expect reasons() == ["t1: its attempt has no usable hist file"]
  })
}

// ## Warnings

test "each warning is one line with the whole name, and they're sorted" {
  with_grid(() => {
    long = "x".repeat(5000)
    write_file("analysed.txt", "{long}\nplain\nplain \nlost\na\rb\u{1b}[0m\n\"é\"\n")
    run = run_command(keeping)
    expect run.exit_code == 0 and run.stdout.ends_with("Kept: 6 listed, 1 selected\n")
    shown: [Str] = [`"é"`, `a\x0db\x1b[0m`, "lost", "plain ", long]
    expect run.stderr == shown.map(name => not_kept(name)).join("")
  })
}

test "there's no warning about a listed name unless the lists are saved" {
  with_grid(() => {
    write_list("analysed.txt", ["typo"])
    expect run_command("--approved approved.json --out no/lists --keep analysed.txt zpeak")
      == refusal(3, `can't save the lists: "no/lists": no such file or folder`)
  })
}

test "a kept name that two attempts succeeded with gets a warning" with Peers = empty_grid() {
  with_grid(in_run_7(1, 30), () => {
    add_success("1", [("a", 1, 5)])
    add_success("1", [("a", 1, 5)], attempt: 1, minute: 60)
    Peers.add_record("zpeak", record("2", :failed, [stored("b")], minute: 120))
    for _ in 0..2 { add_success("2", [("b", 11, 20)], attempt: 1, minute: 180) }
    write_list("analysed.txt", ["typo", "b", "a"])
    expect run_command(keeping) == CommandResult {
      stdout: """
        Files: 2 named by jobs, 2 selected
        Blocks: 30 approved, 15 covered, 15 to run again
        Kept: 3 listed, 2 selected

        """,
      stderr: written_over("/store/a.root") + not_kept("/store/typo.root"),
    }

    expect read_file("lists/files.txt") == "/store/a.root\n/store/b.root\n"
    expect rerun_ranges() == `{"7":[[6,10],[21,30]]}`
    expect run_command(command).stderr == ""
  })
}

test "the two warnings about listed names are sorted together, and every run gives them"
    with Peers = empty_grid() {
  with_grid(in_run_7(1, 30), () => {
    for attempt in 0..2 {
      add_success("1", [("b", 1, 10), ("d", 11, 20), ("e", 11, 20)], attempt)
    }

    write_list("analysed.txt", ["e", "c", "b", "a"])
    for _ in 0..2 {
      expect run_command(keeping).stderr
        == not_kept("/store/a.root")
          + written_over("/store/b.root")
          + not_kept("/store/c.root")
          + written_over("/store/e.root")
    }

    expect reasons() == ["d: it overlaps /store/e.root"]
  })
}

test "the warnings are of kinds, then of unfinished jobs, and then of listed names"
    with Peers = empty_grid() {
  with_grid(in_run_7(1, 30), () => {
    add_success("1", [("t1", 1, 10)])
    Peers.add_record("zpeak", record("2", :running, none))
    write_list("analysed.txt", ["t1"])
    run = run_command("{both_kinds} --keep analysed.txt")
    expect run.exit_code == 0 and kind_lists() == ["", ""] and rerun_ranges() == `{"7":[[1,30]]}`
    expect run.stderr == """
      collisions: the kind hist matches no file
      collisions: some jobs haven't finished, so the rerun list may have their blocks too
      collisions: listed to keep, but not selected: /store/t1.root

      """
  })
}

test "a kept set's file that was written over only gets a warning if it's listed itself"
    with Peers = empty_grid() {
  with_grid(in_run_7(1, 30), () => {
    add_success("1", [("t1", 1, 30), ("h1", 1, 30)])
    add_success("1", [("t1r", 1, 30), ("h1", 1, 30)], attempt: 1, minute: 60)
    (name, warning): (Str, Text) = each(("t1r", ""), ("h1", written_over("/store/h1.root")))
    write_list("analysed.txt", [name])
    run = run_command("{both_kinds} --keep analysed.txt")
    expect run.exit_code == 0 and run.stderr == warning
    expect run.stdout.ends_with("\nKept: 1 listed, 1 selected\n")
    expect kind_lists() == ["/store/t1r.root\n", "/store/h1.root\n"]
  })
}

// ## A list that the save replaces

test "the list in --out is read before the save replaces it" with Peers = empty_grid() {
  with_grid(in_run_7(1, 30), () => {
    add_success("1", [("a", 1, 10)])
    expect run_command(command).exit_code == 0
    add_success("2", [("w", 1, 20)], minute: 60)
    add_success("3", [("c", 21, 30)], minute: 120)
    for count in [1, 2] {
      run = run_command("{command} --keep lists/files.txt")
      expect run.exit_code == 0 and run.stderr == ""
      expect run.stdout.ends_with("\nKept: {count} listed, {count} selected\n")
      expect read_file("lists/files.txt") == "/store/a.root\n/store/c.root\n"
      expect rerun_ranges() == `{"7":[[11,20]]}` and reasons() == ["w: it overlaps /store/a.root"]
    }
  })
}

fn refusal_to_drop(lost: [Text]) -> CommandResult {
  advice = "nothing was saved, so take those names out of the list, or keep a copy outside --out"
  lines = lost.map(loss => "collisions: can't keep {loss}\n")
  CommandResult { exit_code: 2, stderr: "{lines.join("")}collisions: {advice}\n" }
}

test "a bad run doesn't erase a name from the list in --out that's kept" with Peers = empty_grid() {
  with_grid(in_run_7(1, 30), () => {
    add_success("1", [("a", 1, 10)])
    expect run_command(command).exit_code == 0
    before = saved_lists()
    add_success("1", [("ar", 1, 10)], attempt: 1, minute: 60)
    Peers.set_unavailable(stored("a"))
    main_host().edit_disk(disk => {
      with Fs, Disk, FileInfo, FileControl = edit disk {
        file_details.make_symlink("lists/files.txt", "link.txt")
        file_details.make_symlink("lists", "linked")
      }
    })

    path: Str =
      each("lists/files.txt", "link.txt", "linked/files.txt", "./lists/../lists/files.txt")
    expect run_command("{command} --keep {path}")
      == refusal_to_drop(["/store/a.root: the catalog says it's unavailable"])
    expect saved_lists() == before

    Peers.set_blocks(stored("a"), `{"7": [[1, 10]]}`)
    run = run_command("{command} --keep {path}")
    expect run.exit_code == 0 and run.stderr == ""
    expect read_file("lists/files.txt") == "/store/a.root\n"
    expect reasons() == ["ar: it overlaps /store/a.root"]

    Peers.set_unavailable(stored("a"))
    write_list("analysed.txt", ["a"])
    copied = run_command(keeping)
    expect copied.exit_code == 0 and copied.stderr == not_kept("/store/a.root")
    expect read_file("lists/files.txt") == "/store/ar.root\n"
  })
}

test "early retries don't erase a kept name, and the highest-numbered gives the reason"
    with Peers = empty_grid() {
  with_grid(in_run_7(1, 30), () => {
    add_success("1", [("a", 1, 10)], minute: 60)
    expect run_command(command).exit_code == 0
    before = saved_lists()
    Peers.add_record("zpeak", record("1", :failed, [stored("a")], attempt: 1, minute: 59))
    Peers.add_record("zpeak", record("1", :queued, [stored("a")], attempt: 2, minute: 58))
    expect run_command(keeping_saved)
      == refusal_to_drop(["/store/a.root: its attempt's state is queued"])
    expect saved_lists() == before
  })
}

test "a mistyped pattern doesn't empty the kinds' lists that are kept" with Peers = empty_grid() {
  with_grid(in_run_7(1, 30), () => {
    add_success("1", [("h1", 1, 30), ("t1", 1, 30)])
    expect run_command(both_kinds).exit_code == 0
    before = saved_lists() + kind_lists()
    mistyped = both_kinds.replace("h*.root", "h*.rot")
    expect run_command("{mistyped} --keep lists/files-tree.txt --keep lists/files-hist.txt")
      == refusal_to_drop([
        "/store/h1.root: it matches no kind",
        "/store/t1.root: its attempt has no usable hist file",
      ])
    expect saved_lists() + kind_lists() == before
  })
}

test "a refusal has a sorted line for each name in --out, and none for another list's"
    with Peers = empty_grid() {
  with_grid(in_run_7(1, 30), () => {
    add_success("1", [("a", 1, 10), ("b", 1, 10)])
    write_file("lists/files.txt", "z\n/store/b.root\na\rb\u{1b}[0m\n/store/a.root\nz\n")
    write_list("analysed.txt", ["typo"])
    expect run_command("{keeping} --keep lists/files.txt --keep lists/files.txt")
      == refusal_to_drop([
        "/store/b.root: it overlaps /store/a.root",
        `a\x0db\x1b[0m: no job names it`,
        "z: no job names it",
      ])
  })
}

test "a list in --out is known for one even while another command replaces it"
    with Peers = empty_grid() {
  with_grid(in_run_7(1, 30), () => {
    add_success("1", [("a", 1, 10)])
    Peers.add_record("recovery", record("1", :succeeded, [stored("ar")], minute: 60))
    Peers.set_blocks(stored("ar"), `{"7": [[1, 10]]}`)
    recover = "{command} recovery"
    expect run_command(recover).exit_code == 0

    // Without the second task no job names ar, which is in the list both before and after.
    expect run_command(keeping_saved) == refusal_to_drop(["/store/ar.root: no job names it"])
    check_concurrent(keeping_saved, recover, busy: ["busy"])
  })
}

fn save_a_before_its_retry() {
  add_success("1", [("a", 1, 10)])
  expect run_command(command).exit_code == 0
  add_success("1", [("ar", 1, 10)], attempt: 1, minute: 60)
  add_success("2", [("b", 11, 20)], minute: 120)
}

test "a kill, a power cut or a failing disk doesn't lose the list in --out that's kept"
    with Peers = empty_grid() {
  with_grid(in_run_7(1, 30), () => {
    save_a_before_its_retry()
    check_all_or_nothing(keeping_saved)
  })
}

test "two commands that keep the list in --out act as if one ran after the other"
    with Peers = empty_grid() {
  with_grid(in_run_7(1, 30), () => {
    save_a_before_its_retry()
    check_concurrent(keeping_saved, keeping_saved, busy: ["busy"])
  })
}
