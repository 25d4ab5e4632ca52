// How an attempt's records, and its retries, decide whether its files are used.
import server/scenarios { CommandResult, Peers, read_file, run_command }
import ../fake_grid { record }
import ../history { Record }
import ../outputs { State }
import ./harness {
  add_success, both_kinds, command, empty_grid, example_grid, grid_with_two_files, in_run_7,
  keeping, kind_lists, reasons, rerun_ranges, stored, with_grid, write_list,
}

with scenarios
with Peers = example_grid()

// ## Attempts that are unfinished, or have several records

test "an unfinished job's output isn't used, and there's a warning if anything is left to run" {
  with_grid(() => {
    Peers.add_record(
      "zpeak",
      record("6", each(State.queued, State.running), ["recovered"], minute: 30),
    )
    expect run_command(command).stderr
      == "collisions: some jobs haven't finished, so the rerun list may have their blocks too\n"
    expect rerun_ranges() == `{"7":[[21,80]],"8":[[11,20]]}`
    expect run_command("{command} recovery").stderr == ""
  })
}

test "a job that finishes while the history is paged is used, and there's no warning" {
  with_grid(() => {
    states: [State] = each([State.running, :succeeded], [State.succeeded, :running])
    for state in states {
      Peers.add_record("zpeak", record("6", state, ["recovered"], minute: 30))
    }

    Peers.add_record("zpeak", record("7", :failed, ["plain"], minute: 40))
    expect run_command(command) == CommandResult {
      stdout: "Files: 8 named by jobs, 2 selected\nBlocks: 120 approved, 90 covered, 30 to run again\n",
    }

    expect read_file("lists/files.txt") == "first-half\nrecovered\n"
    expect rerun_ranges() == `{"7":[[81,100]],"8":[[1,10]]}`
  })
}

test "an attempt that's recorded as failed has failed, even if that record names no file" {
  with_grid(() => {
    earlier = record("6", each(State.succeeded, State.running), ["recovered"], minute: 30)
    Peers.add_record("zpeak", earlier)
    Peers.add_record("zpeak", Record { ..earlier, state: :failed, outputs: none })
    expect run_command(command).exit_code == 0
    expect read_file("lists/files.txt") == "first-half\nplain\n"
    expect rerun_ranges() == `{"7":[[21,80]],"8":[[11,20]]}`
    skipped_list = read_file("lists/skipped.txt") else panic("it was saved")
    expect skipped_list.lines().has("recovered\tjob 6, attempt 0\tits attempt's state is failed")
  })
}

// Lists one attempt as unfinished with a and b, and as a success with just a, in either order.
fn add_success_without_b() {
  success = record("1", :succeeded, ["a"])
  early = Record { ..success, state: each(State.running, State.queued), outputs: ["a", "b"] }
  for one in each([early, success], [success, early]) { Peers.add_record("zpeak", one) }
}

test "a file that a success left out isn't put down to an unfinished job"
    with Peers = grid_with_two_files() {
  with_grid(in_run_7(1, 20), () => {
    add_success_without_b()
    run = run_command(command)
    expect run.exit_code == 0 and run.stderr == ""
    expect read_file("lists/files.txt") == "a\n"
    expect rerun_ranges() == `{"7":[[11,20]]}`
    expect read_file("lists/skipped.txt")
      == "b\tjob 1, attempt 0\tits attempt succeeded without listing it\n"
  })
}

test "a success that's also recorded as killed gives that state for a file that it left out"
    with Peers = grid_with_two_files() {
  with_grid(in_run_7(1, 20), () => {
    add_success_without_b()
    Peers.add_record("zpeak", record("1", :killed, none))
    expect run_command(command).exit_code == 0
    expect read_file("lists/files.txt") == ""
    expect read_file("lists/skipped.txt") == """
      a\tjob 1, attempt 0\tits attempt's state is killed
      b\tjob 1, attempt 0\tits attempt's state is killed

      """
  })
}

// ## A retry whose time is earlier than its job's success

fn add_early_retry(job: Str, state: State, name: Str) {
  Peers.add_record("zpeak", record(job, state, [stored(name)], attempt: 1, minute: 59))
}

test "a failed retry spoils its job's file, even if its time is earlier" with Peers = empty_grid() {
  with_grid(in_run_7(1, 30), () => {
    add_success("1", [("a", 1, 10)], minute: 60)
    add_early_retry("1", :failed, "a")
    write_list("analysed.txt", ["a"])
    expect run_command(each(command, keeping)).exit_code == 0
    expect read_file("lists/files.txt") == "" and rerun_ranges() == `{"7":[[1,30]]}`
    expect read_file("lists/skipped.txt")
      == "/store/a.root\tjob 1, attempt 1\tits attempt's state is failed\n"
  })
}

test "an early attempt that succeeded, or is another job's, spoils nothing"
    with Peers = empty_grid() {
  with_grid(in_run_7(1, 30), () => {
    add_success("1", [("a", 1, 10)], minute: 60)
    (job, state): (Str, State) = each(("1", State.succeeded), ("2", State.failed))
    add_early_retry(job, state, "a")
    expect run_command(command).exit_code == 0
    expect read_file("lists/files.txt") == "/store/a.root\n" and rerun_ranges() == `{"7":[[11,30]]}`
  })
}

test "a failed retry with an earlier time leaves its job's set incomplete"
    with Peers = empty_grid() {
  with_grid(in_run_7(1, 30), () => {
    add_success("1", [("h1", 1, 10), ("t1", 1, 10)], minute: 60)
    add_early_retry("1", :failed, "t1")
    expect run_command(both_kinds).exit_code == 0 and kind_lists() == ["", ""]
    expect reasons()
      == ["h1: its attempt has no usable tree file", "t1: its attempt's state is failed"]
  })
}
